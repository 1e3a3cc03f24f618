.choice { position: relative; display: block; margin: 0; padding: 0; }
.choice input { position: absolute; inset: 0; width: 100%; height: 100%; margin: 0; opacity: 0; cursor: pointer; }

.choice span {
  display: block;
  min-width: 2.6rem;
  padding: 0.45rem 0.8rem;
  border: 2px solid transparent;
  border-radius: var(--radius);
  background: rgb(255 255 255 / 0.08);
  text-align: center;
}

.choice:hover span { background: rgb(255 255 255 / 0.15); }
.choice :checked + span { border-color: var(--held); color: var(--held); background: #27405c; }
.choice :focus-visible + span { outline: 2px solid var(--ink); outline-offset: 2px; }

@media (forced-colors: active) {
  .choice :not(:checked) + span { border-color: Canvas; }
}

.message {
  display: grid;
  align-items: center;
  min-height: 4.25rem;
  margin: 0;
  padding: 0.5rem var(--gutter);
  border-left: 3px solid var(--open);
  border-radius: 0 0.6rem 0.6rem 0;
  background: rgb(255 255 255 / 0.05);
}

.message[data-pinned] {
  position: fixed;
  z-index: 2;
  inset-inline: 6px;
  max-width: 48rem;
  min-height: 0;
  max-height: calc(var(--room) - 20px);
  margin-inline: auto;
  overflow-y: auto;
  border: 2px solid var(--open);
  border-radius: 0.6rem;
  background: var(--night);
  box-shadow: 0 0 12px 4px rgb(0 0 0 / 0.6);
}

.message[data-pinned="top"] { top: 6px; }
.message[data-pinned="bottom"] { bottom: 6px; }

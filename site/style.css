@import "stet/look";

@palette { color: #ffc66b; gray: cool }

/* It's the hour before dawn. The open edge is always gold, and the piece in hand is always mint. */
:root {
  --night: #12132b;
  --panel: #1d1f40;
  --line: #3b3e6e;
  --ink: #f4f1ff;
  --soft-ink: #bcbcdf;
  --open: #ffc66b;
  --held: #7fe0cf;
  --gap: #8fb8ff;
  --collision: #ff8a8a;
  --font-heading: "Iowan Old Style", "Palatino Linotype", Palatino, Georgia, serif;
  --font-size: 1rem;
  --radius: 10px;

  /* Side margins are measured in this. It's 1rem, unless large text on a phone needs the room. */
  --gutter: min(1rem, 5vw);
}

.page {
  --border: var(--line);
  --muted-foreground: var(--soft-ink);
  min-height: 100dvh;
  padding: 0 max(clamp(0.75 * var(--gutter), 3vw, 2rem), calc(50% - 39rem)) 1.5rem;
  overflow-wrap: anywhere;
  color: var(--ink);
  background: linear-gradient(var(--night) 45%, #2c2148);
}

.masthead { display: flex; flex-wrap: wrap; align-items: center; gap: 0.25rem 1rem; padding: 0.9rem 0; }
.masthead p { margin: 0; color: var(--soft-ink); }
.masthead nav { display: flex; flex-wrap: wrap; margin-inline-start: auto; }
.masthead h1 { margin: 0; font-size: 1.5rem; }

button { max-width: 100%; white-space: normal; }
button:not(.primary, .ghost, .plain) { border-color: rgb(255 255 255 / 0.22); background: rgb(255 255 255 / 0.07); }
button:not(.primary, .plain):hover { background: rgb(255 255 255 / 0.15); }
button[aria-pressed="true"] { color: var(--open); }
button.primary { border-color: var(--open); color: var(--night); background: var(--open); font-weight: 650; }
button.primary:hover { background: #ffd591; }

button .key kbd { color: inherit; }
button .key kbd kbd { border: 0; background: rgb(0 0 0 / 0.28); box-shadow: none; }
button.primary .key kbd kbd { background: rgb(0 0 0 / 0.13); }

.panel { display: grid; gap: 0.6rem; padding: 0.9rem var(--gutter); border: 1px solid var(--line); border-radius: 1rem; background: var(--panel); }
.panel > header { display: flex; flex-wrap: wrap; align-items: center; justify-content: space-between; gap: 0.25rem 0.75rem; }
.panel h2 { margin: 0; font-size: 1.15rem; }
.panel > header p { margin: 0; color: var(--soft-ink); font-size: 0.875rem; }

/* A piece's bird is only a shadow until it's joined. */
.unseen { filter: brightness(0) invert(1); opacity: 0.4; }

fieldset { min-width: 0; margin: 0; padding: 0; border: 0; }
.choices { display: flex; flex-wrap: wrap; gap: 0.35rem; }

input:not([type]) { background: var(--night); }
dialog { border: 1px solid var(--line); color: var(--ink); background: var(--panel); }

@media (max-width: 36rem) {
  button .key { display: none; }
  .masthead nav { flex: 1 1 100%; justify-content: space-between; }
  .masthead nav button { padding-inline: 0.3rem; font-size: 0.9rem; }
}

/* Only large text makes a phone this narrow. */
@media (max-width: 19rem) {
  dialog { width: calc(100vw - var(--gutter)); max-width: none; padding-inline: var(--gutter); }
  .confirm-buttons { flex-wrap: wrap; }
}

/* A high-contrast theme doesn't recolor a drawing, or a button that's pressed. */
@media (forced-colors: active) {
  button[aria-pressed="true"]:not(.primary, .plain) { forced-color-adjust: none; border-color: ButtonText; color: ButtonFace; background: ButtonText; }
  button[aria-pressed="true"]:not(.primary, .plain):hover { background: ButtonText; }
  button .key kbd kbd { background: none; }
  button:focus-visible { outline-color: Highlight; }

  .unseen { filter: none; opacity: 1; }
  .unseen :is(path, circle) { fill: currentColor; }
  .unseen [stroke] { stroke: currentColor; }
}

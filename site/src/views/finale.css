.finale { display: grid; gap: 0.9rem; padding: 1.5rem calc(1.5 * var(--gutter)); border-radius: 1rem; background: linear-gradient(135deg, #3a3360, #6e3f62); }
.finale h2 { margin: 0; font: 600 2rem / 1.15 var(--font-heading); outline: none; }
.finale p { margin: 0; }
.buttons { display: flex; flex-wrap: wrap; gap: 0.5rem; }

@import "stet/look";

@palette { color: #ffc66b }

/* It's the hour before dawn. The open edge is always gold, and the piece in hand is always mint. */
:root {
  --night: #12132b;
  --panel: #1c1e3e;
  --line: #383b68;
  --ink: #f4f1ff;
  --soft-ink: #b6b6da;
  --open: #ffc66b;
  --held: #7fe0cf;
  --gap: #8fb8ff;
  --collision: #ff8a8a;
  --font-heading: "Iowan Old Style", "Palatino Linotype", Palatino, Georgia, serif;
  --radius: 10px;
}

body {
  min-height: 100dvh;
  color: var(--ink);
  background: linear-gradient(var(--night) 45%, #2c2148) var(--night);
}

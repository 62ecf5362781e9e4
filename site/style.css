@import "stet/look";

@palette { color: #e22b16; gray: neutral; buttons: ink }

:root {
  --font-sans: Georgia, "Liberation Serif", "Times New Roman", serif;
  --font-heading: var(--font-sans);
  --radius: 2px;
  --paper: #f2f2f2;
  --ink: #0d0d0d;
  --tomato: #e22b16;
}

.cinema {
  position: fixed;
  inset: 0;
  overflow: hidden;
  background: var(--ink);
  color: var(--paper);
}

.deck {
  display: block;
  width: 100%;
  height: 100%;
  touch-action: none;
  user-select: none;
}

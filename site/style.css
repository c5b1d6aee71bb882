@import "stet/look";

@palette { color: #b23f24; gray: warm }

/* The page is ink on paper, even on a dark device, so that friends judge the same picture. */
:root {
  color-scheme: light;
  --font-heading: "Iowan Old Style", "Palatino Linotype", Palatino, Georgia, "Liberation Serif", serif;
  --font-size: 16px;
  --radius: 10px;
  --paper: #f6efe0;
  --plate: #fffbf1;
  --rule: #dccfb4;
  --ink: #261d1b;
  --you: #b23f24;
  --friend: #28587e;
  --plain: #75695a;
}

body { background: var(--paper); color: var(--ink); }

@import "stet/look";

@palette { color: #b23f24; gray: warm }

/* The page is ink on paper, even on a dark device, so that friends judge the same picture. */
:root {
  color-scheme: light;
  --font-heading: "Iowan Old Style", "Palatino Linotype", Palatino, Georgia, "Liberation Serif", serif;
  --font-size: 16px;
  --radius: 10px;
  --paper: #f6efe0;
  --plate: #fffbf1;
  --rule: #dccfb4;
  --ink: #261d1b;
  --you: #b23f24;
  --friend: #28587e;
  --other-friend: #3f6b2a;
  --plain: #75695a;
}

:root, body, main { background: var(--paper); color: var(--ink); }

main { max-width: 68rem; margin-inline: auto; padding: 1.25rem 1rem 3rem; }
h1, h2, h3, p, figure { margin: 0; }
h1, h2, h3 { font-family: var(--font-heading); overflow-wrap: anywhere; }
h1 { font-size: clamp(1.9rem, 5vw, 2.6rem); }
h2 { font-size: clamp(1.3rem, 3.5vw, 1.7rem); }
h3 { font-size: 1.25rem; }

.masthead { display: grid; gap: 0.25rem; margin-bottom: 0.75rem; scroll-margin-top: 2rem; }
.masthead p, .caption { color: var(--plain); }
.caption, .alert, dialog { overflow-wrap: anywhere; }
.caption { font-size: 0.875rem; }

.screen, section.plate { display: grid; grid-template-columns: minmax(0, 1fr); gap: 0.8rem; }
.screen { padding-top: 1rem; }
.heading { display: flex; flex-wrap: wrap; align-items: center; justify-content: space-between; gap: 0.25rem 1rem; }
.halves { display: grid; grid-template-columns: repeat(auto-fit, minmax(min(19rem, 100%), 1fr)); gap: 0.8rem; }
.plate { --background: var(--plate); padding: 1rem; border: 1px solid var(--rule); border-radius: 14px; background: var(--plate); }
.nothing-yet { justify-items: center; padding-block: 2rem; text-align: center; }

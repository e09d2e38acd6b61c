@import "stet/look";

@palette { color: #b4532a; gray: warm; buttons: ink }

/* This sheet has what the views share. Each view's own rules are beside its code. */
:root {
  --font-size: 1rem;
  --font-sans: ui-rounded, "Segoe UI", Roboto, "Helvetica Neue", Arial, sans-serif;
  --font-heading: "Iowan Old Style", "Palatino Linotype", Georgia, serif;
  --radius: 0.7rem;

  --paper: light-dark(#faf0dc, #221c1f);
  --sheet: light-dark(#fffcf5, #332b2e);
  --tile: light-dark(#ffffff, #51464a);
  --line: light-dark(#e8d6b5, #4e4245);
  --ink: light-dark(#3a2a26, #f6ecdd);
  --faint-ink: light-dark(#74604f, #c4b3a3);
  --outline: light-dark(#3a2a26, #1a1214);
  --right: light-dark(#27753a, #86dc98);
  --wrong: light-dark(#c0262d, #ff9a94);
  --marker: light-dark(#f5b301, #ffcf4d);
  --slash: linear-gradient(-45deg, transparent 45%, var(--wrong) 46% 54%, transparent 55%);

  /* On a phone, the foot of the window that a clue leaves for its hint. 25rem is enough for a long
     explanation. A short window has to keep 13.5rem for the clue, which is the tallest day's card
     (about 12.6rem) and the 0.75rem that it's scrolled clear of the top, rounded up. */
  --hint-room: min(25rem, 100dvh - 13.5rem);

  /* On a phone, the foot of the window that a cell or a comparison is scrolled clear of. The tray,
     a three-line message and the tools come to about 16.5rem in a window that's 340 wide. */
  --dock-room: 17rem;
}

:root:has(:modal) { overflow: hidden }

html, body {
  background: var(--paper);
  color: var(--ink);
}

h1, h2, h3 { font-weight: 700 }

[data-child="ada"] { --child: #c8482f }
[data-child="milo"] { --child: #15807a }
[data-child="zoe"] { --child: #7654c0 }

[data-child] {
  --child-ink: light-dark(color-mix(in oklab, var(--child) 85%, black), color-mix(in oklab, var(--child) 45%, white));
  --child-wash: light-dark(color-mix(in oklab, var(--child) 12%, white), color-mix(in oklab, var(--child) 24%, #3d3538));
}

.drawings {
  position: absolute;
  width: 0;
  height: 0;
}

.outlined {
  stroke: #3a2a26;
  stroke-width: 1.6;
  stroke-linecap: round;
  stroke-linejoin: round;
}

.toy, .face {
  display: block;
  height: auto;
  aspect-ratio: 1;
  overflow: visible;
}

.face {
  flex: none;
  border: 2px solid var(--child);
  border-radius: 50%;
  background: color-mix(in oklab, var(--child) 45%, white);
}

@media (prefers-reduced-motion: reduce) {
  *, ::before, ::after {
    animation: none !important;
    transition: none !important;
  }
}

@keyframes drop-in {
  from { scale: 1.4; opacity: 0 }
}

@keyframes rise-in {
  from { translate: 0 0.5rem; opacity: 0 }
}

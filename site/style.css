@import "stet/look";
@palette { color: #f2b632; gray: cool }

/*
 * This has four parts: the panels' sizes, their looks, how they shrink, and where they go. To resize
 * a panel, change its figure in the first part, and the others make room. A media query can't read
 * those figures, so part 4 says what each of its widths makes room for. The tests in
 * src/app_tests check the result in many windows.
 */

/* 1. Sizes. */

:root {
  /* The space at the window's edge, between two panels, and above the small count. */
  --edge: 0.75rem;
  --between: 0.5rem;
  --small-count-top: 0.3rem;

  /* These set a panel's size. A tall window has its own, and a sign is narrowest if the river is turned. */
  --advice-full-width: 22rem;
  --count-width: 15rem;
  --small-count-width: 11.5rem;
  --zoom-height: 3.2rem;
  --tall-advice-height: 5.6rem;
  --tall-toolbar-height: 3.3rem;
  --tall-sign-width: 6.5rem;
  --turned-sign-width: 5.8rem;

  /* A panel's contents decide these, so they're the room that it's allowed. Change them with part 2. */
  --advice-height: 6.25rem;
  --toolbar-least-width: 19rem;
  --toolbar-height: 3.25rem;
  --count-heading-height: 3.35rem;
  --small-count-height: 3.3rem;
  --small-report-width: 16rem;
  --zoom-width: 8rem;
  --sign-width: 13.5rem;
  --sign-height: 3.2rem;
  --tall-report-height: 8.6rem;
  --tall-sign-height: 6rem;
}

/* 2. Looks. */

:root { --font-heading: "Iowan Old Style", Palatino, Georgia, serif; }
html, body { margin: 0; height: 100%; overflow: hidden; background: #101b26; }
/* A stage that's longer than 80 by 36 would show the river's ends (see paint/lens.stet). */
.stage { position: fixed; max-width: 222dvh; max-height: 222vw; margin: auto; overflow: hidden; }
canvas { display: block; width: 100%; height: 100%; touch-action: none; cursor: crosshair; outline-offset: -3px; }
/* The buttons keep to the right of this box, which has room to spare. */
.zoom { position: absolute; top: 0; width: calc(var(--zoom-width) + 2rem); height: var(--zoom-height); }

.panel {
  position: fixed;
  margin: 0;
  padding: 0.6rem 0.9rem;
  border-radius: 0.7rem;
  color: #eef3f6;
  background: rgb(14 26 38 / 0.86);
  box-shadow: 0 2px 12px rgb(0 10 20 / 0.3);
}
.panel h1, .panel h2 { margin: 0; font-size: 1.25rem; line-height: 1.3; letter-spacing: 0; }
.panel p { margin: 0; }
.panel.urgent { background: rgb(122 26 18 / 0.92); }

.notice { top: 50%; left: 50%; translate: -50% -50%; }

/* The advice. */
.bulletin h1 { display: inline-block; margin-right: 0.6rem; }
.bulletin small { display: inline; color: #c4d2dc; white-space: nowrap; }
.bulletin p { min-height: 2lh; margin-top: 0.2rem; }

.toolbar { display: flex; gap: 0.125rem; width: max-content; padding: 0.35rem 0.25rem; }
.toolbar button { border: 0; box-shadow: none; background: none; white-space: nowrap; }
/* A touch screen has larger buttons, and those with no words give way in a narrow window. */
.toolbar button.icon { flex-shrink: 1; min-width: 2rem; }
.toolbar button:not(.icon) { flex: none; padding-inline: 0.5rem; }
.toolbar button:where(:enabled):hover { background: rgb(255 255 255 / 0.12); }
.toolbar button[aria-pressed="true"] { color: #1d1503; background: #f2b632; }

/* The count. Its rows are set close, so that it stays below Netherby's southern houses. */
.tally { width: var(--count-width); border: 0; font-variant-numeric: tabular-nums; }
.tally[open] { padding-block: 0.3rem; }
.tally summary { padding: 0; }
.tally .figures { margin-inline: -0.9rem; padding-inline: 0.9rem; overflow-y: auto; scrollbar-width: thin; }
.tally dl { display: block; margin: 0.3rem 0 0; }
.tally dt, .tally dd { line-height: 1.15; }
.tally dl div { display: flex; justify-content: space-between; align-items: baseline; padding-left: 0.8rem; }
.tally dl .source { padding-left: 0; font-weight: 600; }
.tally .source dt { color: inherit; }
.tally dd { margin: 0; }

.report { width: max-content; padding: 1.2rem 2rem; text-align: center; }
.report h2 { margin-bottom: 0.4rem; font-size: 1.7rem; }
.report button { margin-top: 0.4rem; }

dialog p { color: inherit; }
dialog h2 { outline: none; }

/* A pin is a label that's as near as it can be to the place at --x and --y. */
.pin { position: absolute; width: max-content; padding: 0.2rem 0.6rem; font-size: 0.8rem; white-space: nowrap; pointer-events: none; }
.sounding { left: clamp(9%, var(--x), 91%); top: clamp(5%, var(--y), 95%); }
/* Sliding by the same share of its own width keeps the label inside the stage. */
.run { --along: clamp(0%, var(--x), 100%); left: var(--along); top: clamp(4rem, var(--y), 100%); translate: calc(-1 * var(--along)) -3.5rem; }

/* Each sign keeps to its own half of the stage. Part 4 gives its size, its top and its bottom. */
.sign { top: clamp(var(--top) + var(--height) / 2, var(--y), var(--bottom) - var(--height) / 2); font-variant-numeric: tabular-nums; }
.sign:not(.turned) { left: clamp(var(--left) + var(--width) / 2, var(--x), var(--right) - var(--width) / 2); translate: -50% -50%; }
.sign.upper { --left: 0%; --right: 50% - var(--apart) / 2; }
.sign.lower { --left: 50% + var(--apart) / 2; --right: 100%; }
.sign h2 { font-size: 1rem; }
.harm { grid-column: span 2; text-align: center; color: #ffb9a8; }

/* When the river runs down the window, they hang to the left of it, one above the other. */
.sign.turned { --halfway: 45%; left: clamp(var(--turned-sign-width) + 0.1rem, var(--x), 100%); max-width: var(--turned-sign-width); padding-inline: 0.25rem; }
.sign.turned.upper { top: clamp(var(--top), var(--y), var(--halfway)); translate: -100% 0; }
.sign.turned.lower { --top: var(--halfway) + var(--tall-sign-height) + var(--between); translate: -100% -50%; }

/* 3. Smaller panels for smaller windows. */

/* The closed count is slimmer where it can't stand in a row with the advice and the toolbar. */
@media (width <= 1200px), (width <= 1240px) and (aspect-ratio >= 2/1) {
  .tally:not([open]) { padding-block: 0.1rem; }
}

/* It's the small count where it goes to the top of the window. */
@media (height <= 500px), (orientation: portrait) {
  .tally:not([open]) { width: var(--small-count-width); font-size: 0.875rem; }
}

/* It's the small report where the full one, in the middle, would meet the open count. */
@media (width <= 950px), (height <= 500px) {
  .report { padding: 0.5rem 0.6rem; font-size: 0.8rem; }
  .report h2 { margin-bottom: 0.1rem; font-size: 0.9rem; }
}

@media (height <= 500px) {
  :root { --advice-full-width: min(20rem, 44vw); --small-count-top: var(--between); }
  .bulletin { padding-block: 0.2rem; font-size: 0.8rem; }
  .bulletin h1 { font-size: 0.9rem; }
  .report { display: grid; column-gap: 0.6rem; text-align: left; }
  .report button { grid-area: 1 / 2 / 4; align-self: center; margin: 0; }
  /* Netherby's sign has less room, since the small count is above it. */
  .sign.lower { --top: var(--small-count-top) + var(--small-count-height); }
}

/* On a phone, either way up, the tools that have words go without their icons. */
@media (width <= 420px), (width <= 800px) and (orientation: landscape), (width <= 1000px) and (height <= 500px) {
  .toolbar { gap: 0; }
  .toolbar button:not(.icon) { padding-inline: 0.3rem; font-size: 0.8rem; }
  .toolbar button:not(.icon) svg { display: none; }
}

/* 4. Places. In any window just one rule places each panel, so none undoes another. */

/* In a wide window the panels lie over the stage, and the advice has a corner to itself. */
@media (orientation: landscape) {
  :root {
    /* This is the width that the advice shares with the toolbar. */
    --shared-width: calc(100vw - 2 * var(--edge) - var(--between));
    --advice-width: min(var(--advice-full-width), var(--shared-width) - var(--toolbar-least-width));
    --beside-advice: calc(var(--shared-width) - var(--advice-width));
    --above-toolbar: calc(var(--edge) + var(--toolbar-height));
    --left-of-count: calc(var(--edge) + var(--count-width) + var(--between));
  }

  .stage { inset: 0; }
  .zoom { right: calc(50% - var(--zoom-width) / 2); }
  .bulletin { left: var(--edge); bottom: var(--edge); width: var(--advice-width); }
  .toolbar { max-width: var(--beside-advice); }
  .tally { right: var(--edge); }
  /* The figures scroll if they'd push the heading out of the window. */
  .tally .figures { max-height: calc(100dvh - var(--above-toolbar) - var(--count-heading-height) - var(--edge)); }
  .report { max-width: 92vw; }
  .toasts { --toasts-inset: auto var(--edge) calc(var(--above-toolbar) + var(--between)) auto; max-width: var(--beside-advice); }
  .sounding { translate: 2.5rem -50%; }
  .sign {
    --width: var(--sign-width); --height: var(--sign-height); --apart: var(--zoom-width);
    --top: 0%; --bottom: 100% - var(--edge) - var(--advice-height) - var(--between);
    display: grid; grid-template-columns: auto auto; gap: 0 0.6rem; align-items: baseline;
  }

  /* A row. 1200px is room for a toolbar in the middle, with the advice to one side of it. */
  @media (height > 500px) and (width > 1200px) and (aspect-ratio < 2/1) {
    .toolbar { left: 50%; bottom: var(--edge); translate: -50%; }
    .tally { bottom: var(--edge); }
  }

  /* A long row, with no woods below the parked digger for the toolbar to lie over. 1240px is room for all three. */
  @media (height > 500px) and (width > 1240px) and (aspect-ratio >= 2/1) {
    .toolbar { right: var(--left-of-count); bottom: var(--edge); }
    .tally { bottom: var(--edge); }
  }

  /* With no room for either row, the count stands on the toolbar. */
  @media (height > 500px) and (width <= 1200px), (height > 500px) and (width <= 1240px) and (aspect-ratio >= 2/1) {
    .toolbar { right: var(--edge); bottom: var(--edge); }
    .tally { bottom: var(--above-toolbar); }
  }

  /* In all three, the report is in the middle. 950px is room for it with the open count to one side. */
  @media (height > 500px) and (width > 950px) {
    .report { top: 50%; left: 50%; translate: -50% -50%; }
  }

  @media (height > 500px) and (width <= 950px) {
    .report { top: 50%; right: max(var(--left-of-count), 50% - var(--small-report-width) / 2); translate: 0 -50%; }
  }

  /* A low window. The report is raised off the advice, and ends where Netherby's sign can begin. */
  @media (height <= 500px) {
    .toolbar { right: var(--edge); bottom: 0.3rem; }
    .tally[open] { bottom: var(--above-toolbar); }
    .tally:not([open]) { top: var(--small-count-top); }
    .report { top: 40%; right: max(var(--left-of-count), 50% - var(--zoom-width) / 2); translate: 0 -50%; }
  }
}

/* In a tall window the advice and the toolbar go below the stage. The river only turns if that's still tall. */
@media (orientation: portrait) {
  :root {
    --above-toolbar: calc(var(--tall-toolbar-height) + 0.1rem);
    --above-advice: calc(var(--above-toolbar) + var(--tall-advice-height));
    --report-bottom: calc(var(--above-advice) + 0.4rem);
  }

  .stage { inset: 0 0 var(--above-advice); }
  .zoom { right: 0; }
  .bulletin { inset: auto 0 var(--above-toolbar); min-height: var(--tall-advice-height); padding-block: 0.3rem; border-radius: 0; box-shadow: none; }
  .bulletin h1 { font-size: min(1.25rem, 5vw); }
  .bulletin p { font-size: min(1em, 4vw); }
  .toolbar { bottom: 0; translate: 50%; max-width: 100vw; height: var(--tall-toolbar-height); padding-block: 0; align-items: center; }
  .tally { left: var(--between); }
  .tally[open] { top: 0.3rem; }
  .tally:not([open]) { top: var(--small-count-top); }
  /* The figures scroll if they'd reach the advice. 0.9rem is the space above and below the count. */
  .tally .figures { max-height: calc(100dvh - var(--above-advice) - var(--count-heading-height) - 0.9rem); }
  .report { right: 0.4rem; bottom: var(--report-bottom); max-width: min(100vw - var(--tall-sign-width), 28rem); }
  .sounding { translate: -50% -4rem; }
  .sign {
    --width: (var(--tall-sign-width) + var(--between)); --height: var(--tall-sign-height); --apart: 0rem;
    --top: var(--zoom-height); --bottom: 100%;
    max-width: var(--tall-sign-width); text-align: center; font-size: 0.7rem;
  }

  /* Messages and the toolbar's tooltips go above the advice, and messages above any report. */
  .toasts { --toasts-inset: auto var(--edge) calc(var(--under) + var(--between)) auto; max-width: calc(100vw - 2 * var(--edge)); }
  main:not(:has(.report)) .toasts { --under: var(--above-advice); }
  main:has(.report) .toasts { --under: calc(var(--report-bottom) + var(--tall-report-height)); }
  main:has(.toolbar :is(:hover, :focus-visible)):not(:has(.zoom :hover)) .floating-panel { translate: 0 calc(-0.4rem - var(--tall-advice-height)); }

  @media (width <= 1200px) {
    .toolbar { right: 50%; }
  }

  /* This leaves the toolbar to the right of the middle. README.md gives that as a known limit. */
  @media (width > 1200px) {
    .toolbar { left: 50%; }
  }
}

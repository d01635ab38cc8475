@import "stet/look";
@palette { color: #f2b632; gray: cool }

:root { --font-heading: "Iowan Old Style", Palatino, Georgia, serif; }
/* The advice has the bottom left corner to itself, and other things keep to the room beside it. */
:root { --advice-width: min(22rem, 100vw - 21rem); --beside-advice: calc(100vw - var(--advice-width) - 2rem); }
html, body { margin: 0; height: 100%; overflow: hidden; background: #101b26; }
/* A stage that's longer than 80 by 36 would show the river's ends (see paint/lens.stet). */
.stage { position: fixed; inset: 0; max-width: 222dvh; max-height: 222vw; margin: auto; overflow: hidden; }
.zoom { position: absolute; top: 0; right: calc(50% - 4rem); width: 10rem; height: 3.2rem; }
canvas { display: block; width: 100%; height: 100%; touch-action: none; cursor: crosshair; outline-offset: -3px; }

.panel {
  position: fixed;
  margin: 0;
  padding: 0.6rem 0.9rem;
  border-radius: 0.7rem;
  color: #eef3f6;
  background: rgb(14 26 38 / 0.86);
  box-shadow: 0 2px 12px rgb(0 10 20 / 0.3);
}

.notice { top: 50%; left: 50%; translate: -50% -50%; }

.toolbar { bottom: 0.75rem; left: 50%; translate: -50%; display: flex; gap: 0.125rem; padding: 0.35rem 0.25rem; }
/* A touch screen has larger buttons, and those with no words give way in a narrow window. */
.toolbar { width: max-content; max-width: var(--beside-advice); }
.toolbar button.icon { flex-shrink: 1; min-width: 2rem; }
.toolbar button { border: 0; box-shadow: none; background: none; white-space: nowrap; }
.toolbar button:not(.icon) { flex: none; padding-inline: 0.5rem; }
.toolbar button:where(:enabled):hover { background: rgb(255 255 255 / 0.12); }
.toolbar button[aria-pressed="true"] { color: #1d1503; background: #f2b632; }

.toasts { --toasts-inset: auto 0.75rem 4.5rem auto; max-width: var(--beside-advice); }

.panel h1, .panel h2 { margin: 0; font-size: 1.25rem; line-height: 1.3; letter-spacing: 0; }
.panel p { margin: 0; }
.panel.urgent { background: rgb(122 26 18 / 0.92); }

.bulletin { bottom: 0.75rem; left: 0.75rem; width: var(--advice-width); }
.bulletin h1 { display: inline-block; margin-right: 0.6rem; }
.bulletin small { display: inline; color: #c4d2dc; white-space: nowrap; }
.bulletin p { min-height: 2lh; margin-top: 0.2rem; }

.pin { position: absolute; width: max-content; padding: 0.2rem 0.6rem; font-size: 0.8rem; white-space: nowrap; pointer-events: none; }

/* Each sign keeps to its own half of the stage, within edges that leave room for the other panels. */
.sign {
  --left: 0%; --right: 100%; --top: 0%; --bottom: 100% - 7.5rem; --gap: 4rem;
  --half-width: 6.75rem; --half-height: 1.6rem;
  left: clamp(var(--left) + var(--half-width), var(--x), var(--right) - var(--half-width));
  top: clamp(var(--top) + var(--half-height), var(--y), var(--bottom) - var(--half-height));
  translate: -50% -50%;
  display: grid; grid-template-columns: auto auto; gap: 0 0.6rem; align-items: baseline;
  font-variant-numeric: tabular-nums;
}
.sign.upper:not(.turned) { --right: 50% - var(--gap); }
.sign.lower:not(.turned) { --left: 50% + var(--gap); }
.sign.turned { left: clamp(5.9rem, var(--x), 100%); max-width: 5.8rem; padding-inline: 0.25rem; translate: -100% -50%; }
.sign.turned.upper { top: clamp(var(--top), var(--y), 45%); translate: -100% 0; }
.sign.turned.lower { --top: 45% + 6.5rem; }
.sign h2 { font-size: 1rem; }
.harm { grid-column: span 2; text-align: center; color: #ffb9a8; }
.sounding { left: clamp(9%, var(--x), 91%); top: clamp(5%, var(--y), 95%); translate: 2.5rem -50%; }
/* Sliding by the same share of its own width keeps the label inside the stage. */
.run { --along: clamp(0%, var(--x), 100%); left: var(--along); top: clamp(4rem, var(--y), 100%); translate: calc(-1 * var(--along)) -3.5rem; }

.report { top: 50%; left: 50%; translate: -50% -50%; width: max-content; max-width: 92vw; padding: 1.2rem 2rem; text-align: center; }
.report h2 { margin-bottom: 0.4rem; font-size: 1.7rem; }
.report button { margin-top: 0.4rem; }

.tally { right: 0.75rem; bottom: 0.75rem; width: 15rem; border: 0; font-variant-numeric: tabular-nums; }
.tally summary { padding: 0; }
/* In a low window the figures scroll, which leaves room for the heading and the toolbar. */
.tally .figures { max-height: calc(100dvh - 8.1rem); margin-inline: -0.9rem; padding-inline: 0.9rem; overflow-y: auto; scrollbar-width: thin; }
/* The rows are set close, so that the open count stays below Netherby's southern houses. */
.tally[open] { padding-block: 0.3rem; }
.tally dl { display: block; margin: 0.3rem 0 0; }
.tally dt, .tally dd { line-height: 1.15; }
.tally dl div { display: flex; justify-content: space-between; align-items: baseline; padding-left: 0.8rem; }
.tally dl .source { padding-left: 0; font-weight: 600; }
.tally .source dt { color: inherit; }
.tally dd { margin: 0; }

dialog p { color: inherit; }
dialog h2 { outline: none; }

/* A wide, low window has no woods below the parked digger for the toolbar to lie over. */
@media (min-aspect-ratio: 2/1) {
  .toolbar { left: auto; right: 16.25rem; translate: none; }
}

/* A narrow window has no room for three panels in a row. */
@media (max-width: 1200px), (max-width: 1240px) and (min-aspect-ratio: 2/1) {
  .toolbar { left: auto; right: 0.75rem; translate: none; }
  .tally { bottom: 4rem; padding-block: 0.1rem; }
}

/* In a small window the report is smaller, and keeps to the left of the open count. */
@media (max-width: 950px), (max-height: 500px) {
  .report { left: auto; right: max(16.25rem, 50% - 8rem); translate: 0 -50%; padding: 0.5rem 0.6rem; font-size: 0.8rem; }
  .report h2 { margin-bottom: 0.1rem; font-size: 0.9rem; }
}

@media (max-height: 500px) {
  .toolbar { left: auto; right: 0.75rem; bottom: 0.3rem; translate: none; }
  :root { --advice-width: min(20rem, 44vw, 100vw - 21rem); }
  .bulletin { padding-block: 0.2rem; font-size: 0.8rem; }
  .bulletin h1 { font-size: 0.9rem; }
  .sign.lower { --top: 3.8rem; }
  .report { top: 40%; right: max(16.25rem, 50% - 4rem); display: grid; column-gap: 0.6rem; text-align: left; }
  .report button { grid-area: 1 / 2 / 4; align-self: center; margin: 0; }
  .tally { bottom: 4rem; }
  .tally:not([open]) { width: 11.5rem; font-size: 0.875rem; bottom: auto; top: 0.5rem; }
}

/* On a phone, either way up, the tools that have words go without their icons. */
@media (max-width: 420px), (max-width: 800px) and (orientation: landscape), (max-width: 1000px) and (max-height: 500px) {
  .toolbar { gap: 0; }
  .toolbar button:not(.icon) { padding-inline: 0.3rem; font-size: 0.8rem; }
  .toolbar button:not(.icon) svg { display: none; }
}

/* In a tall window the panels go below the stage. The river only turns if that's still tall. */
@media (orientation: portrait) {
  .stage { bottom: 9rem; }
  .bulletin { inset: auto 0 3.4rem; width: auto; min-height: 5.6rem; padding-block: 0.3rem; border-radius: 0; box-shadow: none; }
  .bulletin h1 { font-size: min(1.25rem, 5vw); }
  .bulletin p { font-size: min(1em, 4vw); }
  .toolbar { right: 50%; bottom: 0; translate: 50%; max-width: 100vw; height: 3.3rem; padding-block: 0; align-items: center; }
  .toasts { --toasts-inset: auto 0.75rem 9.5rem auto; max-width: calc(100vw - 1.5rem); }
  /* The toolbar's tooltips would open over the advice. */
  main:has(.toolbar :is(:hover, :focus-visible)):not(:has(.zoom :hover)) .floating-panel { translate: 0 -6rem; }
  .tally { top: 0.3rem; bottom: auto; left: 0.5rem; }
  .tally:not([open]) { width: 11.5rem; font-size: 0.875rem; }
  .tally .figures { max-height: calc(100dvh - 13.25rem); }
  .zoom { right: 0; }
  .report { inset: auto 0.4rem 9.4rem auto; translate: none; max-width: min(100vw - 6.5rem, 28rem); }
  main:has(.report) .toasts { --toasts-inset: auto 0.75rem 18.5rem auto; }
  .sign { --top: 3.2rem; --bottom: 100%; --gap: 0rem; --half-width: 3.5rem; --half-height: 3rem; }
  .sign { display: block; max-width: 6.5rem; text-align: center; font-size: 0.7rem; }
  .sounding { translate: -50% -4rem; }
}

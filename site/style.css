@import "stet/look";
@palette { color: #f2b632; gray: cool }

:root { --font-heading: "Iowan Old Style", Palatino, Georgia, serif; }
html, body { margin: 0; height: 100%; overflow: hidden; background: #101b26; }
canvas { position: fixed; inset: 0; width: 100%; height: 100%; touch-action: none; cursor: crosshair; outline-offset: -3px; }

.panel {
  position: fixed;
  margin: 0;
  padding: 0.6rem 0.9rem;
  border-radius: 0.7rem;
  color: #eef3f6;
  background: rgb(14 26 38 / 0.86);
  box-shadow: 0 2px 12px rgb(0 10 20 / 0.3);
}

.notice { top: 50%; left: 50%; translate: -50% -50%; }

.toolbar { bottom: 0.75rem; left: 50%; translate: -50%; display: flex; gap: 0.25rem; padding: 0.35rem; }
.toolbar button { border: 0; box-shadow: none; background: none; white-space: nowrap; }
.toolbar button:hover { background: rgb(255 255 255 / 0.12); }
.toolbar button[aria-pressed="true"] { color: #1d1503; background: #f2b632; }

.toasts { --toasts-inset: auto 0.75rem 4.5rem auto; }

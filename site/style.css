@import "stet/look";

@palette { color: #1f4468; gray: warm }

:root {
  --font-heading: "Iowan Old Style", "Palatino Linotype", Palatino, "Liberation Serif", serif;
  --paper: light-dark(#f1ede3, #090908);
  --navy: #14283c;
  --gutter: max(clamp(0.75rem, 2.5vw, 2rem), (100% - 88rem) / 2);
  --glide: 350ms ease;
  scroll-padding-top: 5rem;
}

/* Whatever is scrolled to, such as a focused field, has to stop clear of the toolbar and the warning.
   At their tallest, on a phone with the choice between two tabs' books, they take nearly 12rem. */
:root:has(.unsaved), dialog:has(.unsaved) { scroll-padding-top: 12rem; }

@media (prefers-reduced-motion: reduce) {
  :root { --glide: 0s; }
}

/* Each step has one color everywhere. Losses are warm, and money that may yet arrive is hatched. */
[class*="step-"] { --fill: var(--tone); }
.step-standard { --tone: light-dark(#1f4468, #6f9bc8); }
.step-billed { --tone: light-dark(#47729c, #4d7aa8); }
.step-discount { --tone: #e2b13c; }
.step-overrun { --tone: #e5823a; }
.step-aimed_cut { --tone: light-dark(#cf4a3c, #e2604f); }
.step-general_cut { --tone: light-dark(#a13670, #cf63a0); }
.step-write_off { --tone: light-dark(#593a86, #9a7bd4); }
.step-gain { --tone: #3aa9a6; }
.step-cash { --tone: light-dark(#25784f, #48a877); }
.step-unbilled { --tone: #98948b; }
.step-owed { --tone: #5f8fbd; }
.step-unbilled, .step-owed {
  --fill: repeating-linear-gradient(135deg, var(--tone) 0 2px, color-mix(in srgb, var(--tone) 30%, var(--card)) 2px 6px);
}

html, body { background: var(--paper); font-variant-numeric: tabular-nums; }

main {
  display: grid;
  grid-template-columns: minmax(0, 1fr);
  gap: 1rem;
  padding: 1rem var(--gutter) 3rem;
}

.panel {
  display: flex;
  flex-direction: column;
  gap: 0.6rem;
  min-width: 0;
  padding: 1rem 1.2rem;
  border: 1px solid var(--border);
  border-radius: 10px;
  background: var(--background);
}

.panel > header {
  display: flex;
  flex-wrap: wrap;
  align-items: start;
  justify-content: space-between;
  gap: 0.5rem 1rem;
}

main h2 { font: 400 1.4rem / 1.25 var(--font-heading); }
hgroup { overflow-wrap: anywhere; }
.panel hgroup p { font-size: 0.82rem; }

.pair { display: grid; grid-template-columns: minmax(0, 1fr); gap: 1rem; }

@media (min-width: 75rem) {
  .pair { grid-template-columns: minmax(0, 2fr) minmax(0, 1fr); }
}

.swatch {
  display: inline-block;
  flex: none;
  width: 0.7rem;
  height: 0.7rem;
  border-radius: 2px;
  background: var(--fill);
}

/* A dialog that may fill all but the edge of the window. Each sets its own width. */
.roomy {
  --background: var(--popover);
  max-width: calc(100vw - 1.5rem);
  max-height: calc(100dvh - 1.5rem);
}

/* A form whose fields and button share a line, over a hint. Each sets its own --field-width. */
.form-bar {
  display: flex;
  flex-flow: row wrap;
  align-items: end;
  gap: 0.4rem 0.75rem;
  max-width: none;
  padding: 0.75rem 1rem;
  border-radius: 8px;
  background: var(--paper);
}

.form-bar > label { flex: 1 1 var(--field-width); min-width: 0; }
.form-bar > button { align-self: end; }
.form-bar > small { flex-basis: 100%; }

.wrap-headings th, .wrap-headings th * { white-space: normal; line-height: 1.15; }

/* A pinned column covers the others as they scroll, so its names wrap to leave room for any amount. */
.pinned-name {
  width: max-content;
  max-width: clamp(3rem, 100vw - 15rem, 20rem);
  white-space: normal;
  overflow-wrap: anywhere;
  text-align: start;
}

@media (max-width: 48rem) {
  .panel { padding-inline: 0.75rem; }
}

@import "stet/look";

@palette { color: #35527c; gray: warm }

:root {
  --font-size: 14px;
  --good: #16866b;
  --doubtful: #b87400;
  --bad: #d43d35;
}

/* Anything that shows a verdict takes its color from --tone. */
.is-steady { --tone: var(--good); }
.is-wobbly { --tone: var(--doubtful); }
.is-toppling, .is-unsupported { --tone: var(--bad); }

.studio {
  display: grid;
  grid-template:
    "bar bar" auto
    "stage panel" minmax(20rem, 1fr)
    "timeline panel" auto
    / minmax(0, 1fr) 23rem;
  height: 100dvh;
}

/* The rows are fixed, so that a field doesn't move when a change to it brings a new finding. */
.side-panel {
  grid-area: panel;
  display: grid;
  grid-template: minmax(0, 2fr) minmax(0, 3fr) / minmax(0, 1fr);
  min-height: 0;
  border-left: 1px solid var(--border);
  contain: size;
}

.inspector { display: grid; grid-template: auto minmax(0, 1fr) / minmax(0, 1fr); border-top: 1px solid var(--border); }
.inspector [role="tablist"] { padding-inline: 1rem; }
.inspector [role="tabpanel"] { margin: 0; padding: 1rem; overflow-y: auto; }

/* The inspector's tabs all share these. */
.settings { display: grid; gap: 0.875rem; outline: none; }
.settings :is(h2, p) { margin: 0; font-size: 0.875rem; }
.setting { display: flex; align-items: center; gap: 0.375rem; }
.setting > :first-child { flex: 1; min-width: 0; }
.setting small { display: block; color: var(--muted-foreground); }
.number-field { flex: none; width: 5.25rem; }
.number-field input { width: 100%; min-width: 0; text-align: right; appearance: textfield; }
.number-field input::-webkit-inner-spin-button { display: none; }
.limits { gap: 0.5rem; }
.second-label { margin-left: 0.75rem; }
.number-field.centimeters { width: 5.75rem; }
.contact-group .setting { padding-top: 0.25rem; }

@media (width < 56rem) {
  .side-panel { grid-template-rows: 16rem auto; border-left: 0; border-top: 1px solid var(--border); contain: none; }

  .studio {
    grid-template: "bar" "stage" "timeline" "panel" / minmax(0, 1fr);
    height: auto;
  }
}

/* An open dialog only covers the editor, which is taller than a sheet and would run on to a second. */
@media print {
  .studio:has(dialog[open]) { display: block; height: auto; }
  .studio:has(dialog[open]) > :not(dialog) { display: none; }
}

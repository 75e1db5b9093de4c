@import "stet/look";

@palette { color: #35527c; gray: warm }

:root {
  --font-size: 14px;
  --good: #16866b;
  --doubtful: #b87400;
  --bad: #d43d35;
}

/* Anything that shows a verdict takes its color from --tone. */
.is-steady { --tone: var(--good); }
.is-wobbly { --tone: var(--doubtful); }
.is-toppling, .is-unsupported { --tone: var(--bad); }

.studio {
  display: grid;
  grid-template:
    "bar bar" auto
    "stage panel" minmax(20rem, 1fr)
    "timeline panel" auto
    / minmax(0, 1fr) 23rem;
  height: 100dvh;
}

@media (width < 56rem) {
  .studio {
    grid-template: "bar" "stage" "timeline" "panel" / minmax(0, 1fr);
    height: auto;
  }
}

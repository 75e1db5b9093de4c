.check { display: flex; flex-direction: column; gap: 0.875rem; padding: 1rem; overflow-y: auto; outline: none; }
header { display: flex; align-items: baseline; justify-content: space-between; }
h2 { margin: 0; font-size: 1rem; }
p { margin: 0; }

.all-clear { display: grid; justify-items: center; gap: 0.25rem; margin: auto; text-align: center; }
.all-clear :global(svg) { width: 2.5rem; height: 2.5rem; color: var(--good); }

.problem { display: grid; gap: 0.375rem; padding-left: 0.75rem; border-left: 3px solid var(--bad); }
.problem.mild { border-color: var(--doubtful); }
.problem > button { display: flex; justify-content: space-between; gap: 0.5rem; width: 100%; }
.period { color: var(--primary-text); text-decoration: underline; white-space: nowrap; }

.offer, .no-offer, .looking { padding: 0.625rem; border-radius: var(--radius); background: var(--muted); }

/* This is about as tall as an answer, so that the list hardly moves when one comes. */
.looking { display: grid; align-items: center; min-height: 5rem; color: var(--muted-foreground); }

.offer {
  display: grid;
  grid-template-columns: auto 1fr auto;
  gap: 0.5rem;
  align-items: center;
  background: color-mix(in srgb, var(--good) 12%, transparent);
}

.offer :global(svg) { color: var(--good); }

.strip { width: 72rem; max-width: calc(100vw - 2rem); }
header, footer { display: flex; flex-wrap: wrap; align-items: center; gap: 0.5rem 1rem; }
footer { justify-content: end; gap: 0.5rem; }
h2 { flex: 1; margin: 0; white-space: nowrap; }
select { width: auto; }
.sheet { margin-block: 1rem; border: 1px solid var(--border); background: #fff; display: block; width: 100%; max-height: 60dvh; }

@media print {
  header, footer, .alert { display: none; }

  /* A tall strip takes nearly the whole sheet, so any room above or below it would run on to another. */
  .strip { padding-block: 0; }
  .sheet { margin-block: 0; border: 0; max-height: 95vh; }
}

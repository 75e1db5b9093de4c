.bar {
  grid-area: bar;
  display: flex;
  flex-wrap: wrap;
  align-items: center;
  gap: 0.375rem 1rem;
  padding: 0.5rem 1rem;
  border-bottom: 1px solid var(--border);
}

h1 { display: flex; align-items: center; gap: 0.375rem; margin: 0; font-size: 1rem; white-space: nowrap; }
h1 :global(svg) { width: 1.5rem; height: 1.5rem; color: var(--good); }
.title { flex: 1 1 7rem; width: 7rem; max-width: 22rem; }
.commands { display: flex; flex-wrap: wrap; gap: 0.125rem; margin-left: auto; }
.example { display: grid; padding-block: 0.125rem; }

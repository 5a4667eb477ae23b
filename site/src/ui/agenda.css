.agenda { display: grid; gap: 0.5rem; }
h2 { margin: 0 0 0.4rem; }

.choice {
  display: grid;
  justify-content: start;
  gap: 0.1rem;
  width: 100%;
  padding: 0.55rem 0.7rem;
  border-radius: var(--radius);
  border: 1px solid var(--border);
  background: var(--card);
  text-align: start;
  white-space: normal;
  overflow-wrap: anywhere;
}

.choice:hover, .agenda :global(li:hover) { border-color: var(--input); }

.choice[aria-pressed="true"], .agenda :global(li:has(.choice[aria-pressed="true"])) {
  border-color: var(--ring);
  background: var(--selected);
}

.swap { color: var(--primary-text); }

.entry { display: grid; flex: 1; grid-template-columns: minmax(0, 1fr) auto; align-items: center; }
.entry .choice { padding: 0.35rem 0; border: none; background: none; }

.agenda { display: grid; gap: 0.25rem; }
h2 { margin: 0 0 0.4rem; }

.choice {
  display: grid;
  justify-content: start;
  gap: 0.1rem;
  width: 100%;
  padding: 0.55rem 0.7rem;
  border-radius: var(--radius);
  text-align: start;
  white-space: normal;
  overflow-wrap: anywhere;
}

.choice:hover { background: var(--secondary); }
.choice[aria-pressed="true"] { background: var(--selected); font-weight: 550; }
.choice small { font-weight: 400; }
.swap { color: var(--primary-text); }

.entry { display: flex; flex: 1; align-items: center; gap: 0.15rem; min-width: 0; }

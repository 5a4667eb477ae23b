.columns { align-items: start; }
ul { margin: 0.4rem 0 0.75rem; padding: 0; list-style: none; }
li, p { margin: 0; }

.meeting {
  display: flex;
  align-items: start;
  gap: 0.85rem;
  margin-inline: -0.5rem;
  padding: 0.5rem;
  border-radius: var(--radius);
  color: inherit;
  text-decoration: none;
}

.meeting:hover { background: var(--secondary); }
.about { display: grid; justify-items: start; gap: 0.15rem; }

.leaf {
  display: grid;
  flex: 0 0 3rem;
  padding: 0.3rem 0;
  border: 1px solid var(--border);
  border-radius: var(--radius);
  background: var(--card);
  text-align: center;
  line-height: 1.15;
}

.leaf small { font-size: 0.68rem; text-transform: uppercase; color: var(--primary-text); }
.leaf b { font: 600 1.25rem/1.1 var(--font-heading); }

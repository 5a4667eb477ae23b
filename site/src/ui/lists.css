.lists {
  display: grid;
  grid-template-columns: repeat(auto-fill, minmax(min(21rem, 100%), 1fr));
  gap: 1rem;
  align-items: start;
}

.card { padding: 1rem; border-top: 4px solid var(--list-ink); }
.heading { display: flex; justify-content: space-between; align-items: start; }
.candidate { display: flex; flex: 1; align-items: center; gap: 0.4rem; min-width: 0; }
.about { display: grid; flex: 1; line-height: 1.3; }
.about strong { font-weight: 550; }
.gone strong { color: var(--muted-foreground); text-decoration: line-through; }
.sits { background: var(--list-tint); color: var(--list-ink); }

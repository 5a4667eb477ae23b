.topic { display: grid; gap: 1rem 3rem; align-items: start; border-top: 1px solid var(--border); }

fieldset { display: grid; gap: 0.5rem; }

.option {
  display: flex;
  align-items: start;
  gap: 0.7rem;
  width: auto;
  padding: 0.7rem 0.9rem;
  border: 1px solid var(--border);
  border-radius: var(--radius);
  background: var(--card);
}

.option:has(:checked) { border-color: var(--ring); background: var(--selected); }
.option input { flex: none; margin-top: 0.15rem; }
.option span { display: grid; }

@media (min-width: 50rem) {
  .topic { grid-template-columns: 18rem minmax(0, 40rem); }
}

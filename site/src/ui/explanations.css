.calls { display: grid; gap: 0.6rem; }
h3, h4, p, li { margin: 0; }
h3 { margin-top: 0.5rem; }

.call {
  display: grid;
  grid-template-columns: 15rem 1fr;
  border: 1px solid var(--border);
  border-radius: var(--radius);
  background: var(--card);
  overflow: hidden;
  break-inside: avoid;
}

.opening { margin: 0; padding: 0.9rem 1rem; background: var(--muted); }
p, small { font-size: 0.82rem; }
p, small:not(.warning) { color: var(--muted-foreground); }

ol { margin: 0; padding: 0.9rem 1rem; list-style: none; }

/* A thread runs down from each person who was passed over to the one who was called. */
.skip { position: relative; padding: 0 0 0.55rem 2.75rem; }
.skip .name { margin-right: 0.4rem; }
.skip::before, .skip::after { content: ""; position: absolute; }
.skip::before { inset: 1rem auto -0.25rem calc(1rem - 1px); border-left: 2px solid var(--border); }
.skip::after {
  inset: 0.35rem auto auto 0.7rem;
  width: 0.6rem;
  height: 0.6rem;
  border: 2px solid var(--input);
  border-radius: 50%;
}

.outcome { position: relative; display: grid; grid-template-columns: 2rem 1fr; gap: 0.75rem; }
.nobody { height: 2rem; border: 2px dashed var(--destructive); border-radius: 50%; }

@media (max-width: 40rem) {
  .call { grid-template-columns: 1fr; }
}

.room {
  --face-size: 3rem;
  display: grid;
  gap: 0.7rem;
  margin: 0;
}

.side {
  display: flex;
  flex-wrap: wrap;
  justify-content: center;
  gap: 0.75rem 0.25rem;
  margin: 0;
  padding: 0 1.5rem;
  list-style: none;
}

.chair {
  display: flex;
  flex: 1 1 4.2rem;
  flex-direction: column;
  align-items: center;
  gap: 0.5rem;
  max-width: 8.5rem;
  margin: 0;
  text-align: center;
  line-height: 1.25;
}

.far { flex-wrap: wrap-reverse; }
.far .chair { flex-direction: column-reverse; }

.plate { display: grid; font-size: 0.85rem; }
.plate strong { font-weight: 550; }
.plate small { font-size: 0.75rem; color: var(--muted-foreground); }
.plate .missing { color: var(--destructive); }

.token { display: grid; border-radius: 50%; box-shadow: 0 0 0 1px color-mix(in srgb, var(--list-ink) 30%, transparent); }

.substitute { --face-fill: var(--list-ink); --face-ink: var(--background); }
.substitute .token:not(.vacant) { outline: 2px solid var(--list-ink); outline-offset: 2px; }

.vacant {
  place-items: center;
  width: var(--face-size);
  height: var(--face-size);
  border: 2px dashed var(--destructive);
  box-shadow: none;
  color: var(--destructive);
}

.tabletop {
  --wood: #c9973f;
  --edge: color-mix(in srgb, var(--wood) 38%, var(--card));
  display: flex;
  flex-wrap: wrap;
  justify-content: center;
  gap: 0.75rem 4rem;
  padding: 1.6rem 2rem;
  border: 1px solid var(--edge);
  border-radius: 5rem;
  background: color-mix(in srgb, var(--wood) 13%, var(--card));
  box-shadow: 0 4px 0 var(--edge);
  margin-bottom: 4px;
}

.figure { display: grid; justify-items: center; text-align: center; }
.figure p { margin: 0; }
.figure b { font: 600 1.7rem/1.2 var(--font-heading); }
.verdict { display: flex; align-items: center; gap: 0.3rem; font-size: 0.85rem; font-weight: 500; }

figcaption { display: flex; flex-wrap: wrap; justify-content: center; gap: 0.25rem 1.25rem; margin-top: 0.5rem; }

.legend { font-size: 0.8rem; color: var(--muted-foreground); }
.legend::before {
  content: "";
  display: inline-block;
  width: 0.6rem;
  height: 0.6rem;
  margin-inline-end: 0.4rem;
  border-radius: 50%;
  background: var(--list-ink);
}

@media (prefers-reduced-motion: no-preference) {
  .substitute .token { animation: sit-down 0.25s ease-out; }
}

@keyframes sit-down {
  from { scale: 0.6; opacity: 0; }
}

@media (max-width: 40rem) {
  .room { --face-size: 2.4rem; }
  .side { padding: 0; column-gap: 0.1rem; }
  .chair { flex-basis: 3.7rem; }
  .plate { font-size: 0.72rem; }
  .plate small { font-size: 0.68rem; }
  .tabletop { gap: 0.5rem 1.25rem; padding: 1rem; border-radius: 2rem; }
  .figure b { font-size: 1.2rem; }
  .verdict { font-size: 0.75rem; }
}

/* The padding keeps a substitute's ring on the same sheet too. */
@media print {
  .chair { break-inside: avoid; padding-top: 5px; }
}

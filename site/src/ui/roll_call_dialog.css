:global(dialog:has(.roll-call)) { width: 46rem; scroll-padding-bottom: 22dvh; }

.roll-call { display: grid; gap: 0 1.5rem; align-items: start; }
ul, li { margin: 0; padding: 0; list-style: none; }

.attendee {
  display: grid;
  grid-template-columns: minmax(0, 1fr) 13rem;
  gap: 0.2rem 0.75rem;
  align-items: center;
  padding: 0.55rem 0;
  border-top: 1px solid var(--border);
}

.who, .missed { display: flex; flex-wrap: wrap; align-items: center; gap: 0.2rem 0.7rem; }
.who strong { font-weight: 550; }
.missed, .rival { grid-column: 1 / -1; font-size: 0.85rem; }
.missed label { gap: 0.3rem; font-size: inherit; font-weight: normal; }

/* The counts stay in view while a long roll is gone through. */
.tally {
  position: sticky;
  bottom: -1.5rem;
  max-height: 22dvh;
  padding: 0.6rem 0.8rem;
  overflow-y: auto;
  border-radius: var(--radius);
  background: var(--muted);
  font-size: 0.85rem;
}

.count { display: flex; justify-content: space-between; gap: 0.75rem; }

/* The longest answer would leave no room for a name beside it. */
@media (max-width: 26rem) {
  .attendee { grid-template-columns: minmax(0, 1fr); }
}

@media (min-width: 46rem) {
  .roll-call { grid-template-columns: minmax(0, 1fr) 16rem; }
  .tally { top: 0; bottom: auto; max-height: 70dvh; }
  .tally li + li { margin-top: 0.4rem; }
}

.seating { display: grid; grid-template-columns: minmax(0, 1fr); gap: 1.5rem; align-items: start; }

@media screen and (min-width: 60rem) {
  .seating { grid-template-columns: 20rem minmax(0, 1fr); }
}

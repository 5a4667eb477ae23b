.stints { margin: 0; padding: 0; list-style: none; }
.stints li { display: flex; flex-wrap: wrap; gap: 0 0.5rem; margin: 0; }
.stints a { min-width: 6rem; }

/* A name belongs beside its latest meeting, however many follow. */
:global(tr:has(.stints) > *) { padding-block: 0.6rem; vertical-align: top; }

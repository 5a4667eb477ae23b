@import "stet/look";

@palette { color: #17605b; gray: warm }

:root {
  --radius: 0.6rem;
  --font-heading: "Iowan Old Style", Charter, "Bitstream Charter", Georgia, serif;
}

h1 { font-size: 1.9rem; }
h2 { font-size: 1.2rem; }
h1, h2, h3, p, li { overflow-wrap: anywhere; }

.alert { max-width: none; }

.field { display: grid; gap: 0.35rem; }

/* Two fields that share a line in a form. */
.pair { display: grid; grid-template-columns: repeat(auto-fit, minmax(9rem, 1fr)); gap: 1rem; align-items: start; }

/* A list of things to choose from, beside the one that's chosen. */
.beside { display: grid; grid-template-columns: minmax(0, 1fr); gap: 1.5rem; align-items: start; }

@media screen and (min-width: 60rem) {
  .beside { grid-template-columns: 20rem minmax(0, 1fr); }
}

/* Each candidate list has one color, wherever its people appear. */
.list-1 { --list-ink: var(--ink-1); --list-tint: var(--tint-1); }
.list-2 { --list-ink: var(--ink-2); --list-tint: var(--tint-2); }
.list-3 { --list-ink: var(--ink-3); --list-tint: var(--tint-3); }
.list-4 { --list-ink: var(--ink-4); --list-tint: var(--tint-4); }
.list-5 { --list-ink: var(--ink-5); --list-tint: var(--tint-5); }
.list-6 { --list-ink: var(--ink-6); --list-tint: var(--tint-6); }

@media print {
  .screen-only { display: none !important; }
}

.heading h2, .heading p { margin: 0; }
.signature { display: block; min-width: 9rem; height: 1.4rem; border-bottom: 1px dotted var(--input); }
.totals { color: var(--muted-foreground); font-size: 0.85rem; }

.corrections { font-size: 0.85rem; }
.corrections h3 { break-after: avoid; }
.corrections li { break-inside: avoid; }
.corrections p { margin: 0; }

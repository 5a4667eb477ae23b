.recipients { display: grid; gap: 0.1rem; }

.recipient {
  display: flex;
  justify-content: space-between;
  align-items: center;
  gap: 0.5rem;
  padding: 0.45rem 0.7rem;
  border-radius: var(--radius);
  text-align: start;
  white-space: normal;
}

.recipient:hover { background: var(--secondary); }
.recipient[aria-pressed="true"] { background: var(--selected); }
.recipient strong { display: block; font-weight: 550; }

.letter { padding: clamp(1rem, 4vw, 2.5rem); }
.letter h2 { font-family: var(--font-heading); font-size: 1.35rem; }
.letter p { margin: 1.25rem 0 0; white-space: pre-wrap; }

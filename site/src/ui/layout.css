.example {
  display: flex;
  justify-content: space-between;
  align-items: center;
  gap: 1rem;
  padding: 0.35rem 0.35rem 0.35rem 0.9rem;
  border: 1px dashed var(--input);
  border-radius: var(--radius);
}

.example > :global(button) { flex: none; }

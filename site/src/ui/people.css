.face {
  width: var(--face-size, 2rem);
  height: var(--face-size, 2rem);
  font-size: calc(var(--face-size, 2rem) * 0.36);
  background: var(--face-fill, var(--list-tint));
  color: var(--face-ink, var(--list-ink));
}

.seat-button { display: grid; padding: 0; border-radius: 50%; cursor: pointer; }
.seat-button:hover { box-shadow: 0 0 0 3px var(--ring); }

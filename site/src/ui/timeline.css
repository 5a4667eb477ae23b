.chart {
  --names: 9.5rem;
  position: relative;
  padding: 1.9rem 0 0.3rem;
}

.days { position: absolute; inset: 0 0 0 var(--names); display: flex; }

.days span {
  flex: 1 1 0;
  min-width: 0;
  padding-top: 0.25rem;
  overflow: hidden;
  font-size: 0.7rem;
  text-align: center;
  color: var(--muted-foreground);
}

.days .weekend { background: var(--muted); }
.days .today { font-weight: 700; color: var(--primary-text); box-shadow: inset 2px 0 var(--primary-text); }
.days .meets { font-weight: 700; color: var(--foreground); }
.days .meets, .key::before { background: color-mix(in srgb, var(--warning-mark) 35%, var(--card)); border-radius: 4px; }
.key::before { content: ""; display: inline-block; width: 0.75rem; height: 0.75rem; margin-right: 0.4rem; vertical-align: -1px; }

.lane { position: relative; display: grid; grid-template-columns: var(--names) 1fr; align-items: center; height: 2rem; }
.track { position: relative; height: 1.45rem; }
.name, .bar { overflow: hidden; white-space: nowrap; text-overflow: ellipsis; }

.bar {
  position: absolute;
  display: block;
  height: 100%;
  min-height: 0;
  padding: 0 0.45rem;
  border: 1px solid color-mix(in srgb, var(--list-ink) 40%, transparent);
  border-radius: 0.4rem;
  background: var(--list-tint);
  color: var(--list-ink);
  font-size: 0.75rem;
  text-align: start;
}

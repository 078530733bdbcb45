.verdict {
  --tone: light-dark(#b3122f, #ff8c9f);
  display: flex;
  align-items: center;
  gap: 0.7rem;
  min-height: 4.9rem;
  padding: 0.5rem 0.8rem;
  border-radius: var(--radius);
  color: var(--tone);
  background: color-mix(in srgb, var(--tone) 9%, transparent);
}
.verdict.drivable { --tone: light-dark(#23643f, #84d6a4); }
.verdict > :global(svg) { flex: none; width: 1.5rem; height: 1.5rem; }
.verdict > div { flex: 1; }
.verdict h2 { margin: 0; font-size: 1.1rem; color: inherit; }
.verdict p { margin: 0; font-size: 0.8rem; line-height: 1.35; color: var(--foreground); }

.figures { display: grid; grid-template-columns: repeat(3, 1fr); gap: 0.6rem; margin: 0; }
.figures > div { display: block; }
dt, dd { margin: 0; font-size: 0.78rem; line-height: 1.3; color: var(--muted-foreground); }
.amount {
  font-size: 1.35rem;
  font-weight: 600;
  font-variant-numeric: tabular-nums;
  color: var(--foreground);
}

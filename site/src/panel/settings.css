.fields { display: grid; grid-template-columns: 1fr 1fr; gap: 0.6rem; align-items: end; }
p { margin-top: 0.8rem; }
label, p { font-size: 0.8rem; }
input, select { width: 100%; min-width: 0; }
input:invalid { border-color: var(--trouble); }

@media (width >= 32rem) {
  .machine { grid-template-columns: 5fr 8fr 5fr 11fr; }
}

.refusals {
  position: fixed;
  inset: auto 1rem 1rem;
  z-index: 10;
  width: fit-content;
  margin-inline: auto;
}
.refusal {
  display: flex;
  align-items: center;
  gap: 0.75rem;
  padding: 0.5rem 0.5rem 0.5rem 1rem;
  border: 1px solid var(--trouble);
  border-radius: var(--radius);
  background: Canvas;
  box-shadow: 0 2px 12px #0004;
}
.refusal span { flex: 1; }

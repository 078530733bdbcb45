.fields { display: grid; grid-template-columns: 1fr 1fr; gap: 0.6rem; align-items: end; }
p { margin-top: 0.8rem; }
label, p { font-size: 0.8rem; }
input, select { width: 100%; min-width: 0; }
input:invalid { border-color: var(--trouble); }

@media (width >= 32rem) {
  .machine { grid-template-columns: 5fr 8fr 5fr 11fr; }
}

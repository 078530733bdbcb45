.comparison { display: grid; grid-template-columns: minmax(0, 1fr); gap: 0.6rem; }
.stale :global(tbody) { opacity: 0.4; }
.advice { margin: 0; font-size: 0.8rem; }

.name { display: grid; justify-items: start; align-content: center; min-height: 2.4rem; }
.name button { font-size: 0.85rem; text-align: start; white-space: normal; }
.name button[aria-current="true"] { font-weight: 600; color: var(--foreground); text-decoration: none; }

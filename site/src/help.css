p { margin-block: 0.6rem; color: var(--foreground); }

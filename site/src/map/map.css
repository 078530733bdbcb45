.map { position: relative; flex: 1; min-height: 0; background: var(--surrounds); overflow: hidden; }

#map { position: absolute; inset: 0; width: 100%; height: 100%; touch-action: none; user-select: none; }

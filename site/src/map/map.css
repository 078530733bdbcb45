.map { position: relative; flex: 1; min-height: 0; background: var(--surrounds); overflow: hidden; }

#map {
  position: absolute;
  inset: 0;
  width: 100%;
  height: 100%;
  outline: none;
  touch-action: none;
  user-select: none;
}
#map:focus-visible { outline: 2px solid var(--guide); outline-offset: -2px; }
#map.aiming { cursor: crosshair; }

.toolbar {
  position: absolute;
  z-index: 1;
  inset: 0.75rem 0.75rem auto;
  display: flex;
  flex-wrap: wrap;
  align-items: center;
  gap: 0.4rem 0.5rem;
  pointer-events: none;
}
.toolbar :global(button) { pointer-events: auto; }
.toolbar > :global(button:not(.primary)) { background-color: var(--card); }
.segmented { background: var(--muted); box-shadow: 0 1px 3px #0003; }

.hint, .legend ul {
  margin: 0;
  padding: 0.25rem 0.55rem;
  border-radius: var(--radius);
  font-size: 0.8rem;
  background: color-mix(in srgb, var(--background) 80%, transparent);
}
.hint.objection { background: var(--trouble); color: white; }

.legend { position: absolute; inset: auto 8rem 0.6rem 0.75rem; pointer-events: none; }
.legend ul { display: inline-flex; flex-wrap: wrap; gap: 0 0.8rem; list-style: none; }
.legend li { display: flex; align-items: center; gap: 0.3rem; margin: 0; }
.legend li::before { content: ""; box-sizing: border-box; width: 0.7rem; height: 0.7rem; }
.key-strip::before { background: var(--strip); border: 1px solid #a99c78; }
.key-doubled::before { background: var(--doubled); }
.key-missed::before { background: var(--missed); border: 1px solid #a99c78; }
.key-tight::before { background: var(--trouble); border-radius: 50%; }
.key-blocked::before { border: 2px dotted var(--trouble); border-radius: 50%; }

.scale {
  margin-bottom: 0.4rem;
  border-bottom: 2px solid var(--fence);
  font-size: 0.75rem;
  white-space: nowrap;
  color: var(--fence);
}

[inert] { opacity: 0.4; }

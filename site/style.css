@import "stet/look";

@palette { color: #2f6b4a; gray: warm }

/* The crop looks the same by night. Only the land round it goes dark. */
:root {
  --font-size: 14px;
  --font-heading: Georgia, "Times New Roman", serif;
  --surrounds: light-dark(#cfd8bd, #232b22);
  --fence: light-dark(#3d3524, #b7ab8c);
  --sown: #f0d488;
  --strip: #f7eed2;
  --doubled: #2f7fd6;
  --missed: #4d2f18;
  --turn: #5f5a4e;
  --trouble: #d9183c;
  --guide: #5b21b6;
}

.app { display: flex; flex-direction: column; height: 100dvh; }

.top {
  display: flex;
  align-items: center;
  gap: 0.75rem;
  padding: 0.5rem 1rem;
  border-bottom: 1px solid var(--border);
}
.top h1 { margin: 0; font-size: 1.35rem; white-space: nowrap; }
.top > p { margin: 0; }
.top .actions { display: flex; gap: 0.15rem; margin-inline-start: auto; }

main { flex: 1; min-height: 0; display: grid; grid-template-columns: minmax(0, 1fr) 32rem; }
.field { display: flex; flex-direction: column; min-height: 0; }

.panel {
  display: flex;
  flex-direction: column;
  gap: 0.85rem;
  padding: 0.85rem 1rem;
  overflow-y: auto;
  border-inline-start: 1px solid var(--border);
}
.panel > * { flex: none; }
.panel [role="tabpanel"] { margin: 0; padding: 0; }

dialog.four-choices { width: min(31rem, 100% - 2rem); }

/* The tables are narrow, and mark the row that the map is showing. */
.compact :is(th, td) { padding: 0.2rem 0.35rem; font-size: 0.82rem; }
.compact .link { font-size: inherit; }
.compact .badge { font-size: 0.68rem; padding-block: 0; }
.compact td { white-space: normal; }
.compact tr:has([aria-current="true"]) { --row-background: light-dark(#efe9fb, #2f2645); }

@media (width < 60rem) {
  .app { height: auto; }
  main { display: block; }
  .panel { border: none; }
  .field { height: min(78dvh, 135vw); }
}

@media (width < 32rem) {
  .top { gap: 0; padding-inline: 0.75rem 0.25rem; }
  .top h1 { font-size: 1.1rem; }
  .top .actions { gap: 0; }
  .panel { padding-inline: 0.6rem; }
  .compact :is(th, td) { padding-inline: 0.15rem; font-size: 0.78rem; }
  .compact th, .compact th * { white-space: normal; }
  .compact th svg { display: none; }
}

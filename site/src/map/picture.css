path { fill: none; stroke-linejoin: round; }

.passes, .turns, .arrows, .fence, .fence-posts, .blocked, .tight, .tight-halo {
  vector-effect: non-scaling-stroke;
  stroke-linecap: round;
}

.ground { fill: var(--sown); }
.shade-0 { stroke: var(--sown); }
.shade-1 { stroke: #e8c670; }
.shade-2 { stroke: var(--strip); }
.shade-3 { stroke: #efe3bd; }

.doubled { fill: var(--doubled); }
.missed { fill: var(--missed); }

.passes { stroke: #8a6a1f; stroke-width: 0.6; opacity: 0.55; }
.arrows { stroke: #7a5a14; stroke-width: 1.1; }
.turns { stroke: var(--turn); stroke-width: 0.9; opacity: 0.75; }

.fence { stroke: var(--fence); stroke-width: 1.5; }
.fence-posts { stroke: var(--fence); stroke-width: 4.5; stroke-dasharray: 0 16; }

.shadow { fill: #0003; }
.crown { fill: #2f5d3a; }
.tuft { fill: #5b9153; opacity: 0.75; }

.blocked { stroke: var(--trouble); stroke-width: 2; stroke-dasharray: 3 4; }
.tight-halo { stroke: white; stroke-width: 9; }
.tight { stroke: var(--trouble); stroke-width: 6; }

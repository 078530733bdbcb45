.drive-bar {
  display: flex;
  align-items: center;
  gap: 0.6rem;
  padding: 0.45rem 0.75rem;
  border-top: 1px solid var(--border);
}
.drive-bar button { flex: none; }
.drive-bar button:first-child { min-width: 6rem; }
.drive-bar input { flex: 1; min-width: 0; }
.drive-bar span { min-width: 6rem; font-size: 0.8rem; white-space: nowrap; }

path { fill: none; stroke-linejoin: round; }
.wheelings, .ahead, .bar { vector-effect: non-scaling-stroke; }

.soil { fill: #6b4a30; }
.sown { stroke: #e8c670; }
.sowing { stroke: #fbeab4; }
.wheelings { stroke: #8a6a1f; stroke-width: 0.6; opacity: 0.55; }
.ahead { stroke: white; stroke-width: 1.2; stroke-dasharray: 4 4; }

.bar { stroke: #cfd4d8; stroke-width: 4; }
.bar.down { stroke: #e2581f; }
.tires { stroke: #1b1b1b; stroke-width: 1; }
.body { fill: #3fae4e; stroke: #12351a; stroke-width: 0.2; }
.cab { fill: white; }

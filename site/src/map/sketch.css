.sketch {
  fill: color-mix(in srgb, var(--sown) 45%, transparent);
  stroke: var(--fence);
  stroke-width: 2;
  vector-effect: non-scaling-stroke;
}

circle { fill: var(--fence); }

text {
  font-size: 13px;
  text-anchor: middle;
  dominant-baseline: middle;
  fill: var(--foreground);
  stroke: var(--surrounds);
  stroke-width: 6;
  stroke-linejoin: round;
  paint-order: stroke;
}

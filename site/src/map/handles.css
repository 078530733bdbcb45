g { outline: none; }
path { fill: none; }
.guide, .guide-halo, .reach, .ring { vector-effect: non-scaling-stroke; }

.guide { stroke: var(--guide); stroke-width: 2.5; }
.guide-halo { stroke: white; stroke-width: 5.5; opacity: 0.7; }
.reach { stroke: var(--guide); stroke-width: 16; stroke-opacity: 0; }
.reach:hover, .selected .reach { stroke-opacity: 0.15; }

.grippable { cursor: grab; }
.pad { fill: transparent; }
.knob { fill: var(--guide); stroke: white; stroke-width: 2.5; }
.grippable:hover .pad, .selected .pad, :focus-visible .pad { fill: #8b5cf666; }

.ring { fill: transparent; stroke: var(--guide); stroke-width: 1.2; stroke-dasharray: 3 3; }
.selected .ring { stroke-width: 2; stroke-dasharray: none; }

.adder { cursor: copy; }
.adder .disc { fill: white; stroke: var(--guide); }
.adder path { stroke: var(--guide); stroke-width: 1.4; }

.plot { position: relative }
.total { height: 10.5rem }
.axes { height: 7.5rem; border-top: 1px solid var(--border) }

svg { position: absolute; inset: 0; width: 100%; height: 100% }
path { fill: none; stroke: var(--channel); stroke-linejoin: round; stroke-linecap: round; vector-effect: non-scaling-stroke }
.line { stroke-width: 1.3 }
.dots { stroke-width: 4 }

.level, .limit { position: absolute; inset-inline: 0; border-top: 1px solid var(--grid) }
.level span { position: absolute; right: 100%; translate: -.5rem -50%; white-space: nowrap }
.limit { border-top: 1px dashed var(--drop) }
.tick { position: absolute; inset-block: 0; border-left: 1px solid var(--grid) }

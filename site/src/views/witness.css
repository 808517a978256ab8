.witness { display: grid; grid-template-rows: auto minmax(0, 1fr) auto; gap: .4rem }
hgroup p { margin: 0; color: var(--muted-foreground); font-size: .85rem }

/* Two lines are kept for the caption, so that the crate doesn't jump when it wraps. */
h2 { height: 2.5em; margin: 0; font-size: 1.05rem; line-height: 1.25 }
.alarm { color: var(--drop) }

svg { width: 100%; height: 100%; max-height: 22rem; align-self: center }
.unknown { opacity: .2 }
.floor { fill: var(--rest) }
.shadow { fill: black; filter: blur(3px) }

dl { display: grid; gap: .1rem; margin: 0; font-size: .82rem }
dl div { display: flex; gap: .5rem; justify-content: space-between; white-space: nowrap }
dt { color: var(--muted-foreground) }
dt::before { content: ""; display: inline-block; width: .8rem; height: 3px; margin-right: .4rem; vertical-align: middle; background: var(--channel) }
dd { margin: 0; font-weight: 600 }

@media (width < 56rem) {
  .witness { grid-template: auto auto / 9rem minmax(0, 1fr); column-gap: .75rem; align-items: center }
  svg { grid-area: 1 / 1 / 3 / 2; height: auto }
  h2 { font-size: .95rem }
}

@media (width < 30rem) {
  svg { grid-row: 1 }
  dl { grid-column: 1 / -1 }
}

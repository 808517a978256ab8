.pins { position: relative; height: 1.6rem; margin: .6rem 0 0 var(--gutter) }
.pin { position: absolute; display: flex; gap: .45rem; align-items: center; margin-left: -.7rem; font-size: .75rem; font-weight: 600; white-space: nowrap }
.pin button { cursor: pointer }
.pin [aria-current="true"] { outline: 2px solid var(--kind); outline-offset: 2px }
@media (width < 70rem) { .pin span { display: none } }

.flight { position: absolute; inset-block: 0; container-type: inline-size; background: color-mix(in srgb, var(--falling) 13%, transparent); color: var(--falling) }
.flight p { position: absolute; inset: auto 0 27%; margin: 0; font-size: .8rem; line-height: 1.25; text-align: center }
.flight b { display: block }
@container (width < 3.4rem) { .flight p { visibility: hidden } }

.peak { position: absolute; z-index: 3; translate: -50% -115%; padding: 0 .25rem; border-radius: 4px; background: var(--panel); color: var(--foreground); font-size: .78rem; font-weight: 700; line-height: 1.2; white-space: nowrap }
.clipped { color: var(--drop) }
@media (width < 70rem) { .crowded { display: none } }

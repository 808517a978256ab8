.verdict { display: grid; grid-template-columns: minmax(0, 1fr) auto; gap: 1rem 3rem; align-items: center }
.shipment { margin: 0; color: var(--muted-foreground); font-size: .85rem; overflow-wrap: anywhere }
h1 { margin: .15rem 0 .3rem; font-size: clamp(1.55rem, 2.6vw, 2.3rem); font-weight: 800; line-height: 1.1; letter-spacing: -.02em }
.finding { margin: 0; overflow-wrap: anywhere }
.rated { font-weight: 700 }

.totals { display: grid; grid-template-columns: repeat(3, auto); gap: .4rem 1.75rem; margin: 0 }
dt { color: var(--muted-foreground); font-size: .75rem }
dd { margin: 0; font-size: 1.1rem; font-weight: 700; line-height: 1.2; white-space: nowrap }

@media (width < 56rem) {
  .verdict { grid-template-columns: minmax(0, 1fr) }
  .totals { column-gap: 1rem }
}

.story { grid-column: 1 / -1; display: grid; grid-template-columns: auto minmax(0, 1fr) auto; gap: .5rem .75rem; align-items: start }
h2 { margin: 0; font-size: 1.05rem; line-height: 1.4rem }
small { margin-left: .4rem; color: var(--muted-foreground); font-size: .85rem; font-weight: 400; white-space: nowrap }
p { margin: .2rem 0 0; font-size: .92rem; overflow-wrap: anywhere }

.buttons { display: flex; gap: .4rem; width: 18.5rem; margin-left: 1rem }
.primary { flex: 1 }

@media (width < 56rem) {
  .story { grid-template-columns: auto minmax(0, 1fr) }
  .buttons { grid-area: 1 / 1 / 2 / -1; width: auto; margin: 0 }
  small { display: block; margin: 0 }
}

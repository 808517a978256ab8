.assumptions { margin: -.4rem 0 0; color: var(--muted-foreground); font-size: .85rem }

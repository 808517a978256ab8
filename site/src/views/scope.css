.tracks { position: relative; margin-left: 3rem; color: var(--muted-foreground); font-size: .72rem }

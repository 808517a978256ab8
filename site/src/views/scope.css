.scope { --gutter: 3rem }

header { display: flex; flex-wrap: wrap; gap: .4rem 1rem; align-items: center; justify-content: space-between }
header p { flex: 1 1 18rem; margin: 0; color: var(--muted-foreground); font-size: .9rem }
header strong { color: var(--foreground) }

.tracks {
  position: relative;
  margin-left: var(--gutter);
  color: var(--muted-foreground);
  font-size: .72rem;
  cursor: crosshair;
  touch-action: pan-y;
  user-select: none;
}
.cursor { position: absolute; z-index: 2; inset-block: 0 1.5rem; border-left: 1px solid var(--primary-text); pointer-events: none }

/* The thumb's middle lines up with the cursor. */
input { display: block; width: calc(100% - var(--gutter) + 16px); max-width: none; min-height: 0; height: 1.25rem; margin: 0 -8px 0 calc(var(--gutter) - 8px) }

footer { display: flex; flex-wrap: wrap; gap: 0 1rem; margin-left: var(--gutter); color: var(--muted-foreground); font-size: .72rem }
.limit::before { width: 1rem; height: 0; border-top: 1px dashed var(--drop); border-radius: 0; vertical-align: middle }
.hint { margin-left: auto }

@media (width < 44rem) {
  .hint { margin-left: 0 }
  .segmented { display: flex; width: 100% }
  .segmented button { flex: 1; padding-inline: 0; font-size: .8rem }
}

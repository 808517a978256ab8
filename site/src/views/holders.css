.custody { --background: var(--panel) }
h2 { margin: .25rem 0 .75rem; font-size: 1.15rem }
h3 { margin: 1rem 0 .25rem; font-size: .92rem }
b, li { overflow-wrap: anywhere }

ol { columns: 19rem; margin: 0; padding: 0; list-style: none; font-size: .92rem }
li { break-inside: avoid }
p { margin: .5rem 0 0; font-size: .85rem }

@media screen and (40rem <= width < 70rem) {
  .custody { zoom: .88 }
  .custody :global(:is(th, td)) { padding-inline: .35rem }
  .custody :global(thead th) { white-space: normal }
}

@media print { .custody { zoom: .76 } }

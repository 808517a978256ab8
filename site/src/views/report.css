header { display: flex; flex-wrap: wrap; gap: .25rem; align-items: center; margin-bottom: .5rem }
.report { --background: var(--panel) }
h2 { margin: 0 auto 0 0; font-size: 1.15rem }

.row-link { font-weight: 700 }
.figure { font-weight: 700 }
.holders { overflow-wrap: anywhere }
.minimum, .over { color: var(--drop) }
.struck-part { display: inline-flex; gap: .5rem; align-items: center; vertical-align: middle }
.struck-part svg { flex: none; width: 2.4rem; height: 2.4rem; margin-block: -.35rem }

@media screen and (40rem <= width < 70rem) { .report { zoom: .88 } }

/* A ninth or tenth column needs the others to close up, or the table scrolls sideways. */
@media screen and (80rem <= width) {
  :is(.with-holders, .with-rating) :global(:is(th, td)) { padding-inline: .5rem }
  :is(.with-holders, .with-rating) .struck-part { white-space: normal }
}

@media screen and (40rem <= width < 80rem) {
  :is(.with-holders, .with-rating) :global(:is(th, td)) { padding-inline: .35rem; white-space: normal }
}

@media screen and (48rem <= width < 52rem) { .with-holders.with-rating { zoom: .8 } }

/* A figure that has to wrap does so evenly, which keeps its unit with its number. */
.report :global(td):has(.figure) { text-wrap-style: balance }

/* All the columns have to fit across a sheet of paper. */
@media print {
  .report { zoom: .76 }
  .report.with-holders { zoom: .66 }
  .with-rating :global(:is(th, td)) { padding-inline: .35rem }
  .with-rating :global(td) { white-space: normal }
}

header { display: flex; flex-wrap: wrap; gap: .25rem; align-items: center; margin-bottom: .5rem }
.report { --background: var(--panel) }
h2 { margin: 0 auto 0 0; font-size: 1.15rem }

.row-link { font-weight: 700 }
.figure { font-weight: 700 }
.holders { overflow-wrap: anywhere }
.minimum, .over { color: var(--drop) }
.struck-part { display: inline-flex; gap: .5rem; align-items: center; vertical-align: middle }
.struck-part svg { flex: none; width: 2.4rem; height: 2.4rem; margin-block: -.35rem }

@media screen and (40rem <= width < 70rem) { .report { zoom: .88 } }

/* A ninth column needs the others to close up, or it's out of sight on a phone that's on its side. */
@media screen and (40rem <= width < 80rem) {
  .with-holders :global(:is(th, td)) { padding-inline: .35rem; white-space: normal }
}

/* All the columns have to fit across a sheet of paper. */
@media print {
  .report { zoom: .76 }
  .report.with-holders { zoom: .66 }
}

const shown = Span { start: 100_000, length: 100_000 }

test "bands are cut to the view" {
  bands = [(0, 100), (100, 125), (125, 900)].map(((start, end)) => {
    Band { what: start, start: start * 1000, end: end * 1000 }
  })

  expect bands_in(bands, shown)
    == [Piece { what: 100, left: 0.0, width: 25.0 }, Piece { what: 125, left: 25.0, width: 75.0 }]
}

test "a crowd of slivers is thinned out" {
  slivers = List.filled_by(100_000, i => Band { what: i, start: 100_000 + i, end: 100_001 + i })
  expect 900 <= bands_in(slivers, shown).size <= 1001
}

fn readings(x: Int, y: Int, z: Int) -> List<Text> {
  Channel.all.map(channel => reading_text(Sample { time: 0, x, y, z }, channel, 16_000))
}

test "each reading has its own size and sign, and one that rounds to nothing has no sign" {
  expect readings(2000, -3000, 6000) == ["7.00 g", "2.00 g", "−3.00 g", "6.00 g"]
  expect readings(-4, -5, 1000) == ["1.00 g", "0.00 g", "−0.01 g", "1.00 g"]
}

test "one direction at the limit makes it and the total minimums, and leaves the others exact" {
  expect readings(0, -15_680, 1000)
    == ["at least 15.71 g", "0.00 g", "at least 15.68 g, negative", "1.00 g"]
  expect readings(0, -15_679, 1000) == ["15.71 g", "0.00 g", "−15.68 g", "1.00 g"]
}

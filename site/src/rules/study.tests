import ../examples/recorder { Recorder }
import ../examples/shipments { Shipment }
import ./log { Sample, day, minute }

fn line(event: Event) -> Text {
  height = event.height()?.text(:centimeters) else "-"
  "{event.kind.name}, {height}, {event.impact?.contact.text() else "-"}"
}

test "the cabinet's events are the ones that its script acts out" {
  study = Study(Shipment.cabinet.log())
  expect study.log.end() == 14 * day
  expect study.events.map(line) == [
    "drop, 15 cm, bottom face",
    "bump, -, bottom face",
    "knock, -, back face",
    "tip, -, left face",
    "turn, -, -",
    "bump, -, bottom face",
    "drop, 92 cm, bottom front left corner",
    "drop, 30 cm, bottom back edge",
  ]

  // The tip peaks at 32 g, which is harder than the 26 g of the last drop.
  expect study.ranking == [6, 3, 7, 0, 2, 1, 5, 4]

  // It lay on its side from 16:49 on the fifth day until 7:05 on the eighth.
  expect study.time_not_upright() / minute == 62 * 60 + 16
}

test "the dented crate's hardest blow has no height" {
  study = Study(Shipment.forklift.log())
  expect study.ranking.map(i => line(study.events[i]))
    == ["knock, -, front right edge", "knock, -, right face", "bump, -, bottom face"]
}

test "of blows that all reached the limit, the highest fall is worst" {
  study = Study(Shipment.parcel.log())
  expect study.ranking[..4].map(i => line(study.events[i])) == [
    "drop, 125 cm, top back right corner",
    "drop, 60 cm, top left edge",
    "drop, 40 cm, bottom face",
    "knock, -, left face",
  ]
}

test "a knock some seconds before a gentle turn isn't a tip" {
  var crate = Recorder(40_000, 1)
  crate.knock(Face.left.outward(), 1.0, 12)
  crate.turn(Face.left.outward())
  expect Study(crate.finish()).events.map(event => event.kind) == [Kind.knock, Kind.turn]
}

test "time on its side leaves out what wasn't recorded" {
  samples = [0, 10, 130, 135].map(at => Sample { time: at * minute, x: 1000, y: 0, z: 0 })
  study = Study(Log(samples, 16_000))
  expect study.time_not_upright() == 15 * minute and study.worst() is none
}

// What the page says of a fall that's broken just before it lands.
import test_tabs { css }
import ./testing/logs { Stretch, air, feeling, no_samples, standing, study_of, usual_file }
import ./testing/page { account_text, downloaded, hand_over, opened, warnings }
import ./words/report { lines_of }

with test_tabs

const rattle = feeling(1, z: 0.5)

fn landing_after(stretches: [Stretch]) -> Text { usual_file(stretches + [feeling(20, z: 25)]) }

fn rows(text: Str) -> List<Text> {
  lines_of(study_of(text)).map(line => "{line.kind}, {line.height_text}, {line.peak_text}")
}

test "a knock that came just after weightlessness may have ended a fall, and says why" {
  tab = opened(landing_after([air(455), rattle, air(44)]))
  hand_over(tab, "2026-12-03 09:00, A")
  expect tab.texts(css(".report tbody tr > *"))[4..6] == ["can't tell", "25.0 g"]
  expect downloaded(tab).lines()[1..]
    == ["1,Knock,2026-12-03 10:00:02.510 UTC,can't tell,25.0 g,bottom face,,upright,A"]
  expect tab.texts(css("h1")) == ["Struck on its bottom face"]
  expect warnings(tab) == ["For 1 event, the log can't tell whether the crate fell."]
  expect account_text(tab).starts_with(
    "The log shows 454 ms of weightlessness that ended 46 ms before the blow, so a fall can't be ruled out,"
  )
  expect tab.texts(css(".custody tbody tr > *"))[8..] == ["can't tell", "25.0 g"]
}

test "a knock may have ended a fall after a scrape or a slow landing, but not after standing" {
  scraped: List<Stretch> = [air(440), feeling(30, x: 0.6), air(30)]
  expect rows(landing_after(scraped)) == ["Knock, can't tell, 25.0 g"]
  expect rows(landing_after([air(500), feeling(45, z: 2)])) == ["Knock, can't tell, 25.0 g"]
  expect rows(landing_after([air(500), standing(300)])) == ["Knock, no free fall, 25.0 g"]
}

test "a height is a minimum if the crate was weightless again before the blow" {
  tab = opened(landing_after([air(464), rattle, air(35)]))
  expect tab.texts(css("h1")) == ["Dropped at least 105 cm onto its bottom face"]
  expect tab.texts(css(".report tbody tr > *"))[4] == "at least 105 cm"
  expect account_text(tab)
    == "It was weightless for 464 ms, which is a fall of at least 105 cm. The peak was 25.0 g. It was weightless again just before the blow, so it may have fallen further."
  expect rows(landing_after([air(500)])) == ["Drop, 123 cm, 25.0 g"]
}

test "an account gives both reasons if a fall's start was missed and its end was broken" {
  tab = opened(landing_after([no_samples(1000), air(401), rattle, air(20)]))
  expect account_text(tab)
    == "The log misses the start of the fall, but shows 400 ms of it, so it fell at least 78 cm. The peak was 25.0 g. It was weightless again just before the blow, so it may have fallen further."
}

fn height_after(stretches: [Stretch]) -> Text {
  lines_of(study_of(landing_after(stretches)))[0].height_text
}

// A run is timed from its first sample to its last.
test "a knock is in doubt if 50 ms of weightlessness ended no more than 250 ms before it" {
  expect [(51, 249), (51, 250), (50, 100), (4000, 0)].map(((flight, held)) => height_after([
    air(flight),
    standing(held),
  ])) == ["can't tell", "no free fall", "no free fall", "can't tell"]
}

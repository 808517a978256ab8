import test_tabs { css, open_tab }
import ./testing/page { account_text, opened }

with test_tabs

test "the first screen says what happened to the cabinet" {
  tab = open_tab("/")
  expect tab.texts(css("h1")) == ["Dropped 92 cm onto its bottom front left corner"]
  expect tab.texts(css(".totals dt"))
    == ["Drops", "Tips", "Other blows", "Riding", "Handled", "Not upright"]

  // The script drives for 52 hours and 50 minutes, and lays the crate down for 62 hours.
  totals = tab.texts(css(".totals dd"))
  expect totals[..4] == ["3", "1", "3", "2 d 4 h"] and totals[5] == "2 d 14 h"
  expect tab.texts(css("#sides .band")) == ["Top", "Right", "Top"]
  expect tab.texts(css("#sides .wrong")) == ["Right"]
}

test "a crate that was hit but never fell is given no height" {
  tab = open_tab("/")
  tab.type("Example", "Dented, but never dropped")
  expect tab.texts(css("h1")) == ["Struck on its front right edge"]
  totals = tab.texts(css(".totals dd"))
  expect totals[..3] == ["0", "0", "3"] and totals[5] == "Never"
}

test "nothing that's pressed or typed at random breaks the page" {
  set_time_limit(120s)
  tab = open_tab("/")
  tab.set_frame_rate(5)
  tab.run_random_steps(60)
}

const readme: [u8] = embed "../../README.md"

test "README.md's example file gives the answer that it shows" {
  text = readme.utf8_lossy()
  example = text.cut_text("```csv\n").1?.cut_text("```").0 else panic("there's an example")
  tab = opened(example)
  expect tab.texts(css("h1")) == ["Dropped 20 cm onto its bottom face"]
  expect text.contains("> **{tab.texts(css("h1"))[0]}**\n>\n> {account_text(tab)}\n")
}

// test/ruined_nest.sh runs this, on a copy of the page whose foam falls apart on the first word.
import test_tabs { css, wait }
import ./hands { open_first_nest, play_word }

with test_tabs

test "when the foam falls apart early, the card says so and counts the tadpoles, with no verdict" {
  set_time_limit(120s)
  tab = open_first_nest()
  play_word(tab, "ace")
  wait(6s)
  expect tab.texts(css(".ending h2")) == ["6 tadpoles!"]
  expect tab.texts(css(".ending dd")) == ["6", "600", "606", "6 of 6", "3", "ACE"]
  expect tab.texts(css(".ending p")) == ["The foam fell apart, and left no room for a word.", "New record!"]
}

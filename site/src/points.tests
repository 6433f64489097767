// The points that the page promises and gives.
import json
import test_tabs { css }
import ./hands { open_first_nest, open_with_save, play_word, status_shown, type_letters }
import ./players { about_to_repeat }

with test_tabs

test "the forecast gives a word's points, and the report gives the same" {
  set_time_limit(120s)
  tab = open_first_nest()
  for (word, promised, reported) in [
    ("torch", "24 points (4 × 6 eggs). No egg would lose water.", "for 24 points,"),
    ("par", "5 points (1 × 5 eggs). Iris would lose water.", "for 5 points,"),
    ("bolero", "36 points (6 × 6 eggs). No egg would lose water.", "for 36 points,"),
  ] {
    type_letters(tab, word)
    expect status_shown(tab) == promised
    play_word(tab, "")
    expect status_shown(tab).contains(reported)
  }
}

test "a hint halves any word on its turn, even after a reload, and no word on the next" {
  set_time_limit(120s)
  tab = open_first_nest()
  play_word(tab, "torch")
  for label in ["Hint, 3 left", "Clear"] { tab.click(label) }
  if each(false, true) { tab.reload() }
  type_letters(tab, "par")
  expect status_shown(tab) == "2 points (1 × 5 eggs, halved for the hint). Iris would lose water."
  play_word(tab, "")
  expect status_shown(tab).starts_with("PAR split 3 bubbles for 2 points,")
  play_word(tab, "bolero")
  expect status_shown(tab).starts_with("BOLERO split 6 bubbles for 36 points,")
}

test "a repeat is forecast as one, and still plays" {
  set_time_limit(120s)
  tab = open_with_save(json.encode(about_to_repeat))
  type_letters(tab, "ate")
  expect status_shown(tab).starts_with("0 points, since it's a repeat.")
  play_word(tab, "")
  expect status_shown(tab).starts_with("ATE split 3 bubbles for 0 points,")
  expect tab.texts(css(".turn h2")) == ["Turn 5 of 20"]
}

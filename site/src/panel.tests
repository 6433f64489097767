import test_tabs { css, wait }
import ./hands { open_first_nest, open_nest, play_chosen_word, play_word, play_words, type_letters }
import ./readings { status_shown }

with test_tabs

// The safeties here were counted by eye, from pictures of the first nest.
test "the panel follows the turn, the weather, the eggs and the words" {
  set_time_limit(120s)
  tab = open_first_nest()
  expect tab.texts(css(".turn")) == ["Turn 1 of 20 Score 0 Dawn: eggs need safety 1"]
  expect tab.is_visible("None yet. Long ones make the most foam.")
  play_word(tab, "torch")
  expect tab.texts(css(".turn")) == ["Turn 2 of 20 Score 24 Noon: eggs need safety 2"]
  expect tab.texts(css(".eggs b")) == ["2", "2", "2", "1", "1", "2"]
  expect tab.texts(css(".day li")).join("") == "12111221122112211321"
  expect tab.texts(css(".day .past")) == ["1"] and tab.texts(css("[aria-current=true]")) == ["2"]
  expect tab.is_visible("The 3 oldest bubbles go after this turn.")
  expect tab.texts(css(".words li")) == ["TORCH 24 points"]
  tab.hover(css(".needs-3"))
  wait(1s)
  expect tab.is_visible("Noon, turn 18")
}

test "a word's forecast is what then happens" {
  set_time_limit(120s)
  tab = open_first_nest()
  play_word(tab, "torch")
  type_letters(tab, "par")
  expect status_shown(tab) == "5 points (1 × 5 eggs). Iris would lose water."
  expect tab.texts(css(".eggs b")) == ["2", "2", "2", "1 → 2", "1", "2"]
  expect tab.count(css(".losing")) == 1 and tab.count(css("li:nth-child(5) .losing")) == 1
  play_chosen_word(tab)
  expect status_shown(tab)
    == "PAR split 3 bubbles for 5 points, then 2 merged and 1 burst. Iris lost water."
  expect tab.texts(css(".eggs b")) == ["2", "2", "2", "2", "1", "2"]
  expect tab.name_of(css("li:nth-child(5) .drops")) == "4 of 5 drops"
  expect tab.count(css(".drops .full")) == 29
}

test "an egg beside a closed hole isn't forecast to lose water, and loses none" {
  set_time_limit(120s)
  tab = open_nest(46)
  play_words(tab, ["rifle", "wager"])
  type_letters(tab, "crops")
  expect status_shown(tab) == "20 points (4 × 5 eggs). Rose would lose water."
  play_chosen_word(tab)
  expect status_shown(tab)
    == "CROPS split 5 bubbles for 20 points, then 1 merged and 2 burst. Rose lost water."
  expect tab.texts(css(".eggs b")) == ["2", "2", "1", "2", "1", "0"]
}

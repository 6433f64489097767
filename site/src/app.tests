import test_tabs { css }
import ./hands { canvas, open_first_nest, play_chosen_word, play_word, still, type_letters }
import ./readings { standing, status_shown, word_shown }

with test_tabs

test "the page opens on a nest, and names a word that is in it" {
  set_time_limit(120s)
  tab = open_first_nest()
  expect tab.name_of(canvas) == "A foam nest of 46 bubbles"
  expect tab.has_text(css(".tray"), "Can you find TOADS?")
  type_letters(tab, "toads")
  expect tab.is_enabled("Whip")
}

test "the first turn goes as README.md shows" {
  set_time_limit(120s)
  tab = open_first_nest()
  type_letters(tab, "torch")
  expect status_shown(tab) == "24 points (4 × 6 eggs). No egg would lose water."
  play_chosen_word(tab)
  expect standing(tab) == "Turn 2 of 20, Score 24, TORCH"
  expect status_shown(tab) == "TORCH split 5 bubbles for 24 points, then 0 merged and 3 burst."
}

test "sound stays off once it's turned off" {
  set_time_limit(120s)
  tab = open_first_nest()
  tab.click("Turn sound off")
  tab.reload()
  expect tab.is_visible("Turn sound on")
}

test "the help opens and closes, and keys that are pressed in it don't reach the nest" {
  set_time_limit(120s)
  tab = open_first_nest()
  tab.click("How to play")
  type_letters(tab, "tor")
  tab.click("Got it")
  expect tab.count(css("dialog")) == 0 and word_shown(tab) == ""
  play_word(tab, "torch")
  expect tab.count(css("dialog")) == 0 and tab.texts(css(".words .spelling")) == ["TORCH"]
}

test "a screen reader is told each bubble's neighbors" {
  set_time_limit(120s)
  tab = open_first_nest()
  described = tab.texts(css(".bubbles li"))
  expect described.size == 46
  expect described.has("W, touching E H, the air") and described.has("D, touching A O R S, Fern")
}

test "the page fits a phone, with the nest and the word in view together" {
  set_time_limit(120s)
  tab = open_first_nest()
  tab.resize(360, 640)
  type_letters(tab, "ardours")
  expect not tab.overflows_horizontally(css("html"))
    and not tab.overflows_horizontally(css(".word"))
  bar = tab.bounding_box(css(".tray"))
  expect bar.y + bar.height <= 640.0
}

test "with reduced motion, a turn's result is there at once" {
  set_time_limit(120s)
  tab = still(open_first_nest())
  type_letters(tab, "torch")
  tab.press("enter")
  expect tab.texts(css(".turn h2")) == ["Turn 2 of 20"]
}

test "random clicks and keys break nothing" {
  set_time_limit(120s)
  open_first_nest().run_random_steps(30)
}

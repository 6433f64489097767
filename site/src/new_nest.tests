import test_tabs { css, role, wait }
import ./browser_storage { game_key }
import ./hands { open_first_nest, play_word, start_nest, type_letters }
import ./readings { word_shown }

with test_tabs

test "a new nest can be chosen by its number, or called off" {
  set_time_limit(120s)
  tab = open_first_nest()
  play_word(tab, "torch")
  type_letters(tab, "par")
  tab.click("New nest")
  expect tab.is_visible("This ends the game that you're playing.")
  for mistake in ["", "0", "frog"] {
    tab.type(css("dialog input"), mistake)
    expect tab.is_disabled("Start")
  }

  tab.click("Cancel")
  expect tab.texts(css(".words .spelling")) == ["TORCH"] and word_shown(tab) == "PAR"
  start_nest(tab, 42)
  expect tab.count(css(".words li")) == 0 and word_shown(tab) == ""
  tab.reload()
  expect tab.texts(css(".about-nest")) == ["This is nest 42."]
}

test "one Enter too many on New nest doesn't throw the game away" {
  set_time_limit(120s)
  tab = open_first_nest()
  play_word(tab, "torch")
  tab.press_in("New nest", "enter")
  wait(1s)
  tab.press("enter")
  expect tab.texts(css(".words .spelling")) == ["TORCH"]
}

test "wherever the focus is, pressing one key over and over keeps the game" {
  set_time_limit(5m)
  (tab, key) = (open_first_nest(), each("enter", "space"))
  play_word(tab, "torch")
  for stop in 0..tab.count(css("button:enabled, [tabindex='0']")) {
    tab.reload()
    for _ in 0..=stop { tab.press("tab") }
    is_on_take_back = tab.is_focused(role(:button, "Take back"))
    (words, kept) = (tab.count(css(".words li")), tab.stored(:local, game_key))
    for _ in 0..3 {
      tab.press(key)
      wait(1s)
    }

    // That button is there to undo a word for each press, and no more.
    if is_on_take_back {
      expect tab.count(css(".words li")) == max(words - 3, 0)
      tab.store(:local, game_key, kept)
    }

    expect tab.texts(css(".words .spelling")).first() == "TORCH"
  }
}

test "Start has the focus if there's no game to lose, and otherwise it's one Tab away" {
  set_time_limit(120s)
  tab = open_first_nest()
  tab.click("New nest")
  expect tab.is_focused("Start")
  tab.press("escape")
  play_word(tab, "torch")
  tab.click("New nest")
  for key in ["tab", "enter"] { tab.press(key) }
  expect tab.texts(css(".turn h2")) == ["Turn 1 of 20"]
}

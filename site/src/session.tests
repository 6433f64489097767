import json
import test_tabs { css }
import ./hands { open_first_nest, play_word, type_letters, word_shown }

with test_tabs

test "a reload carries on with the same foam" {
  set_time_limit(120s)
  tab = open_first_nest()
  for word in ["torch", "par"] { play_word(tab, word) }
  bubbles = tab.texts(css(".bubbles li"))
  tab.reload()
  expect bubbles.size == 48 and tab.texts(css(".bubbles li")) == bubbles
  expect tab.texts(css(".words li")) == ["TORCH", "PAR"]
  expect tab.texts(css(".eggs b")) == ["2", "2", "2", "2", "1", "2"]
  expect tab.count(css(".drops .full")) == 29
}

test "two tabs share one game, and a half-traced word doesn't outlive its foam" {
  set_time_limit(120s)
  (first, second) = (open_first_nest(), open_first_nest())
  type_letters(second, "hour")
  play_word(first, "torch")
  expect word_shown(second) == ""
  play_word(second, "par")
  expect first.texts(css(".words li")) == ["TORCH", "PAR"]
}

test "a damaged save is followed as far as it makes sense, and play goes on from there" {
  set_time_limit(120s)
  tab = open_first_nest()
  torch = Game(1).board.chains_for("torch")[0]
  tab.store(:local, "foam-nest", json.encode(Save { traces: [torch, [-1, 900, 2], torch] }))
  tab.reload()
  play_word(tab, "par")
  tab.reload()
  expect tab.texts(css(".words li")) == ["TORCH", "PAR"]
}

test "a move that couldn't be saved is saved with the next one" {
  set_time_limit(120s)
  tab = open_first_nest()
  tab.set_storage_full(true)
  play_word(tab, "torch")
  tab.set_storage_full(false)
  play_word(tab, "par")
  tab.reload()
  expect tab.texts(css(".words li")) == ["TORCH", "PAR"]
}

test "a new nest can be chosen by its number, or called off" {
  set_time_limit(120s)
  tab = open_first_nest()
  play_word(tab, "torch")
  type_letters(tab, "par")
  tab.click("New nest")
  expect tab.is_visible("This ends the game that you're playing.")
  for mistake in ["", "0", "frog"] {
    tab.type(css("dialog input"), mistake)
    expect tab.is_disabled("Start")
  }

  tab.click("Cancel")
  expect tab.texts(css(".words li")) == ["TORCH"] and word_shown(tab) == "PAR"
  tab.click("New nest")
  tab.type(css("dialog input"), "42")
  tab.click("Start")
  expect tab.count(css(".words li")) == 0 and word_shown(tab) == ""
  tab.reload()
  expect tab.texts(css(".record")) == ["This is nest 42."]
}

test "there are three hints, one that's asked for twice counts once, and a reload gives none back" {
  set_time_limit(120s)
  tab = open_first_nest()
  tab.click("Hint, 3 left")
  suggested = word_shown(tab)
  tab.click("Clear")
  tab.click("Hint, 2 left")
  expect word_shown(tab) == suggested
  for label in ["Hint, 2 left", "Hint, 1 left"] {
    tab.press("enter")
    tab.click(label)
  }

  tab.click("Whip")
  tab.reload()
  expect tab.is_disabled("Hint, 0 left") and tab.count(css(".words li")) == 3
}

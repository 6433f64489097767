// What the page does when the browser has no room for a save.
import json
import test_tabs { css }
import ./browser_storage { game_key, records_key, records_text, stored_records }
import ./hands {
  open_first_nest, open_with_save, open_with_text, play_last_word, play_word, start_nest, still,
}
import ./players { all_dry_out, fern_dries_out, first_words, three_words }
import ./readings {
  card, score_and_hints, standing, status_shown, told_of_save, whereabouts, word_shown,
}
import ./save { Save }

with test_tabs

test "a move that couldn't be saved is saved with the next one" {
  set_time_limit(120s)
  tab = open_first_nest()
  tab.set_storage_full(true)
  play_word(tab, "torch")
  tab.set_storage_full(false)
  play_word(tab, "par")
  tab.reload()
  expect tab.texts(css(".words .spelling")) == ["TORCH", "PAR"]
}

test "play goes on after a save that can't be read, even if there's no room to replace it" {
  set_time_limit(120s)
  tab = open_with_text("?")
  tab.set_storage_full(true)
  play_word(tab, "torch")
  tab.set_storage_full(false)
  play_word(tab, "par")
  tab.reload()
  expect tab.texts(css(".words .spelling")) == ["TORCH", "PAR"] and told_of_save(tab).is_empty()
}

test "on a full disk, a word is only taken back if a reload wouldn't bring it back" {
  set_time_limit(5m)
  tab = open_with_save(first_words(three_words, 2))
  tab.set_storage_full(true)
  play_word(tab, "bolero")
  for said in [
    "BOLERO was taken back.",
    "PAR couldn't be taken back, since the game couldn't be saved.",
  ] {
    tab.click("Take back")
    expect status_shown(tab) == said and standing(tab) == "Turn 3 of 20, Score 29, TORCH, PAR"
  }

  tab.set_storage_full(false)
  tab.click("Take back")
  expect status_shown(tab) == "PAR was taken back."
  tab.reload()
  expect standing(tab) == "Turn 2 of 20, Score 24, TORCH"
}

test "a tab that had no room to save a word doesn't bring back one that another took back" {
  set_time_limit(5m)
  tab = open_with_save(first_words(three_words, 1))
  tab.set_storage_full(true)
  play_word(tab, "par")
  tab.set_storage_full(false)
  theirs = json.encode(Save {})
  is_heard = each(false, true)
  tab.store(:local, game_key, theirs, is_heard: is_heard)
  if not is_heard { play_word(tab, "bolero") }
  expect standing(tab) == "Turn 1 of 20, Score 0" and tab.stored(:local, game_key) == theirs
}

test "on a full disk, a hint isn't given if a reload would bring back its foam without it" {
  set_time_limit(5m)
  tab = still(open_first_nest())
  play_word(tab, "torch")
  tab.set_storage_full(true)
  tab.click("Hint, 3 left")
  expect status_shown(tab) == "No hint was given, since the game couldn't be saved."
  expect word_shown(tab) == "" and score_and_hints(tab) == "Score 24. Hint, 3 left"
  tab.set_storage_full(false)
  tab.click("Hint, 3 left")
  tab.set_storage_full(true)
  for label in ["Clear", "Hint, 2 left"] { tab.click(label) }
  expect word_shown(tab) == "ARDOURS"
}

test "on a full disk, a hint is refused after an unsaved word too, but is given in an unsaved nest" {
  set_time_limit(5m)
  tab = still(open_first_nest())
  play_word(tab, "torch")
  tab.set_storage_full(true)
  play_word(tab, "par")
  tab.click("Hint, 3 left")
  expect status_shown(tab) == "No hint was given, since the game couldn't be saved."
  expect score_and_hints(tab) == "Score 29. Hint, 3 left"

  start_nest(tab, 2)
  tab.click("Hint, 3 left")
  expect word_shown(tab) == "AERATE" and status_shown(tab).starts_with("18 points")
  expect score_and_hints(tab) == "Score 0. Hint, 2 left"
  tab.reload()
  expect whereabouts(tab) == "Turn 2 of 20. This is nest 1."
  expect score_and_hints(tab) == "Score 24. Hint, 3 left"
}

test "a game that has never been saved still has its hints" {
  set_time_limit(5m)
  tab = still(open_first_nest())
  tab.set_storage_full(true)
  play_word(tab, "torch")
  tab.click("Hint, 3 left")
  tab.press("enter")
  expect score_and_hints(tab) == "Score 42. Hint, 2 left"
}

test "a record that there was no room for is saved with the next, beside another tab's" {
  set_time_limit(5m)
  tab = still(open_first_nest())
  play_last_word(tab, first_words(all_dry_out, 17))
  tab.set_storage_full(true)
  play_word(tab, "maw")
  expect card(tab) == "57 0 57 New record!" and stored_records(tab).is_empty()
  tab.set_storage_full(false)
  tab.store(:local, records_key, records_text([(7, 900)]))
  tab.click("Next nest")
  play_last_word(tab, fern_dries_out)
  expect stored_records(tab) == ["2 1496 5", "7 900 5", "36 57 0"]
}

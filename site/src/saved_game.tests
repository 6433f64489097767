// One game, through reloads and in several tabs. damaged_saves.tests and failed_saves.tests have
// what happens when a save goes wrong.
import test_tabs { css }
import ./browser_storage { game_key, store_game }
import ./hands { open_first_nest, open_with_save, play_word, play_words, type_letters }
import ./players { all_dry_out, first_words, three_words }
import ./readings { card, standing, word_shown }

with test_tabs

test "a reload carries on with the same foam" {
  set_time_limit(120s)
  tab = open_first_nest()
  play_words(tab, ["torch", "par"])
  bubbles = tab.texts(css(".bubbles li"))
  tab.reload()
  expect bubbles.size == 48 and tab.texts(css(".bubbles li")) == bubbles
  expect tab.texts(css(".words .spelling")) == ["TORCH", "PAR"]
  expect tab.texts(css(".eggs b")) == ["2", "2", "2", "2", "1", "2"]
  expect tab.count(css(".drops .full")) == 29
}

test "two tabs share one game, and a half-traced word doesn't outlive its foam" {
  set_time_limit(120s)
  (first, second) = (open_first_nest(), open_first_nest())
  type_letters(second, "hour")
  play_word(first, "torch")
  expect word_shown(second) == ""
  play_word(second, "par")
  expect first.texts(css(".words .spelling")) == ["TORCH", "PAR"]
}

type Request = play | hint | take_back

test "a tab that missed a word being taken back catches up, and doesn't save that word again" {
  set_time_limit(5m)
  (tab, request) = (open_with_save(first_words(three_words, 2)), each(Request.all))
  theirs = json.encode(Save {})
  tab.store(:local, game_key, theirs, is_heard: false)
  match request {
    :play => play_word(tab, "bolero")
    :hint => tab.click("Hint, 3 left")
    :take_back => tab.click("Take back")
  }

  expect standing(tab) == "Turn 1 of 20, Score 0" and tab.stored(:local, game_key) == theirs
  play_word(tab, "toads")
  tab.reload()
  expect standing(tab) == "Turn 2 of 20, Score 24, TOADS" and tab.is_enabled("Hint, 3 left")
}

test "a tab that missed a hint doesn't play the word whose points that changed" {
  set_time_limit(120s)
  tab = open_with_save(first_words(three_words, 1))
  type_letters(tab, "par")
  theirs = `{"nest_number":1,"traces":[[9,19,12,27,30]],"hinted_turns":[1]}`
  tab.store(:local, game_key, theirs, is_heard: false)
  tab.press("enter")
  expect standing(tab) == "Turn 2 of 20, Score 24, TORCH" and word_shown(tab) == ""
  expect tab.is_enabled("Hint, 2 left") and tab.stored(:local, game_key) == theirs
  play_word(tab, "par")
  expect tab.texts(css(".score, .words li")) == ["Score 26", "TORCH 24 points", "PAR 2 points"]
}

test "a tab that missed the last word of a game can't take anything back" {
  set_time_limit(5m)
  tab = open_with_save(first_words(all_dry_out, 17))
  store_game(tab, all_dry_out, is_heard: false)
  tab.press("ctrl+z")
  expect card(tab) == "57 0 57" and tab.stored(:local, game_key) == json.encode(all_dry_out)
}

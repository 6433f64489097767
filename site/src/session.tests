import test_tabs { css }
import ./browser_storage { store_game }
import ./game { Game }
import ./hands {
  click_each, open_first_nest, open_with_save, play_word, play_words, start_nest, type_letters,
  wait_for_foam,
}
import ./readings { status_shown, word_shown }
import ./save { Save }
import ./words { word_list }

with test_tabs

test "a reload carries on with the same foam" {
  set_time_limit(120s)
  tab = open_first_nest()
  play_words(tab, ["torch", "par"])
  bubbles = tab.texts(css(".bubbles li"))
  tab.reload()
  expect bubbles.size == 48 and tab.texts(css(".bubbles li")) == bubbles
  expect tab.texts(css(".words .spelling")) == ["TORCH", "PAR"]
  expect tab.texts(css(".eggs b")) == ["2", "2", "2", "2", "1", "2"]
  expect tab.count(css(".drops .full")) == 29
}

test "two tabs share one game, and a half-traced word doesn't outlive its foam" {
  set_time_limit(120s)
  (first, second) = (open_first_nest(), open_first_nest())
  type_letters(second, "hour")
  play_word(first, "torch")
  expect word_shown(second) == ""
  play_word(second, "par")
  expect first.texts(css(".words .spelling")) == ["TORCH", "PAR"]
}

test "a damaged save is followed as far as it makes sense, and play goes on from there" {
  set_time_limit(120s)
  tab = open_first_nest()
  torch = Game(1).board.chains_for("torch")[0]
  store_game(tab, Save { traces: [torch, [-1, 900, 2], torch] })
  tab.reload()
  play_word(tab, "par")
  tab.reload()
  expect tab.texts(css(".words .spelling")) == ["TORCH", "PAR"]
}

test "a move that couldn't be saved is saved with the next one" {
  set_time_limit(120s)
  tab = open_first_nest()
  tab.set_storage_full(true)
  play_word(tab, "torch")
  tab.set_storage_full(false)
  play_word(tab, "par")
  tab.reload()
  expect tab.texts(css(".words .spelling")) == ["TORCH", "PAR"]
}

test "a new nest can be chosen by its number, or called off" {
  set_time_limit(120s)
  tab = open_first_nest()
  play_word(tab, "torch")
  type_letters(tab, "par")
  tab.click("New nest")
  expect tab.is_visible("This ends the game that you're playing.")
  for mistake in ["", "0", "frog"] {
    tab.type(css("dialog input"), mistake)
    expect tab.is_disabled("Start")
  }

  tab.click("Cancel")
  expect tab.texts(css(".words .spelling")) == ["TORCH"] and word_shown(tab) == "PAR"
  start_nest(tab, 42)
  expect tab.count(css(".words li")) == 0 and word_shown(tab) == ""
  tab.reload()
  expect tab.texts(css(".about-nest")) == ["This is nest 42."]
}

// A long search found this game, in which USE then leaves no word. If a change to the foam spoils
// it, test/few_words.sh still reaches relettering.
const nearly_stuck = Save {
  nest_number: 3176,
  traces: [
    [39, 45, 35], [23, 32, 37], [32, 9, 28], [31, 16, 1], [0, 14, 45], [27, 23, 16], [45, 42, 1],
    [34, 29, 32], [33, 35, 34], [11, 27, 30], [39, 5, 2], [21, 25, 24], [16, 6, 5], [2, 3, 29],
    [16, 14, 13], [33, 34, 5], [35, 28, 34], [17, 6, 10],
  ],
}

test "in a real game the frog reletters for free, and her word can be played after a reload" {
  set_time_limit(10m)
  (before, trace) = (nearly_stuck.replayed(), [18, 25, 24])
  turn = before.play(trace)
  var unhelped = copy turn.after.board
  unhelped.letters = turn.whipped.board().letters[turn.fates.size..]
  expect not word_list().any(word => unhelped.can_trace(word))
  expect capitals(turn.after.board.spell(turn.relettered)) == "HATCH"

  tab = open_with_save(nearly_stuck)
  click_each(tab, before, trace)
  tab.click("Whip")
  wait_for_foam()
  expect status_shown(tab).ends_with("No word was left, so the frog relettered 5 bubbles for free.")
  expect tab.texts(css(".turn h2")) == ["Turn 20 of 20"] and tab.is_enabled("Hint, 3 left")

  bubbles = tab.texts(css(".bubbles li"))
  tab.reload()
  expect bubbles.size == 32 and tab.texts(css(".bubbles li")) == bubbles
  play_word(tab, "hatch")
  tab.reload()
  expect tab.texts(css(".words .spelling"))[18..] == ["USE", "HATCH"]
}

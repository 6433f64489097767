// What a hint costs, on the page. failed_saves.tests has the hints that can't be saved.
import random
import test_tabs { BrowserTab, css }
import ./browser_storage { game_key }
import ./hands {
  open_first_nest, open_with_save, open_with_text, play_chosen_word, play_word, play_words,
  start_nest, still, type_letters,
}
import ./readings { score_and_hints, score_shown, standing, status_shown, word_shown }
import ./save { Save }

with test_tabs

test "there are three hints, one that's asked for twice counts once, and a reload gives none back" {
  set_time_limit(120s)
  tab = open_first_nest()
  tab.click("Hint, 3 left")
  suggested = word_shown(tab)
  tab.click("Clear")
  tab.click("Hint, 2 left")
  expect word_shown(tab) == suggested
  for label in ["Hint, 2 left", "Hint, 1 left"] {
    tab.press("enter")
    tab.click(label)
  }

  tab.click("Whip")
  tab.reload()
  expect tab.is_disabled("Hint, 0 left") and tab.count(css(".words li")) == 3
}

test "a hint halves any word on its turn, even after a reload, and no word on the next" {
  set_time_limit(120s)
  tab = open_first_nest()
  play_word(tab, "torch")
  for label in ["Hint, 3 left", "Clear"] { tab.click(label) }
  if each(false, true) { tab.reload() }
  type_letters(tab, "par")
  expect status_shown(tab) == "2 points (1 × 5 eggs, halved for the hint). Iris would lose water."
  play_chosen_word(tab)
  expect status_shown(tab).starts_with("PAR split 3 bubbles for 2 points,")
  play_word(tab, "bolero")
  expect status_shown(tab).starts_with("BOLERO split 6 bubbles for 36 points,")
  expect score_shown(tab) == "Score 62"
  tab.reload()
  expect score_shown(tab) == "Score 62"
}

// Through take-backs

fn take_back(tab: BrowserTab, words: Int) {
  for _ in 0..words { tab.click("Take back") }
}

test "a hint still halves the turn that the game goes back to, and is shown again for free" {
  set_time_limit(120s)
  tab = open_first_nest()
  for label in ["Hint, 3 left", "Clear"] { tab.click(label) }
  play_word(tab, "toad")
  tab.click("Take back")
  if each(false, true) { tab.reload() }
  for label in ["Hint, 2 left", "Clear"] { tab.click(label) }
  play_word(tab, "toads")
  expect standing(tab) == "Turn 2 of 20, Score 12, TOADS" and tab.is_enabled("Hint, 2 left")
}

test "a hint stays used when its foam is taken back, and halves that foam's word if it comes again" {
  set_time_limit(5m)
  tab = open_first_nest()
  play_word(tab, "torch")
  for label in ["Hint, 3 left", "Take back"] { tab.click(label) }
  if each(false, true) { tab.reload() }
  expect word_shown(tab) == "" and tab.is_enabled("Hint, 2 left")
  play_word(tab, "torch")
  type_letters(tab, "par")
  expect status_shown(tab) == "2 points (1 × 5 eggs, halved for the hint). Iris would lose water."
  tab.click("Hint, 2 left")
  expect word_shown(tab) == "ARDOURS" and status_shown(tab).starts_with("18 points")
  expect tab.is_enabled("Hint, 2 left")
  play_chosen_word(tab)
  expect score_and_hints(tab) == "Score 42. Hint, 2 left"
  tab.reload()
  for either in [tab, open_first_nest()] {
    expect score_and_hints(either) == "Score 42. Hint, 2 left"
  }
}

test "another foam on a hint's turn isn't halved and costs a hint, and a new game starts afresh" {
  set_time_limit(5m)
  tab = still(open_first_nest())
  play_words(tab, ["torch", "par"])
  tab.click("Hint, 3 left")
  take_back(tab, 2)
  play_words(tab, ["toads", "carol"])
  expect score_and_hints(tab) == "Score 48. Hint, 2 left"
  tab.click("Hint, 2 left")
  take_back(tab, 2)
  play_words(tab, ["torch", "par", "bolero"])
  expect tab.texts(css(".words li")) == ["TORCH 24 points", "PAR 5 points", "BOLERO 18 points"]
  expect score_and_hints(tab) == "Score 47. Hint, 1 left"

  start_nest(tab, 1)
  play_words(tab, ["torch", "par", "bolero"])
  expect score_and_hints(tab) == "Score 65. Hint, 3 left"
}

// Words that can follow these in nest 1, each with its points when it isn't halved.
table words_after(words: Str) -> List<(Text, Int)> {
  ""          => [("torch", 24), ("toads", 24)]
  "torch"     => [("par", 5), ("ardours", 36)]
  "toads"     => [("carol", 24)]
  "torch par" => [("bolero", 36)]
  else        => []
}

test "however a game wanders, just the foams that had a hint are halved, and at most three have one" {
  set_time_limit(10m)
  var rng = random.new(each(0..2)), words = List<Text>(), points = List<Int>(), hinted = Set<Text>()
  tab = still(open_first_nest())
  for _ in 0..40 {
    foam = words.join(" ")
    can_hint = hinted.has(foam) or hinted.size < 3
    expect tab.is_enabled(css(".hint")) == can_hint
    match rng.below(10) {
      0..=3 => if rng.choice(words_after(foam)) is some((word, full)) {
        play_word(tab, word)
        words.push(word)
        points.push(if hinted.has(foam) { full / 2 } else { full })
      }
      4..=6 => if words.pop() is not none and points.pop() is not none { take_back(tab, 1) }
      7..=8 => if can_hint {
        for target in [css(".hint"), "Clear"] { tab.click(target) }
        _ = hinted.add(foam)
      }
      else => tab.reload()
    }

    expect score_and_hints(tab) == "Score {points.sum()}. Hint, {3 - hinted.size} left"
  }
}

// In the stored text, and in saves that are older or have been cut short

test "the stored text gives a hint's foam, and its turn for as long as the game leads there" {
  set_time_limit(120s)
  tab = open_first_nest()
  play_word(tab, "torch")
  for label in ["Hint, 3 left", "Take back"] { tab.click(label) }
  expect tab.stored(:local, game_key)
    == `{"nest_number":1,"traces":[],"hinted_turns":[-1],"hinted_foams":[[[9,19,12,27,30]]]}`
  play_word(tab, "torch")
  expect tab.stored(:local, game_key)
    == `{"nest_number":1,"traces":[[9,19,12,27,30]],"hinted_turns":[1],`
      + `"hinted_foams":[[[9,19,12,27,30]]]}`
}

const torch_and_ardours = `{"nest_number":1,"traces":[[9,19,12,27,30],[33,22,37,7,0,19,38]],`

test "a save's hints go by its foams, and by its turns only if it has no foams" {
  set_time_limit(120s)
  (ending, torch, ardours) = each(
    (`"hinted_turns":[0],"hinted_foams":[[[9,19,12,27,30]]]}`, 24, 18),
    (`"hinted_turns":[0]}`, 12, 36),
  )
  tab = open_with_text(torch_and_ardours + ending)
  expect tab.texts(css(".words li")) == ["TORCH {torch} points", "ARDOURS {ardours} points"]
  expect tab.is_enabled("Hint, 2 left")
}

test "an older save's hint stays with its foam, and one that it had dropped halves nothing" {
  set_time_limit(5m)
  (turn, said) = each(("-1", "Score 60. Hint, 2 left"), ("1", "Score 42. Hint, 2 left"))
  tab = still(open_with_text(torch_and_ardours + `"hinted_turns":[` + turn + `]}`))
  expect score_and_hints(tab) == said
  take_back(tab, 2)
  play_words(tab, ["torch", "ardours"])
  expect score_and_hints(tab) == said
}

test "a hint that an older save had dropped is stored with no foam" {
  set_time_limit(120s)
  tab = open_with_text(torch_and_ardours + `"hinted_turns":[-1]}`)
  tab.click("Take back")
  expect tab.stored(:local, game_key)
    == `{"nest_number":1,"traces":[[9,19,12,27,30]],"hinted_turns":[-1],"hinted_foams":[null]}`
}

test "a hint from a dropped turn halves nothing" {
  set_time_limit(120s)
  tab = open_with_text(
    `{"nest_number":1,"traces":[[9,19,12,27,30],[0,0,0],[11,33,22]],"hinted_turns":[2]}`
  )
  expect score_shown(tab) == "Score 24"
  play_words(tab, ["par", "bolero"])
  expect score_shown(tab) == "Score 65"
  tab.reload()
  expect score_shown(tab) == "Score 65"
}

test "a hint that can still be seen where a save was cut short halves that turn" {
  set_time_limit(120s)
  tab = open_with_text(`{"nest_number":1,"traces":[[9,19,12,27,30],[0,0,0]],"hinted_turns":[1]}`)
  play_word(tab, "par")
  expect score_shown(tab) == "Score 26"
}

test "a hint that was used on a turn that's been dropped isn't given again when that turn comes" {
  set_time_limit(5m)
  tab = open_with_save(Save { traces: [[], [], []], hinted_turns: [0, 1, 2] })

  // The game is back at the very foam that the first hint was paid for.
  expect tab.is_enabled("Hint, 0 left")
  play_word(tab, "torch")
  expect tab.is_disabled("Hint, 0 left")
  tab.reload()
  play_word(tab, "par")
  expect tab.is_disabled("Hint, 0 left")
}

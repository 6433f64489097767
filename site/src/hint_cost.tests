// What a hint costs, on the page, as words are taken back and played again.
import random
import test_tabs { BrowserTab, css }
import ./hands { open_first_nest, open_with_text, play_word, play_words, start_nest, still }
import ./readings { score_and_hints, status_shown, whereabouts, word_shown }

with test_tabs

fn take_back(tab: BrowserTab, words: Int) {
  for _ in 0..words { tab.click("Take back") }
}

test "a hint still halves its foam's word when that foam is taken back and comes again" {
  set_time_limit(5m)
  tab = still(open_first_nest())
  play_word(tab, "torch")
  for label in ["Hint, 3 left", "Take back"] { tab.click(label) }
  tab.reload()
  play_word(tab, "torch")
  tab.click("Hint, 2 left")
  expect word_shown(tab) == "ARDOURS" and status_shown(tab).starts_with("18 points")
  tab.press("enter")
  expect score_and_hints(tab) == "Score 42. Hint, 2 left"
  tab.reload()
  for either in [tab, open_first_nest()] {
    expect score_and_hints(either) == "Score 42. Hint, 2 left"
  }
}

test "another foam on a hint's turn isn't halved and costs a hint, and a new game starts afresh" {
  set_time_limit(5m)
  tab = still(open_first_nest())
  play_words(tab, ["torch", "par"])
  tab.click("Hint, 3 left")
  take_back(tab, 2)
  play_words(tab, ["toads", "carol"])
  expect score_and_hints(tab) == "Score 48. Hint, 2 left"
  tab.click("Hint, 2 left")
  take_back(tab, 2)
  play_words(tab, ["torch", "par", "bolero"])
  expect tab.texts(css(".words li")) == ["TORCH 24 points", "PAR 5 points", "BOLERO 18 points"]
  expect score_and_hints(tab) == "Score 47. Hint, 1 left"

  start_nest(tab, 1)
  play_words(tab, ["torch", "par", "bolero"])
  expect score_and_hints(tab) == "Score 65. Hint, 3 left"
}

test "an older save's hint stays with its foam, and one that it had dropped halves nothing" {
  set_time_limit(5m)
  (turn, said) = each(("-1", "Score 60. Hint, 2 left"), ("1", "Score 42. Hint, 2 left"))
  tab = still(
    open_with_text(
      `{"nest_number":1,"traces":[[9,19,12,27,30],[33,22,37,7,0,19,38]],"hinted_turns":[`
        + turn
        + `]}`
    )
  )
  expect score_and_hints(tab) == said
  take_back(tab, 2)
  play_words(tab, ["torch", "ardours"])
  expect score_and_hints(tab) == said
}

// Words that can follow these in nest 1, each with its points when it isn't halved.
table words_after(words: Str) -> List<(Text, Int)> {
  ""          => [("torch", 24), ("toads", 24)]
  "torch"     => [("par", 5), ("ardours", 36)]
  "toads"     => [("carol", 24)]
  "torch par" => [("bolero", 36)]
  else        => []
}

test "however a game wanders, just the foams that had a hint are halved, and at most three have one" {
  set_time_limit(10m)
  var rng = random.new(each(0..2)), words = List<Text>(), points = List<Int>(), hinted = Set<Text>()
  tab = still(open_first_nest())
  for _ in 0..40 {
    foam = words.join(" ")
    can_hint = hinted.has(foam) or hinted.size < 3
    expect tab.is_enabled(css(".hint")) == can_hint
    match rng.below(10) {
      0..=3 => if rng.choice(words_after(foam)) is some((word, full)) {
        play_word(tab, word)
        words.push(word)
        points.push(if hinted.has(foam) { full / 2 } else { full })
      }
      4..=6 => if words.pop() is not none and points.pop() is not none { take_back(tab, 1) }
      7..=8 => if can_hint {
        for target in [css(".hint"), "Clear"] { tab.click(target) }
        _ = hinted.add(foam)
      }
      else => tab.reload()
    }

    expect score_and_hints(tab) == "Score {points.sum()}. Hint, {3 - hinted.size} left"
  }
}

test "on a full disk, a hint isn't given if a reload would bring back its foam without it" {
  set_time_limit(5m)
  tab = still(open_first_nest())
  play_word(tab, "torch")
  tab.set_storage_full(true)
  tab.click("Hint, 3 left")
  expect status_shown(tab) == "No hint was given, since the game couldn't be saved."
  expect word_shown(tab) == "" and score_and_hints(tab) == "Score 24. Hint, 3 left"
  tab.set_storage_full(false)
  tab.click("Hint, 3 left")
  tab.set_storage_full(true)
  for label in ["Clear", "Hint, 2 left"] { tab.click(label) }
  expect word_shown(tab) == "ARDOURS"
}

test "on a full disk, a hint is refused after an unsaved word too, but is given in an unsaved nest" {
  set_time_limit(5m)
  tab = still(open_first_nest())
  play_word(tab, "torch")
  tab.set_storage_full(true)
  play_word(tab, "par")
  tab.click("Hint, 3 left")
  expect status_shown(tab) == "No hint was given, since the game couldn't be saved."
  expect score_and_hints(tab) == "Score 29. Hint, 3 left"

  start_nest(tab, 2)
  tab.click("Hint, 3 left")
  expect word_shown(tab) == "AERATE" and status_shown(tab).starts_with("18 points")
  expect score_and_hints(tab) == "Score 0. Hint, 2 left"
  tab.reload()
  expect whereabouts(tab) == "Turn 2 of 20. This is nest 1."
  expect score_and_hints(tab) == "Score 24. Hint, 3 left"
}

test "a game that has never been saved still has its hints" {
  set_time_limit(5m)
  tab = still(open_first_nest())
  tab.set_storage_full(true)
  play_word(tab, "torch")
  tab.click("Hint, 3 left")
  tab.press("enter")
  expect score_and_hints(tab) == "Score 42. Hint, 2 left"
}

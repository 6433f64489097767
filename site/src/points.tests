// The points that the page promises and gives.
import test_tabs { css, wait }
import ./hands { open_first_nest, open_with_save, play_chosen_word, type_letters, wait_for_foam }
import ./players { about_to_repeat }
import ./readings { score_shown, status_shown }

with test_tabs

test "the forecast gives a word's points, which the report, the list and the score then have" {
  set_time_limit(120s)
  tab = open_first_nest()
  expect score_shown(tab) == "Score 0"
  for (word, promised, reported) in [
    ("torch", "24 points (4 × 6 eggs). No egg would lose water.", "for 24 points,"),
    ("par", "5 points (1 × 5 eggs). Iris would lose water.", "for 5 points,"),
    ("bolero", "36 points (6 × 6 eggs). No egg would lose water.", "for 36 points,"),
  ] {
    type_letters(tab, word)
    expect status_shown(tab) == promised
    play_chosen_word(tab)
    expect status_shown(tab).contains(reported)
  }

  for _ in 0..2 {
    expect score_shown(tab) == "Score 65"
    expect tab.texts(css(".words li")) == ["TORCH 24 points", "PAR 5 points", "BOLERO 36 points"]
    tab.reload()
  }
}

test "the score waits for the foam to settle" {
  set_time_limit(120s)
  tab = open_first_nest()
  type_letters(tab, "torch")
  tab.press("enter")
  wait(1s)
  expect score_shown(tab) == "Score 0" and tab.count(css(".words li")) == 0
  wait_for_foam()
  expect score_shown(tab) == "Score 24"
}

test "a repeat is forecast as one, and still plays" {
  set_time_limit(120s)
  tab = open_with_save(about_to_repeat)
  expect score_shown(tab) == "Score 18"
  type_letters(tab, "ate")
  expect status_shown(tab).starts_with("0 points, since it's a repeat.")
  play_chosen_word(tab)
  expect status_shown(tab).starts_with("ATE split 3 bubbles for 0 points,")
  expect tab.texts(css(".turn h2")) == ["Turn 5 of 20"] and score_shown(tab) == "Score 18"
}

test "How to play explains the points" {
  set_time_limit(120s)
  tab = open_first_nest()
  tab.click("How to play")
  for rule in [
    "1, 2, 4, 6, 9 and 12",
    "repeat scores 0",
    "hint halves",
    "adds 50, and 10 for each",
  ] {
    expect tab.has_text(css("dialog"), rule)
  }
}

test "a phone shows the score without scrolling" {
  set_time_limit(120s)
  tab = open_first_nest()
  tab.resize(320, 568)
  box = tab.bounding_box(css(".score"))
  expect 0.0 < box.x and box.x + box.width < 320.0 and 0.0 < box.y and box.y + box.height < 60.0
}

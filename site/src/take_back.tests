// Taking a word back, on the page.
import test_tabs { BrowserTab, css, wait }
import ./browser_storage { records_key, records_text }
import ./game { Game }
import ./hands {
  canvas, click_each, drag_through, open_first_nest, open_with_save, play_chosen_word, play_word,
  play_words, point_at, type_letters, wait_for_foam,
}
import ./players { about_to_repeat, after_words, all_dry_out, fern_dries_out, first_words }
import ./readings { card, chase, standing, status_shown, word_shown }

with test_tabs

// The eggs are in the order Pearl, Coral, Sunny, Fern, Iris, Rose.
fn drops_of(tab: BrowserTab, egg: Int) -> Int {
  tab.count(css(".eggs li:nth-child({egg + 1}) .drops .full"))
}

const fern = 3
const iris = 4

// All that the page says of the foam, the eggs and the score.
fn figures(tab: BrowserTab) -> List<Text> {
  tab.texts(css(".bubbles li, .words li, .eggs li, .turn"))
    + List.filled_by(6, egg => "{drops_of(tab, egg)}")
}

fn drag_word(tab: BrowserTab, word: Str) {
  drag_through(tab, Game(1), Game(1).board.chains_for(word)[0])
  tab.pointer_up()
  wait_for_foam()
}

test "a drag that was let go too early is taken back, and the longer word is played" {
  set_time_limit(120s)
  tab = open_first_nest()
  expect tab.is_disabled("Take back") and tab.attribute("Take back", "data-tip") == "Take back"
  tab.press("ctrl+z")
  expect status_shown(tab).ends_with("Can you find TOADS?")
  drag_word(tab, "toad")
  expect standing(tab) == "Turn 2 of 20, Score 12, TOAD"
  tab.click("Take back")
  expect standing(tab) == "Turn 1 of 20, Score 0" and status_shown(tab) == "TOAD was taken back."
  expect tab.is_disabled("Take back")
  drag_word(tab, "toads")
  expect standing(tab) == "Turn 2 of 20, Score 24, TOADS"
}

test "a word that's taken back gives its water back, and isn't a repeat of itself" {
  set_time_limit(120s)
  tab = open_first_nest()
  play_words(tab, ["torch", "par"])
  expect standing(tab) == "Turn 3 of 20, Score 29, TORCH, PAR" and drops_of(tab, iris) == 4
  tab.click("Take back")
  expect standing(tab) == "Turn 2 of 20, Score 24, TORCH" and drops_of(tab, iris) == 5
  type_letters(tab, "par")
  expect status_shown(tab) == "5 points (1 × 5 eggs). Iris would lose water."
  play_chosen_word(tab)
  play_word(tab, "bolero")
  expect standing(tab) == "Turn 4 of 20, Score 65, TORCH, PAR, BOLERO"
}

test "a repeat that's taken back is still a repeat of the earlier word" {
  set_time_limit(120s)
  tab = open_with_save(about_to_repeat)
  play_word(tab, "ate")
  tab.click("Take back")
  type_letters(tab, "ate")
  expect status_shown(tab).starts_with("0 points, since it's a repeat.")
}

test "a word can be taken back before its foam has settled" {
  set_time_limit(120s)
  tab = open_first_nest()
  play_word(tab, "torch")
  before = figures(tab)
  type_letters(tab, "par")
  tab.press("enter")
  wait(500ms)
  expect status_shown(tab) == "The frog whips up the foam…"
  tab.click("Take back")
  for _ in 0..2 {
    expect standing(tab) == "Turn 2 of 20, Score 24, TORCH" and drops_of(tab, iris) == 5
    expect figures(tab) == before and status_shown(tab) == "PAR was taken back."
    wait(5s)
  }
}

test "after a reload, taking back the word that dried an egg out brings it back to life" {
  set_time_limit(10m)
  tab = open_with_save(first_words(fern_dries_out, 14))
  opened = figures(tab)
  expect standing(tab).starts_with("Turn 15 of 20, Score 735,")
  expect tab.texts(css(".eggs .lost .name")) == ["Fern"]
  tab.click("Take back")
  expect standing(tab).starts_with("Turn 14 of 20, Score 699,")
  expect status_shown(tab) == "PLATOON was taken back." and tab.count(css(".eggs .lost")) == 0
  expect drops_of(tab, fern) == 1 and tab.texts(css(".eggs b"))[fern] == "0"
  play_word(tab, "platoon")
  expect figures(tab) == opened
}

test "the button can be pressed again from the keyboard, and hands the focus on at turn 1" {
  set_time_limit(120s)
  tab = open_first_nest()
  play_words(tab, ["torch", "par"])
  type_letters(tab, "bolero")
  tab.press_in("Take back", "enter")
  expect status_shown(tab) == "PAR was taken back." and word_shown(tab) == ""
  tab.press("enter")
  expect status_shown(tab) == "TORCH was taken back." and tab.is_focused(canvas)
}

test "a finished game is final, and sets a record though a word was taken back" {
  set_time_limit(10m)
  tab = open_with_save(first_words(all_dry_out, 17))
  tab.click("Take back")
  expect status_shown(tab) == "AID was taken back."
  click_each(tab, first_words(all_dry_out, 16).replayed(), [1, 2, 0])
  play_chosen_word(tab)
  type_letters(tab, "maw")
  expect tab.is_enabled("Take back")
  tab.press("enter")
  expect tab.is_disabled("Take back")
  tab.press("ctrl+z")
  wait(5s)
  tab.press("ctrl+z")
  expect card(tab) == "57 0 57 New record!" and not tab.is_visible("Take back")

  tab.click("Try this nest again")
  expect tab.is_disabled("Take back")
  play_word(tab, "roe")
  expect chase(tab) == ["Record 57", "Level with your record"]
  tab.click("Take back")
  expect chase(tab) == ["Record 57"]
}

test "Ctrl+Z clears the word that's being traced, and other tabs and a reload follow it" {
  set_time_limit(5m)
  (tab, other) = (open_first_nest(), open_first_nest())
  play_words(tab, ["torch", "par", "bolero"])
  type_letters(tab, "e")
  expect word_shown(tab) == "E"
  tab.press("ctrl+z")
  expect word_shown(tab) == "" and status_shown(tab) == "BOLERO was taken back."
  expect standing(tab) == "Turn 3 of 20, Score 29, TORCH, PAR" and figures(other) == figures(tab)
  tab.reload()
  expect figures(tab) == figures(other) and status_shown(tab).starts_with("Each letter")
  for _ in 0..2 { tab.click("Take back") }
  for either in [tab, other] {
    expect standing(either) == "Turn 1 of 20, Score 0" and either.is_disabled("Take back")
  }
}

test "Cmd+Z takes a word back too, but not other keys with Z, nor any at turn 1" {
  set_time_limit(120s)
  tab = open_first_nest()
  play_word(tab, "torch")
  for keys in ["ctrl+shift+z", "meta+shift+z", "ctrl+alt+z", "ctrl+y", "z"] { tab.press(keys) }
  expect standing(tab) == "Turn 2 of 20, Score 24, TORCH"
  tab.press("meta+z")
  expect standing(tab) == "Turn 1 of 20, Score 0"
  type_letters(tab, "toad")
  tab.press("ctrl+z")
  expect word_shown(tab) == "TOAD"
}

test "Ctrl+Z abandons a drag, so that letting go plays nothing" {
  set_time_limit(120s)
  tab = open_first_nest()
  play_word(tab, "torch")
  drag_through(tab, after_words(1, ["torch"]), [11, 33])
  tab.press("ctrl+z")
  for cell in Game(1).board.chains_for("toad")[0] { point_at(tab, Game(1), cell) }
  tab.pointer_up()
  expect word_shown(tab) == "" and status_shown(tab) == "TORCH was taken back."
}

test "Ctrl+Z takes nothing back while a dialog is open" {
  set_time_limit(120s)
  tab = open_first_nest()
  tab.store(:local, records_key, records_text([(2, 900)]))
  play_word(tab, "torch")
  tab.click("New nest")
  tab.type(css("dialog input"), "42")
  tab.press("ctrl+z")
  tab.click("Cancel")
  for target in ["How to play", css("dialog li:first-child")] {
    tab.click(target)
    tab.press("ctrl+z")
  }

  tab.click("Got it")
  for label in ["Records", "Play nest 2", "Cancel"] {
    tab.click(label)
    tab.press("ctrl+z")
  }

  tab.click("Close")
  expect standing(tab) == "Turn 2 of 20, Score 24, TORCH"
  tab.press("ctrl+z")
  expect standing(tab) == "Turn 1 of 20, Score 0"
}

test "How to play mentions the button and its keys" {
  set_time_limit(120s)
  tab = open_first_nest()
  tab.click("How to play")
  for mention in ["Take back", "Ctrl+Z", "Cmd+Z"] { expect tab.has_text(css("dialog"), mention) }
}

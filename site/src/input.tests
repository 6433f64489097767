import random
import test_tabs { BrowserTab, css, role, wait }
import ./browser_storage { game_key, store_game }
import ./game { Game }
import ./hands {
  canvas, click_each, drag_through, open_first_nest, open_with_save, pixel_of, play_chosen_word,
  play_word, play_words, point_at, still, type_letters, wait_for_foam,
}
import ./players { fern_dries_out, first_words, three_words }
import ./readings { score_shown, standing, status_shown, word_shown }

with test_tabs

// The first nest's three oldest bubbles all touch the air.
const torch_played = "TORCH split 5 bubbles for 24 points, then 0 merged and 3 burst."

fn torch() -> List<Int> { Game(1).board.chains_for("torch")[0] }

fn touch_through(tab: BrowserTab, cells: [Int], finger: Int = 1) {
  for i, cell in cells {
    pixel = pixel_of(tab, Game(1), cell)
    if i == 0 {
      tab.finger_down(canvas, pixel.x, pixel.y, finger: finger)
    } else {
      tab.finger_move(canvas, pixel.x, pixel.y, finger: finger)
    }
  }
}

test "a dragged word is played when it's let go" {
  set_time_limit(120s)
  tab = open_first_nest()
  drag_through(tab, Game(1), torch())
  expect word_shown(tab) == "TORCH"
    and status_shown(tab) == "24 points (4 × 6 eggs). No egg would lose water."
  tab.pointer_up()
  wait_for_foam()
  expect status_shown(tab) == torch_played and word_shown(tab) == ""
}

test "a tapped word waits for the button, and a second tap takes a letter off" {
  set_time_limit(120s)
  tab = open_first_nest()
  click_each(tab, Game(1), torch() + torch()[4..])
  expect word_shown(tab) == "TORC" and tab.is_disabled("Whip")
  click_each(tab, Game(1), torch()[4..])
  tab.double_click("Whip")
  wait_for_foam()
  expect status_shown(tab) == torch_played
}

test "a typed word can be corrected, and is played by Enter" {
  set_time_limit(120s)
  tab = open_first_nest()
  type_letters(tab, "torz")
  expect status_shown(tab) == "No chain of touching bubbles spells TORZ."
  tab.press("backspace")
  type_letters(tab, "ch")
  play_chosen_word(tab)
  expect status_shown(tab) == torch_played
}

test "a typed word that can't be traced isn't played as the shorter one that can" {
  set_time_limit(120s)
  tab = open_first_nest()
  type_letters(tab, "torches")
  tab.press("enter")
  expect status_shown(tab) == "No chain of touching bubbles spells TORCHES."
}

test "the arrow keys move a typed word between its chains, and Enter plays the one that's shown" {
  set_time_limit(120s)
  tab = open_first_nest()
  play_word(tab, "torch")
  type_letters(tab, "lot")
  first = "1 point (1 × 1 egg). 5 eggs would lose water."
  second = "4 points (1 × 4 eggs). Sunny and Fern would lose water."
  expect status_shown(tab) == first
  for (key, forecast) in [("right", second), ("right", first), ("left", second)] {
    tab.press(key)
    expect word_shown(tab) == "LOT" and status_shown(tab) == forecast
  }

  play_chosen_word(tab)
  expect score_shown(tab) == "Score 28"
}

test "letters after the ninth are ignored, and a word that's too long isn't cut short" {
  set_time_limit(120s)
  tab = open_first_nest()
  type_letters(tab, "fguaclipoon")
  expect word_shown(tab) == "FGUACLIPO"
  expect status_shown(tab) == "The frog only knows words of up to eight letters."
  tab.press("backspace")
  expect word_shown(tab) == "FGUACLIP" and status_shown(tab) == "That isn't a word yet."
  tab.press("enter")
  expect status_shown(tab) == "FGUACLIP isn't in the frog's word list."
  expect tab.texts(css(".turn h2")) == ["Turn 1 of 20"]
}

test "a drag that spells no word is explained, and costs nothing" {
  set_time_limit(120s)
  tab = open_first_nest()
  for (size, said) in [
    (2, "A word needs three letters or more."),
    (4, "TORC isn't in the frog's word list."),
    (5, torch_played),
  ] {
    drag_through(tab, Game(1), torch()[..size])
    tab.pointer_up()
    wait_for_foam()
    expect status_shown(tab) == said
  }
}

test "letting go away from the nest keeps the word unplayed" {
  set_time_limit(120s)
  tab = open_first_nest()
  drag_through(tab, Game(1), Game(1).board.chains_for("rap")[0])
  outside = pixel_of(tab, Game(1), Game(1).board.chains_for("rap")[0][2])
  tab.point_at(canvas, outside.x, 5.0)
  tab.pointer_up()
  expect word_shown(tab) == "RAP"
  tab.click("Clear")
  expect word_shown(tab) == ""
}

test "Escape abandons a drag" {
  set_time_limit(120s)
  tab = open_first_nest()
  drag_through(tab, Game(1), torch()[..2])
  tab.press("escape")
  for cell in torch() { point_at(tab, Game(1), cell) }
  tab.pointer_up()
  expect word_shown(tab) == "" and status_shown(tab).starts_with("Each letter")
}

test "a second finger is ignored, and an interrupted touch plays nothing" {
  set_time_limit(120s)
  tab = open_first_nest()
  touch_through(tab, torch())
  touch_through(tab, [0], finger: 2)
  tab.finger_up(finger: 2)
  tab.cancel_touch()
  expect word_shown(tab) == "TORCH"
  touch_through(tab, torch())
  tab.finger_up()
  wait_for_foam()
  expect status_shown(tab) == torch_played
}

test "a press while the foam is moving settles it, and picks no bubble" {
  set_time_limit(120s)
  tab = open_first_nest()
  type_letters(tab, "torch")
  tab.press("enter")
  expect status_shown(tab) == "The frog whips up the foam…"
  click_each(tab, Game(1), torch()[..1])
  expect status_shown(tab) == torch_played and word_shown(tab) == ""
}

test "Enter plays the word after a click on the word itself" {
  set_time_limit(120s)
  tab = open_first_nest()
  type_letters(tab, "torch")
  tab.click(css(".word"))
  play_chosen_word(tab)
  expect status_shown(tab) == torch_played
}

test "the keys work after a click on any part of the page that isn't a control" {
  set_time_limit(5m)
  (tab, part) = (open_first_nest(), css(each(".tray [role=status]", "h1", ".eggs", ".days")))
  for key in ["z", "escape", "r", "a", "z", "backspace", "p", "enter"] {
    tab.click(part)
    tab.press(key)
  }

  wait_for_foam()
  expect tab.texts(css(".words .spelling")) == ["RAP"]
}

test "Enter on a button presses that button, and doesn't play the word" {
  set_time_limit(120s)
  tab = open_first_nest()
  type_letters(tab, "torch")
  tab.press_in("Turn sound off", "enter")
  expect tab.is_visible("Turn sound on") and word_shown(tab) == "TORCH"
}

test "holding Enter on Hint only shows the word, and a fresh press plays it" {
  set_time_limit(10m)
  tab = still(open_with_save(first_words(fern_dries_out, 19)))
  tab.focus("Hint, 3 left")
  tab.key_down("enter")
  for _ in 0..4 { tab.key_repeat("enter") }
  tab.key_up("enter")
  expect word_shown(tab) == "PANELIST" and status_shown(tab).starts_with("30 points")
  expect tab.texts(css(".turn h2, .score")) == ["Turn 20 of 20", "Score 966"]
  expect tab.is_enabled("Hint, 2 left")
  tab.press("enter")
  expect tab.texts(css(".ending .total dd")) == ["1466"]
}

test "holding down Ctrl+Z, or Enter on the button, takes back one word" {
  set_time_limit(120s)
  tab = open_first_nest()
  play_words(tab, ["torch", "par"])
  keys: List<Text> = if each(false, true) { ["enter"] } else { ["control", "z"] }
  tab.focus("Take back")
  for key in keys { tab.key_down(key) }
  tab.key_repeat(keys[keys.size - 1])
  for key in keys { tab.key_up(key) }
  expect word_shown(tab) == ""
  expect standing(tab) == "Turn 2 of 20, Score 24, TORCH"
}

test "wherever the focus is, holding Enter does nothing more than its press did" {
  set_time_limit(10m)
  tab = still(open_first_nest())
  for stop in 0..tab.count(css("button, [tabindex='0']")) {
    store_game(tab, first_words(three_words, 1))
    tab.press("escape")
    type_letters(tab, "par")
    for _ in 0..stop { tab.press("tab") }
    tab.key_down("enter")
    pressed = (tab.screen(), tab.stored(:local, game_key))
    for _ in 0..2 {
      tab.key_repeat("enter")
      expect (tab.screen(), tab.stored(:local, game_key)) == pressed
    }

    tab.key_up("enter")
  }
}

test "an Enter that was down before the word was traced doesn't play it" {
  set_time_limit(120s)
  tab = open_first_nest()
  tab.key_down("enter")
  click_each(tab, Game(1), torch())
  tab.click(css("h1"))
  for _ in 0..2 {
    tab.key_repeat("enter")
    expect word_shown(tab) == "TORCH"
    tab.focus(canvas)
  }
}

// The handlers and the drawing aren't proved to be free of panics. Any panic fails this test, and
// so does breaking one of the session's claims.
test "after any jumble of drags, keys and turns, a reload brings back the same game" {
  set_time_limit(10m)
  var rng = random.new(each(0..2))
  tab = open_first_nest()
  keys = ["e", "t", "a", "s", "3", "enter", "escape", "backspace", "left", "right"]
  for _ in 0..12 {
    tab.point_at(canvas, 200.0 + 500.0 * rng.float(), 100.0 + 500.0 * rng.float())
    tab.pointer_down()
    for _ in 0..rng.below(5) {
      match rng.below(4) {
        0 => tab.point_at(canvas, 900.0 * rng.float(), 750.0 * rng.float())
        1 => tab.press(keys[rng.below(keys.size)])
        2 => wait(500ms)
        else => {
          tab.press("escape")
          type_letters(tab, ["rap", "ton", "sea", "ore"][rng.below(4)])
          tab.press("enter")
        }
      }
    }

    tab.pointer_up()
  }

  wait_for_foam()
  before = tab.texts(css(".bubbles li, .words li, .eggs li, .score"))
  tab.reload()
  expect tab.texts(css(".bubbles li, .words li, .eggs li, .score")) == before
}

// What a person does with the page, for the page tests to share.
import json
import test_tabs { BrowserTab, css, open_blank_tab, wait }
import ./browser_storage { game_key, store_game }
import ./camera { Camera }
import ./game { Game }
import ./players { first_words }
import ./save { Save }
import ./vector { Vector }

pub const canvas = css("canvas")

// This is nest 1 only if nothing has been saved yet. Otherwise it's another tab on the same game.
pub fn open_first_nest() -> BrowserTab { opened(open_blank_tab()) }

pub fn open_nest(nest_number: Int) -> BrowserTab {
  tab = open_first_nest()
  start_nest(tab, nest_number)
  tab
}

// Opens the page with this game already saved.
pub fn open_with_save(kept: Save) -> BrowserTab { open_with_text(json.encode(kept)) }

// The same, for a save that's damaged or is from an earlier version.
pub fn open_with_text(text: Str) -> BrowserTab {
  tab = open_blank_tab()
  tab.store(:local, game_key, text)
  opened(tab)
}

fn opened(tab: BrowserTab) -> BrowserTab {
  tab.set_frame_rate(4)
  tab.visit("/")
  tab
}

// With reduced motion, a turn's result and the card are there at once.
pub fn still(tab: BrowserTab) -> BrowserTab {
  tab.set_reduced_motion(true)
  tab
}

pub fn start_nest(tab: BrowserTab, nest_number: Int) {
  tab.click("New nest")
  tab.type(css("dialog input"), "{nest_number}")
  tab.click("Start")
}

// Where the middle of a cell is on the canvas, or a point that's `offset` from it.
pub fn pixel_of(tab: BrowserTab, position: Game, cell: Int, offset: Vector = Vector {}) -> Vector {
  box = tab.bounding_box(canvas)
  view_of_nest = Camera.framing(position.foam, Vector(box.width, box.height))
  view_of_nest.on_canvas(position.board.shapes[cell].middle() + offset)
}

pub fn point_at(tab: BrowserTab, position: Game, cell: Int) {
  pixel = pixel_of(tab, position, cell)
  tab.point_at(canvas, pixel.x, pixel.y)
}

// This leaves the button down.
pub fn drag_through(tab: BrowserTab, position: Game, cells: [Int]) {
  for i, cell in cells {
    point_at(tab, position, cell)
    if i == 0 { tab.pointer_down() }
  }
}

pub fn click_each(tab: BrowserTab, position: Game, cells: [Int]) {
  for cell in cells {
    drag_through(tab, position, [cell])
    tab.pointer_up()
  }
}

pub fn type_letters(tab: BrowserTab, letters: Str) {
  for letter in letters.chars { tab.press("{letter}") }
}

pub fn wait_for_foam() { wait(1750ms) }

// Plays the word that has already been typed or tapped.
pub fn play_chosen_word(tab: BrowserTab) {
  tab.press("enter")
  wait_for_foam()
}

pub fn play_word(tab: BrowserTab, word: Str) {
  type_letters(tab, word)
  play_chosen_word(tab)
}

pub fn play_words(tab: BrowserTab, words: [Str]) {
  for word in words { play_word(tab, word) }
}

// Loads the game as it was before its last turn, and plays that turn by hand.
pub fn play_last_word(tab: BrowserTab, whole: Save, takes_hint: Bool = false) {
  last = whole.traces.size - 1
  kept = first_words(whole, last)
  store_game(tab, kept)
  if takes_hint {
    for label in ["Hint, 3 left", "Clear"] { tab.click(label) }
  }

  click_each(tab, kept.replayed(), whole.traces[last])
  tab.click("Whip")
}

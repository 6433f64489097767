// What a person does with the page, for the page tests to share.
import test_tabs { BrowserTab, css, open_blank_tab, wait }
import ./browser_storage { game_key, store_game }
import ./camera { Camera }
import ./game { Game }
import ./save { Save }
import ./used_hints { UsedHints }
import ./vector { Vector }

pub const canvas = css("canvas")

pub fn open_first_nest() -> BrowserTab {
  tab = open_blank_tab()
  tab.set_frame_rate(4)
  tab.visit("/")
  tab
}

pub fn open_nest(nest_number: Int) -> BrowserTab {
  tab = open_first_nest()
  tab.click("New nest")
  tab.type(css("dialog input"), "{nest_number}")
  tab.click("Start")
  tab
}

pub fn open_saved(position: Game) -> BrowserTab {
  tab = open_first_nest()
  store_game(tab, Save.of(position, UsedHints {}))
  tab
}

// Opens the page with this text already saved.
pub fn open_with_save(text: Str) -> BrowserTab {
  tab = open_blank_tab()
  tab.set_frame_rate(4)
  tab.store(:local, game_key, text)
  tab.visit("/")
  tab
}

// Where the middle of a cell is on the canvas, or a point that's `offset` from it.
pub fn pixel_of(tab: BrowserTab, position: Game, cell: Int, offset: Vector = Vector {}) -> Vector {
  box = tab.bounding_box(canvas)
  view_of_nest = Camera.framing(position.foam, Vector(box.width, box.height))
  view_of_nest.on_canvas(position.board.shapes[cell].middle() + offset)
}

pub fn point_at(tab: BrowserTab, position: Game, cell: Int) {
  pixel = pixel_of(tab, position, cell)
  tab.point_at(canvas, pixel.x, pixel.y)
}

// This leaves the button down.
pub fn drag_through(tab: BrowserTab, position: Game, cells: [Int]) {
  for i, cell in cells {
    point_at(tab, position, cell)
    if i == 0 { tab.pointer_down() }
  }
}

pub fn click_each(tab: BrowserTab, position: Game, cells: [Int]) {
  for cell in cells {
    drag_through(tab, position, [cell])
    tab.pointer_up()
  }
}

pub fn type_letters(tab: BrowserTab, letters: Str) {
  for letter in letters.chars { tab.press("{letter}") }
}

pub fn wait_for_foam() { wait(1750ms) }

pub fn play_word(tab: BrowserTab, word: Str) {
  type_letters(tab, word)
  tab.press("enter")
  wait_for_foam()
}

// Loads the game as it was before its last turn, and plays that turn by hand.
pub fn play_last_word(tab: BrowserTab, whole: Save, takes_hint: Bool = false) {
  last = whole.traces.size - 1
  kept = Save { ..whole, traces: whole.traces[..last] }
  store_game(tab, kept)
  if takes_hint {
    for label in ["Hint, 3 left", "Clear"] { tab.click(label) }
  }

  click_each(tab, kept.replayed(), whole.traces[last])
  tab.click("Whip")
}

// With reduced motion, the result card is there at once.
pub fn open_still_tab() -> BrowserTab {
  tab = open_first_nest()
  tab.set_reduced_motion(true)
  tab
}

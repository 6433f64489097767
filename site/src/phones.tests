// The page on small screens, where a finger is the only way to get about.
import test_tabs { BrowserTab, css, open_blank_tab, wait }
import ./browser_storage { store_game }
import ./hands { open_first_nest, type_letters }
import ./players { fern_dries_out, first_words }
import ./readings { word_shown }

with test_tabs

// The tray is in view, or a few swipes up from the window's bottom right corner get to it.
fn expect_tray_in_reach(width: Int, height: Int) {
  tab = open_first_nest()
  tab.resize(width, height)
  (x, y) = (F64(width - 20), F64(height - 20))
  for _ in 0..3 {
    if tray_bottom(tab) <= F64(height) { break }
    scrolled = -tab.bounding_box(css("html")).y
    tab.finger_down(css("html"), x, scrolled + y)
    tab.finger_move(css("html"), x, scrolled + 10.0)
    tab.finger_up()
    wait(500ms)
  }

  expect tray_bottom(tab) <= F64(height)
}

fn tray_bottom(tab: BrowserTab) -> F64 {
  box = tab.bounding_box(css(".tray"))
  box.y + box.height
}

test "a phone that's on its side can be scrolled to the word and its buttons" {
  set_time_limit(120s)
  expect_tray_in_reach(750, 342)
}

test "a finger can get to the tray in a window of any shape" {
  set_time_limit(5m)
  expect_tray_in_reach(each(360, 667, 859, 932), each(280, 380, 450, 640))
}

test "on a phone, the buttons come before all of the panel's lists" {
  set_time_limit(120s)
  tab = open_first_nest()
  tab.resize(360, 640)
  buttons = tab.bounding_box(css("aside footer"))
  for list in tab.bounding_boxes(css("aside section")) { expect buttons.y < list.y }
}

fn expect_whole_bar(tab: BrowserTab, width: Int) {
  expect not tab.overflows_horizontally(css("html"))
  expect not tab.overflows_horizontally(css(".word-bar p"))
  parts = tab.bounding_boxes(css(".word-bar > *"))
  expect parts.size == 5
  for i, part in parts {
    expect 0.0 <= part.x and part.x + part.width <= F64(width) and part.width >= 32.0
    expect not parts[..i].any(other => other.overlaps(part))
  }
}

// A touch screen has larger buttons, and no listed word is wider than WOODWORM.
test "the bar has room for its buttons and for any eight-letter word, on a phone of any size" {
  set_time_limit(5m)
  tab = open_blank_tab()
  if each(false, true) { tab.add_touch_screen() }
  tab.set_frame_rate(4)
  store_game(tab, first_words(fern_dries_out, 3))
  tab.visit("/")
  for word in ["", "grandams", "woodworm"] {
    tab.press("escape")
    type_letters(tab, word)
    expect word_shown(tab) == word.upper_ascii()
    for (width, height) in [
      (320, 568), (360, 640), (412, 915), (490, 800), (480, 320), (667, 375),
    ] {
      tab.resize(width, height)
      expect_whole_bar(tab, width)
    }
  }
}

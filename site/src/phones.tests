// The page on small screens, where a finger is the only way to get about.
import test_tabs { BrowserTab, css, wait }
import ./hands { open_first_nest }

with test_tabs

// The tray is in view, or a few swipes up from the window's bottom right corner get to it.
fn expect_tray_in_reach(width: Int, height: Int) {
  tab = open_first_nest()
  tab.resize(width, height)
  (x, y) = (F64(width - 20), F64(height - 20))
  for _ in 0..3 {
    if tray_bottom(tab) <= F64(height) { break }
    scrolled = -tab.bounding_box(css("html")).y
    tab.finger_down(css("html"), x, scrolled + y)
    tab.finger_move(css("html"), x, scrolled + 10.0)
    tab.finger_up()
    wait(500ms)
  }

  expect tray_bottom(tab) <= F64(height)
}

fn tray_bottom(tab: BrowserTab) -> F64 {
  box = tab.bounding_box(css(".tray"))
  box.y + box.height
}

test "a phone that's on its side can be scrolled to the word and its buttons" {
  set_time_limit(120s)
  expect_tray_in_reach(750, 342)
}

test "a finger can get to the tray in a window of any shape" {
  set_time_limit(5m)
  expect_tray_in_reach(each(360, 667, 859, 932), each(280, 380, 450, 640))
}

test "on a phone, the buttons come before all of the panel's lists" {
  set_time_limit(120s)
  tab = open_first_nest()
  tab.resize(360, 640)
  buttons = tab.bounding_box(css("aside footer"))
  for list in tab.bounding_boxes(css("aside section")) { expect buttons.y < list.y }
}

import test_tabs { css, wait }
import ./hands { open_first_nest, play_word }

with test_tabs

test "one Enter too many on New nest doesn't throw the game away" {
  set_time_limit(120s)
  tab = open_first_nest()
  play_word(tab, "torch")
  tab.press_in("New nest", "enter")
  wait(1s)
  tab.press("enter")
  expect tab.texts(css(".words li")) == ["TORCH"]
}

import test_tabs { css, role, wait }
import ./browser_storage { game_key }
import ./hands { open_first_nest, play_word }

with test_tabs

test "one Enter too many on New nest doesn't throw the game away" {
  set_time_limit(120s)
  tab = open_first_nest()
  play_word(tab, "torch")
  tab.press_in("New nest", "enter")
  wait(1s)
  tab.press("enter")
  expect tab.texts(css(".words .spelling")) == ["TORCH"]
}

test "wherever the focus is, pressing one key over and over keeps the game" {
  set_time_limit(5m)
  (tab, key) = (open_first_nest(), each("enter", "space"))
  play_word(tab, "torch")
  for stop in 0..tab.count(css("button:enabled, [tabindex='0']")) {
    tab.reload()
    for _ in 0..=stop { tab.press("tab") }
    is_on_take_back = tab.is_focused(role(:button, "Take back"))
    (words, kept) = (tab.count(css(".words li")), tab.stored(:local, game_key))
    for _ in 0..3 {
      tab.press(key)
      wait(1s)
    }

    // That button is there to undo a word for each press, and no more.
    if is_on_take_back {
      expect tab.count(css(".words li")) == max(words - 3, 0)
      tab.store(:local, game_key, kept)
    }

    expect tab.texts(css(".words .spelling")).first() == "TORCH"
  }
}

test "Start has the focus if there's no game to lose, and otherwise it's one Tab away" {
  set_time_limit(120s)
  tab = open_first_nest()
  tab.click("New nest")
  expect tab.is_focused("Start")
  tab.press("escape")
  play_word(tab, "torch")
  tab.click("New nest")
  for key in ["tab", "enter"] { tab.press(key) }
  expect tab.texts(css(".turn h2")) == ["Turn 1 of 20"]
}

import test_tabs
import ./hands { open_first_nest }

with test_tabs

test "the page opens on a nest" {
  set_time_limit(120s)
  tab = open_first_nest()
  expect tab.name_of(hands.canvas) == "A foam nest of 46 bubbles"
}

test "sound stays off once it's turned off" {
  set_time_limit(120s)
  tab = open_first_nest()
  tab.click("Turn sound off")
  tab.reload()
  expect tab.is_visible("Turn sound on")
}

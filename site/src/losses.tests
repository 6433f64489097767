// What the page says when a saved game doesn't come back whole.
import test_tabs { BrowserTab, css }
import ./hands { open_first_nest, open_with_save, play_word, status_shown }

with test_tabs

const one_dropped = "Your saved game couldn't be followed to its end, so its last word was dropped."

const two_dropped =
  "Your saved game couldn't be followed to its end, so its last 2 words were dropped."

const unreadable = "Your saved game couldn't be read, so this is a new nest."
const usual_advice = "Each letter of a word whips up one more bubble."

const kraut_and_radish =
  `{"nest_number":159,"traces":[[43,11,45,21,35],[38,39,12,29,19,25]],` + `"hinted_turns":[]}`

fn whereabouts(tab: BrowserTab) -> Text {
  (tab.texts(css(".turn h2")) + tab.texts(css(".record"))).join(". ")
}

test "a save that played a word that's no longer listed says what was dropped, until play goes on" {
  set_time_limit(120s)
  tab = open_with_save(kraut_and_radish)
  for _ in 0..2 {
    expect whereabouts(tab) == "Turn 1 of 20. This is nest 159."
    expect status_shown(tab) == two_dropped
    tab.reload()
  }

  play_word(tab, "saint")
  tab.reload()
  expect whereabouts(tab) == "Turn 2 of 20. This is nest 159." and status_shown(tab) == usual_advice
}

test "a save with one illegal move says so, and is otherwise the game without that move" {
  set_time_limit(120s)
  (ending, said) = each((",[0,0,0]", one_dropped), ("", usual_advice))
  tab = open_with_save(
    `{"nest_number":1,"traces":[[9,19,12,27,30],[11,33,22]` + ending + `],"hinted_turns":[0]}`
  )
  expect whereabouts(tab) == "Turn 3 of 20. This is nest 1." and tab.is_enabled("Hint, 2 left")
  expect tab.texts(css(".words li")) == ["TORCH", "PAR"] and status_shown(tab) == said
}

test "a save that can't be read says so, but a first visit doesn't" {
  set_time_limit(120s)
  newcomer = open_first_nest()
  expect status_shown(newcomer) == "{usual_advice} Can you find TOADS?"
  newcomer.close()
  tab = open_with_save(`{"nest_nu`)
  expect whereabouts(tab) == "Turn 1 of 20. This is nest 1." and status_shown(tab) == unreadable
}

import test_tabs { css }
import ./browser_storage { game_key, records_key, records_text, stored_records }
import ./hands {
  open_first_nest, open_with_save, play_last_word, play_word, start_nest, still, wait_for_foam,
}
import ./players { all_dry_out, fern_dries_out }
import ./readings { card, chase }

with test_tabs

test "opening a finished save sets no record, and nor does abandoning a game" {
  set_time_limit(5m)
  tab = open_with_save(fern_dries_out)
  expect card(tab) == "1026 470 1496"
  tab.click("Try this nest again")
  play_word(tab, "dosages")
  for label in ["New nest", "Start"] { tab.click(label) }
  expect stored_records(tab).is_empty()
}

test "a nest's first finish is a new record, as is a higher one, but not a tie or a lower one" {
  set_time_limit(10m)
  tab = still(open_first_nest())
  for (takes_hint, said) in [
    (true, "996 470 1466 New record!"),
    (false, "1026 470 1496 New record!"),
    (false, "1026 470 1496 Your record in this nest is 1496."),
    (true, "996 470 1466 Your record in this nest is 1496."),
  ] {
    play_last_word(tab, fern_dries_out, takes_hint: takes_hint)
    expect card(tab) == said
  }

  expect stored_records(tab) == ["2 1496 5"]
}

test "another tab and a reload give the record, without calling it new" {
  set_time_limit(5m)
  (tab, other) = (still(open_first_nest()), still(open_first_nest()))
  play_last_word(tab, all_dry_out)
  expect card(tab) == "57 0 57 New record!"
  expect card(other) == "57 0 57 Your record in this nest is 57."
  tab.reload()
  expect card(tab) == card(other)
}

test "a tab that has missed another's records neither loses them nor lowers them" {
  set_time_limit(5m)
  tab = still(open_first_nest())
  (theirs, said, left) = each(
    (u32(56), "New record!", "36 57 0"),
    (u32(57), "Your record in this nest is 57.", "36 57 5"),
  )
  tab.store(:local, records_key, records_text([(2, 900), (36, theirs)]), is_heard: false)
  play_last_word(tab, all_dry_out)
  expect card(tab) == "57 0 57 {said}" and stored_records(tab) == ["2 900 5", left]
}

test "a game is compared with its nest's record, which a damaged save doesn't touch" {
  set_time_limit(10m)
  tab = still(open_first_nest())
  play_last_word(tab, fern_dries_out)
  tab.click("Try this nest again")
  expect chase(tab) == ["Record 1496"]
  play_word(tab, "dosages")
  expect chase(tab) == ["Record 1496", "Level with your record"]

  start_nest(tab, 2)
  for label in ["Hint, 3 left", "Clear"] { tab.click(label) }
  play_word(tab, "dosages")
  expect chase(tab) == ["Record 1496", "27 behind your record"]

  tab.store(:local, game_key, `{"nest_nu`)
  tab.reload()
  expect tab.has_text(css(".about-nest"), "This is nest 1.") and chase(tab).is_empty()
  expect stored_records(tab) == ["2 1496 5"]
}

test "while the last word's foam settles, the record is still the one that it beats" {
  set_time_limit(5m)
  tab = open_first_nest()
  has_record = each(false, true)
  if has_record { tab.store(:local, records_key, records_text([(36, 40)])) }
  play_last_word(tab, all_dry_out)
  expect stored_records(tab) == ["36 57 0"] and tab.is_visible("Turn 18 of 20")

  // That record's game had just one word, of one point.
  expect chase(tab).join(", ") == if has_record { "Record 40, 56 ahead of your record" } else { "" }
  wait_for_foam()
  expect chase(tab).is_empty()
}

type Spoiling = before_opening | heard | unheard

test "records that can't be read are started afresh by the next finished game, even the same one" {
  set_time_limit(10m)
  (tab, spoiling) = (still(open_first_nest()), each(Spoiling.all))
  play_last_word(tab, all_dry_out)
  tab.store(:local, records_key, `{"by_ne`, is_heard: spoiling == :heard)
  if spoiling == :before_opening { tab.reload() }
  play_last_word(tab, all_dry_out)
  expect card(tab) == "57 0 57 New record!" and stored_records(tab) == ["36 57 0"]
}

test "the best count of tadpoles outlasts a worse game, and records that can't be read" {
  set_time_limit(10m)
  tab = still(open_first_nest())
  for whole in [fern_dries_out, all_dry_out] { play_last_word(tab, whole) }
  footer = "This is nest 36. Your best is 5 tadpoles."
  expect tab.texts(css(".ending h2, .about-nest")) == ["No tadpoles", footer]
  tab.store(:local, records_key, "?")
  tab.reload()
  expect card(tab) == "57 0 57" and tab.texts(css(".about-nest")) == [footer]
}

import json
import test_tabs { BrowserTab, css, wait }
import ./browser_storage { records_key, records_text }
import ./hands { open_first_nest, open_with_save, play_last_word, play_word, still }
import ./players { all_dry_out, fern_dries_out }
import ./readings { card }
import ./records { Record, Records }

with test_tabs

const none_yet = "There are none yet. Play a nest to its end, and your score becomes its record."

const unreadable =
  "Your records couldn't be read. The next game that you finish starts them afresh."

// The list's rows, or what it says in their place.
fn listed(tab: BrowserTab) -> List<Text> {
  tab.click("Records")
  lines = tab.texts(css("dialog :is(tbody tr, p)"))
  tab.click("Close")
  lines
}

test "an empty list says how to earn a record, and a finished save doesn't fill it" {
  set_time_limit(5m)
  expect listed(open_with_save(fern_dries_out)) == [none_yet]
}

test "every tab lists the finished nests, and Play asks first only if a game is under way" {
  set_time_limit(10m)
  tab = still(open_first_nest())
  play_last_word(tab, fern_dries_out)
  other = still(open_first_nest())
  expect listed(other) == ["2 1496 5 Play"]
  play_last_word(tab, all_dry_out)
  expect card(tab) == "57 0 57 New record!"
  expect listed(other) == ["2 1496 5 Play", "36 57 0 Play"] and listed(tab) == listed(other)
  other.close()

  for label in ["Records", "Play nest 2"] { tab.click(label) }
  expect tab.count(css("dialog")) == 0 and tab.has_text(css(".about-nest"), "This is nest 2.")
  play_word(tab, "dosages")
  for label in ["Records", "Play nest 36"] { tab.click(label) }
  expect tab.is_visible("This ends the game that you're playing.")
  for label in ["Cancel", "Close"] { tab.click(label) }
  expect tab.texts(css(".words .spelling")) == ["DOSAGES"]

  for label in ["Records", "Play nest 36", "Start"] { tab.click(label) }
  expect tab.count(css("dialog")) == 0 and tab.has_text(css(".about-nest"), "This is nest 36.")
  expect tab.is_visible("Turn 1 of 20")
}

test "one Enter too many on Play doesn't throw the game away" {
  set_time_limit(120s)
  tab = open_first_nest()
  tab.store(:local, records_key, records_text([(7, 900)]))
  play_word(tab, "torch")
  tab.click("Records")
  tab.press_in("Play nest 7", "enter")
  for _ in 0..3 {
    wait(1s)
    tab.press("enter")
  }

  expect tab.texts(css(".words .spelling")) == ["TORCH"]
}

test "the list says when the records can't be read, and the game goes on" {
  set_time_limit(10m)
  tab = still(open_first_nest())
  play_word(tab, "torch")
  sound = `{"by_nest":[[1,{"score":900,"tadpoles":5,"word_points":[1]}]]}`
  spoiled: List<Text> = [
    "",
    `{}`,
    `{"by_ne`,
    sound.replace("[[1", "[[0"),
    sound.replace("900", "-9"),
  ]
  for text in spoiled {
    tab.store(:local, records_key, sound)
    expect tab.is_visible("Record 900")
    tab.store(:local, records_key, text)
    expect listed(tab) == [unreadable] and not tab.is_visible("Record 900")
  }

  tab.reload()
  play_word(tab, "par")
  expect listed(tab) == [unreadable] and tab.is_visible("Score 29")
  play_last_word(tab, all_dry_out)
  expect listed(tab) == ["36 57 0 Play"]
}

test "with a record in every nest, ten are listed, the rest are kept, and the list fits a phone" {
  set_time_limit(10m)
  var all = Records()
  for nest_number in reverse 1..=9999 {
    score = u32(if nest_number % 2500 == 0 { 1900 } else { nest_number % 1000 })
    _ = all.offer(nest_number, Record { score, tadpoles: 6, word_points: List.filled(20, u32(72)) })
  }

  tab = still(open_first_nest())
  tab.store(:local, records_key, json.encode(all))
  play_last_word(tab, all_dry_out)
  expect card(tab) == "57 0 57 New record!"
  tab.reload()
  expect card(tab) == "57 0 57 Your record in this nest is 57."
  expect listed(tab)
    == [2500, 5000, 7500].map(nest => "{nest} 1900 6 Play")
      + [999, 1999, 2999, 3999, 4999, 5999, 6999].map(nest => "{nest} 999 6 Play")
  expect json.decode<Records>(tab.stored(:local, records_key) else "").by_nest.size == 9999

  tab.resize(320, 568)
  tab.click("Records")
  expect not tab.overflows_horizontally(css("dialog, dialog div"))
}

import test_tabs { css }
import ./game { Game }
import ./hands { click_each, open_first_nest, open_nest, play_word }
import ./readings { status_shown }

with test_tabs

test "a tapped chain that spells no word gets the right advice at each length" {
  set_time_limit(120s)
  (tab, position) = (open_first_nest(), Game(1))
  for i, bubble in position.board.chains_for("fguaclipoon")[0] {
    click_each(tab, position, [bubble])
    advice = match i + 1 {
      1..=2 => "Go on to a bubble that shares a wall with this one."
      3..=8 => "That isn't a word yet."
      else => "The frog only knows words of up to eight letters."
    }

    expect status_shown(tab) == advice
  }
}

test "a slur is refused like any other word that isn't listed" {
  set_time_limit(120s)
  tab = open_nest(159)
  play_word(tab, "kraut")
  expect status_shown(tab) == "KRAUT isn't in the frog's word list."
  expect tab.texts(css(".turn h2")) == ["Turn 1 of 20"]
  play_word(tab, "saint")
  expect tab.texts(css(".words .spelling")) == ["SAINT"]
}

import test_tabs { BrowserTab, wait }
import ./badges { read_badges }
import ./game { Game }
import ./hands { open_nest, open_saved, play_word, type_letters }
import ./players { after_words, play_through }

with test_tabs

fn badges_shown(tab: BrowserTab, position: Game) -> List<Text> {
  tab.resize(1280, 800, pixel_ratio: 2.0)
  wait(300ms)
  read_badges(tab, position)
}

test "each egg's badge has its safety, and what a word would change that to" {
  set_time_limit(5m)
  before = after_words(1, ["torch"])
  tab = open_saved(before)
  type_letters(tab, "par")
  expect badges_shown(tab, before) == ["2", "2", "2", "1→2", "1", "2"]
  play_word(tab, "")
  expect badges_shown(tab, after_words(1, ["torch", "par"])) == ["2", "2", "2", "2", "1", "2"]
}

test "the badges are right for a deep egg, and for one that's in the air" {
  set_time_limit(5m)
  deep = after_words(252, ["ape"])
  expect badges_shown(open_saved(deep), deep) == ["3", "2", "2", "2", "2", "2"]
  bare = after_words(46, ["rifle", "wager", "crops"])
  expect badges_shown(open_saved(bare), bare) == ["2", "2", "1", "2", "1", "0"]
}

test "an egg that has dried out has no badge, and the others keep their own" {
  set_time_limit(5m)
  position = play_through(94, :shortest).first_where(game => game.living_eggs() < 6)
    else panic("no egg was lost")
  expect badges_shown(open_saved(position), position)
    == position.eggs.map(egg => if egg.is_alive() { "{egg.safety()}" } else { "" })
}

// test/few_words.sh runs these, on a copy of the page that only knows the frog's own words,
// and one that she won't suggest.
import test_tabs { BrowserTab, css, wait }
import ./game { Game, Turn }
import ./hands {
  click_each, open_first_nest, open_nest, play_chosen_word, play_word, still, type_letters,
}
import ./readings { color_near, status_shown, word_shown }
import ./vector { Vector }
import ./words { pond_words }

with test_tabs

// FOAM is in nest 5, and playing it leaves no word.
fn first_turn() -> Turn { Game(5).play(Game(5).board.chains_for("foam")[0]) }

fn frogs_word(turn: Turn) -> Text { turn.after.board.spell(turn.relettered).utf8_lossy() }

fn bubbles_shown(tab: BrowserTab) -> List<Text> { tab.texts(css(".bubbles li")) }

// The bubbles that are green in the middle.
fn glowing(tab: BrowserTab, position: Game) -> List<Int> {
  List.filled_by(position.board.letters.size, bubble => bubble).filter(bubble => {
    seen = color_near(tab, position, bubble, Vector {})
    seen.g > seen.r + 15 and seen.g > seen.b + 30
  })
}

test "the frog reletters for free, says so, and lights up her word" {
  set_time_limit(120s)
  (tab, turn) = (open_nest(5), first_turn())
  expect pond_words.has(frogs_word(turn))
  play_word(tab, "foam")
  said = "No word was left, so the frog relettered {frogs_word(turn).size} bubbles for free."
  expect status_shown(tab).ends_with(said)
  expect tab.texts(css(".turn h2")) == ["Turn 2 of 20"] and tab.is_enabled("Hint, 3 left")
  expect glowing(tab, turn.after) == turn.relettered.sorted()
  wait(2s)
  expect glowing(tab, turn.after).is_empty()
  type_letters(tab, frogs_word(turn))
  expect tab.is_enabled("Whip")
}

test "she lights up her word with reduced motion too" {
  set_time_limit(120s)
  (tab, turn) = (still(open_nest(5)), first_turn())
  play_word(tab, "foam")
  expect glowing(tab, turn.after) == turn.relettered.sorted()
}

test "a turn tells the player the same things with reduced motion as without" {
  set_time_limit(5m)
  nest_number = each(1..=3)
  position = Game(nest_number)
  word = pond_words.first_where(it => position.board.can_trace(it)) else panic("there's no word")
  trace = position.board.chains_for(word)[0]
  after = position.play(trace).after
  told = [false, true].map(is_reduced => {
    tab = open_nest(nest_number)
    tab.set_reduced_motion(is_reduced)
    click_each(tab, position, trace)
    play_chosen_word(tab)
    seen = (tab.screen(), glowing(tab, after))
    tab.close()
    seen
  })

  expect told[0] == told[1]
}

test "her word is still there after a reload, and so is the turn that plays it" {
  set_time_limit(120s)
  (tab, word) = (open_nest(5), frogs_word(first_turn()))
  for next in ["foam", word] {
    play_word(tab, next)
    before = bubbles_shown(tab)
    tab.reload()
    expect bubbles_shown(tab) == before and not before.is_empty()
  }

  expect tab.texts(css(".words .spelling")) == ["FOAM", word.upper_ascii()]
}

test "a nest that's dealt with no word gets one before its first turn" {
  set_time_limit(120s)
  word = pond_words.first_where(it => Game(1).board.can_trace(it)) else panic("there's no word")
  tab = open_first_nest()
  expect tab.texts(css(".turn h2")) == ["Turn 1 of 20"]
  play_word(tab, word)
  expect tab.texts(css(".words .spelling")) == [word.upper_ascii()]
}

test "with no word that's fit to suggest, Hint says so, costs nothing and halves nothing" {
  set_time_limit(120s)
  tab = open_nest(8902)
  type_letters(tab, each("", "incest"))
  tab.click("Hint, 3 left")
  expect status_shown(tab) == "The frog has no word to suggest here, so no hint was used."
  expect word_shown(tab) == "" and tab.is_enabled("Hint, 3 left")
  play_word(tab, "incest")
  tab.reload()
  expect tab.texts(css(".words li")) == ["INCEST 36 points"] and tab.is_enabled("Hint, 3 left")
}

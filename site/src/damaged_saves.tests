// What the page does and says when a saved game doesn't come back whole.
import json
import test_tabs { BrowserTab, css, wait }
import ./browser_storage { game_key, store_game }
import ./game { Game }
import ./hands {
  open_first_nest, open_with_save, open_with_text, play_word, start_nest, type_letters,
}
import ./players { fern_dries_out, first_words, three_words }
import ./readings { status_shown, told_of_save, whereabouts }
import ./save { Save }

with test_tabs

const one_dropped = "Your saved game couldn't be followed to its end, so its last word was dropped."

const two_dropped =
  "Your saved game couldn't be followed to its end, so its last 2 words were dropped."

const unreadable = "Your saved game couldn't be read, so this is a new nest."
const usual_advice = "Each letter of a word whips up one more bubble."

const kraut_and_radish =
  `{"nest_number":159,"traces":[[43,11,45,21,35],[38,39,12,29,19,25]],` + `"hinted_turns":[]}`

test "a save that played a word that's no longer listed says what was dropped, until play goes on" {
  set_time_limit(120s)
  tab = open_with_text(kraut_and_radish)
  for _ in 0..2 {
    expect whereabouts(tab) == "Turn 1 of 20. This is nest 159."
    expect status_shown(tab) == two_dropped
    tab.reload()
  }

  play_word(tab, "saint")
  tab.reload()
  expect whereabouts(tab) == "Turn 2 of 20. This is nest 159." and status_shown(tab) == usual_advice
}

test "a save with one illegal move says so, and is otherwise the game without that move" {
  set_time_limit(120s)
  (ending, said) = each((",[0,0,0]", one_dropped), ("", usual_advice))
  tab = open_with_text(
    `{"nest_number":1,"traces":[[9,19,12,27,30],[11,33,22]` + ending + `],"hinted_turns":[0]}`
  )
  expect whereabouts(tab) == "Turn 3 of 20. This is nest 1." and tab.is_enabled("Hint, 2 left")
  expect tab.texts(css(".words .spelling")) == ["TORCH", "PAR"] and status_shown(tab) == said
}

test "a damaged save is followed as far as it makes sense, and play goes on from there" {
  set_time_limit(120s)
  tab = open_first_nest()
  torch = Game(1).board.chains_for("torch")[0]
  store_game(tab, Save { traces: [torch, [-1, 900, 2], torch] })
  tab.reload()
  play_word(tab, "par")
  tab.reload()
  expect tab.texts(css(".words .spelling")) == ["TORCH", "PAR"]
}

test "a save that can't be read says so, but a first visit doesn't" {
  set_time_limit(120s)
  newcomer = open_first_nest()
  expect status_shown(newcomer) == "{usual_advice} Can you find TOADS?"
  newcomer.close()
  tab = open_with_text(`{"nest_nu`)
  expect whereabouts(tab) == "Turn 1 of 20. This is nest 1." and status_shown(tab) == unreadable
}

// The page says this whether another tab saves the text or it's there on opening, and leaves it be.
fn expect_told_of(tab: BrowserTab, text: Str, said: List<Text>) {
  tab.store(:local, game_key, text)
  expect told_of_save(tab) == said
  tab.reload()
  expect told_of_save(tab) == said and tab.stored(:local, game_key) == text
}

test "wherever a save goes wrong, the player is told just how many of its words are missing" {
  set_time_limit(5m)
  (tab, kept) = (open_first_nest(), each(0..3))
  three_dropped =
    "Your saved game couldn't be followed to its end, so its last 3 words were dropped."
  (legal, next) = (three_words.traces[..kept], three_words.traces[kept])
  endings: List<(List<List<Int>>, List<Text>)> = [
    ([next[..2]], [one_dropped]),
    ([], []),
    ([[], next], [two_dropped]),
    ([[-1, 900, 2], next, next], [three_dropped]),
  ]
  for (ending, said) in endings {
    expect_told_of(tab, json.encode(Save { traces: legal + ending }), said)
    expect tab.count(css(".words li")) == kept
  }
}

test "the player is told of any save that can't be read" {
  set_time_limit(5m)
  tab = open_first_nest()
  for text in ["", "null", "[]", `{"nest_number":0}`, `{"nest_number":7,"traces":[[1,2,3],4]}`] {
    expect_told_of(tab, text, [unreadable])
  }
}

test "what's said goes by the save that's there now, whichever one another tab has replaced" {
  set_time_limit(5m)
  tab = open_first_nest()
  saves: List<(Text?, List<Text>)> = [
    (none, []),
    (json.encode(Save {}), []),
    (json.encode(Save { traces: [[]] }), [one_dropped]),
    (`{"nest_nu`, [unreadable]),
  ]
  for earlier in saves {
    for later in saves {
      for (text, said) in [earlier, later] {
        tab.store(:local, game_key, text)
        expect told_of_save(tab) == said
      }
    }
  }
}

test "a game that another tab spoils gives way to a new nest, which is then saved" {
  set_time_limit(120s)
  tab = open_with_save(first_words(three_words, 1))
  tab.store(:local, game_key, `{"nest_nu`)
  expect whereabouts(tab) == "Turn 1 of 20. This is nest 1." and told_of_save(tab) == [unreadable]
  play_word(tab, "torch")
  expect status_shown(tab).starts_with("TORCH split 5 bubbles")
  tab.reload()
  expect tab.texts(css(".words .spelling")) == ["TORCH"] and told_of_save(tab).is_empty()
}

test "taking a word back from a save that was cut short replaces the sentence, for good" {
  set_time_limit(120s)
  tab = open_with_save(Save { traces: three_words.traces[..2] + [[0, 0, 0]] })
  expect told_of_save(tab) == [one_dropped]
  tab.click("Take back")
  expect told_of_save(tab).is_empty() and status_shown(tab) == "PAR was taken back."
  tab.reload()
  expect told_of_save(tab).is_empty() and tab.texts(css(".words .spelling")) == ["TORCH"]
}

type Deed = look_around | start_word | play | take_hint | start_nest

test "the sentence stays until a word or a nest is begun, and comes back until something is saved" {
  set_time_limit(5m)
  (text, said) = each((`{"traces":[[]]}`, one_dropped), (`{"nest_nu`, unreadable))
  (tab, deed) = (open_with_text(text), each(Deed.all))
  match deed {
    :look_around => {
      for key in ["5", "escape", "backspace", "enter", "right"] { tab.press(key) }
      for label in ["How to play", "Got it", "New nest", "Cancel", "Turn sound off"] {
        tab.click(label)
      }

      wait(5s)
    }
    :start_word => for key in ["t", "escape"] { tab.press(key) }
    :play => play_word(tab, "torch")
    :take_hint => tab.click("Hint, 3 left")
    :start_nest => start_nest(tab, 1)
  }

  expect told_of_save(tab).has(said) == (deed == :look_around)
  tab.reload()
  expect told_of_save(tab).has(said) == (deed is :look_around | :start_word)
}

test "moves that come after the end are dropped too, and the result card says so" {
  set_time_limit(10m)
  verdict = "All but one! The frog is very proud."
  tab = open_with_save(Save { ..fern_dries_out, traces: fern_dries_out.traces + [[1], [2]] })
  type_letters(tab, "to")
  expect tab.texts(css(".ending [role=alert] p")) == [verdict, two_dropped]
  store_game(tab, fern_dries_out)
  expect tab.texts(css(".ending [role=alert] p")) == [verdict]
}

test "a save that played a word that the frog won't suggest comes back whole" {
  set_time_limit(120s)
  tab = open_with_text(`{"nest_number":8902,"traces":[[38,0,32,7,40,15]],"hinted_turns":[]}`)
  expect whereabouts(tab) == "Turn 2 of 20. This is nest 8902." and told_of_save(tab).is_empty()
  expect tab.texts(css(".score, .words .spelling")) == ["Score 36", "INCEST"]
}

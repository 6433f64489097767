import test_tabs { BrowserTab, css, wait }
import ./browser_storage { store_game }
import ./game { Game }
import ./hands { open_first_nest, open_nest, play_word, play_words, point_at, type_letters }
import ./players { after_words, play_through, save_of }
import ./readings { color_near, word_shown }

with test_tabs

// The bubbles' colors just below their letters, which are larger in larger bubbles.
fn tints(tab: BrowserTab, position: Game, bubbles: [Int]) -> List<Text> {
  wait(300ms)
  bubbles.map(bubble => {
    below = 0.29 * position.board.shapes[bubble].area().sqrt()
    seen = color_near(tab, position, bubble, Vector(0.0, below))
    if seen.r > seen.g + 15 and seen.g > seen.b + 30 { "amber" } else { "pale" }
  })
}

test "the oldest bubbles are amber, and tracing one passes the mark to the next" {
  set_time_limit(120s)
  tab = open_first_nest()
  expect tints(tab, Game(1), [0, 1, 2, 3, 4]) == ["amber", "amber", "amber", "pale", "pale"]
  type_letters(tab, "can")
  expect tints(tab, Game(1), [3, 4]) == ["amber", "pale"]
}

test "four bubbles are amber from turn 9, and five from turn 17" {
  set_time_limit(5m)
  (tab, history) = (open_first_nest(), play_through(2, :careless))
  for (turn, going) in [(8, 3), (9, 4), (16, 4), (17, 5)] {
    store_game(tab, save_of(history[turn - 1]))
    expect tints(tab, history[turn - 1], [0, 1, 2, 3, 4, 5])
      == List<Text>.filled_by(6, bubble => if bubble < going { "amber" } else { "pale" })
    expect tab.is_visible("The {going} oldest bubbles go after this turn.")
  }
}

test "the eggs that are too shallow have a red badge" {
  set_time_limit(120s)
  tab = open_first_nest()
  play_word(tab, "torch")
  wait(300ms)
  position = after_words(1, ["torch"])
  is_red = List.filled_by(6, egg => color_near(tab, position, 48 + egg, Vector(21.0, 15.0)).r > 180)
  expect is_red == [false, false, false, true, true, false]
}

test "an egg's ring shows the drop that it has lost" {
  set_time_limit(120s)
  tab = open_first_nest()
  play_words(tab, ["torch", "par"])
  wait(2s)
  position = after_words(1, ["torch", "par"])
  last_drop = Vector.at_angle(6.0) * 20.5
  is_full = List.filled_by(6, egg => color_near(tab, position, 48 + egg, last_drop).b > 200)
  expect is_full == [true, true, true, true, false, true]
}

// Whether there's a red arrow outside the first cell on the air's way to the egg.
fn shows_way_in(tab: BrowserTab, position: Game, egg: Int) -> Bool {
  wait(300ms)
  outermost = (position.eggs[egg].route else panic("there's no way in")).cells[0]
  outline = position.board.shapes[outermost]
  opening = outline.opening else panic("the way in doesn't start in the air")
  seen =
    color_near(tab, position, outermost, opening.place + opening.outward * 14.0 - outline.middle())
  seen.r > 220 and seen.g < 100
}

test "pointing at an egg shows where the air would get in" {
  set_time_limit(120s)
  tab = open_first_nest()
  expect not shows_way_in(tab, Game(1), 4)
  point_at(tab, Game(1), 46 + 4)
  expect shows_way_in(tab, Game(1), 4) and not shows_way_in(tab, Game(1), 3)
}

test "the keyboard can show where the air would get in too" {
  set_time_limit(120s)
  tab = open_first_nest()
  tab.press("5")
  expect shows_way_in(tab, Game(1), 4) and not shows_way_in(tab, Game(1), 3)
}

test "each egg's key shows what pointing at it does, hides it again, and leaves the word alone" {
  set_time_limit(5m)
  (tab, position) = (open_first_nest(), Game(1))
  type_letters(tab, "to")
  for egg in 0..position.eggs.size {
    for is_shown in [true, false] {
      tab.press("{egg + 1}")
      expect shows_way_in(tab, position, egg) == is_shown and word_shown(tab) == "TO"
    }

    point_at(tab, position, 46 + egg)
    expect shows_way_in(tab, position, egg)
  }
}

test "letters are drawn in their own bubbles: an I or a T has ink in its middle, and an O or a U has none" {
  set_time_limit(120s)
  (tab, position) = (open_first_nest(), Game(1))
  wait(300ms)
  for bubble, letter in position.board.letters {
    if letter is not 'i' | 't' | 'o' | 'u' { continue }
    is_inked = color_near(tab, position, bubble, Vector {}).g < 120
    expect is_inked == (letter is 'i' | 't')
  }
}

test "a sealed crack brings no red badge and no arrow, and a screen reader isn't told of air there" {
  set_time_limit(120s)
  tab = open_nest(252)
  play_word(tab, "ape")
  wait(300ms)
  described = tab.texts(css(".bubbles li"))
  below = described.find_where(text => text.starts_with("P, touching A C")) else panic("no such P")
  expect described[below] == "P, touching A C O O T, Fern"

  position = after_words(252, ["ape"])
  fern = 46 + 3
  expect color_near(tab, position, fern, Vector(21.0, 15.0)).r < 100

  // This is the crack above that P.
  for x in -8..=8 by 2 {
    expect color_near(tab, position, below, Vector(F64(x), -58.0)).g > 100
  }
}

// The limit on a gap's width, and the model in eye.tests, both rest on this.
test "the liquid is drawn about 5.5 deep round the cells" {
  set_time_limit(120s)
  (tab, position) = (open_first_nest(), Game(1))
  tab.resize(1400, 1100)
  wait(300ms)
  for cell, outline in position.board.shapes {
    opening = outline.opening else continue
    for depth in [4.0, 7.0] {
      point = opening.place + opening.outward * depth
      seen = color_near(tab, position, cell, point - outline.middle())
      expect (seen.r == 0x3f and seen.g == 0x8f and seen.b == 0x8b) == (depth < 5.5)
    }
  }
}

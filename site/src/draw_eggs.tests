import test_tabs { BrowserTab, wait }
import ./badges { is_badge, read_badges }
import ./board { Board }
import ./game { Game }
import ./hands { open_with_save, play_chosen_word, type_letters }
import ./players { Style, after_words, play_through, save_of }
import ./readings { color_near }
import ./save { Save }
import ./shape { share_wall }

with test_tabs

fn badges_shown(tab: BrowserTab, position: Game) -> List<Text> {
  tab.resize(1280, 800, pixel_ratio: 2.0)
  wait(300ms)
  read_badges(tab, position)
}

test "each egg's badge has its safety, and what a word would change that to" {
  set_time_limit(5m)
  before = after_words(1, ["torch"])
  tab = open_with_save(save_of(before))
  type_letters(tab, "par")
  expect badges_shown(tab, before) == ["2", "2", "2", "1→2", "1", "2"]
  play_chosen_word(tab)
  expect badges_shown(tab, after_words(1, ["torch", "par"])) == ["2", "2", "2", "2", "1", "2"]
}

test "the badges are right for a deep egg, and for one that's in the air" {
  set_time_limit(5m)
  deep = after_words(252, ["ape"])
  expect badges_shown(open_with_save(save_of(deep)), deep) == ["3", "2", "2", "2", "2", "2"]
  bare = after_words(46, ["rifle", "wager", "crops"])
  expect badges_shown(open_with_save(save_of(bare)), bare) == ["2", "2", "1", "2", "1", "0"]
}

test "an egg that has dried out has no badge, and the others keep their own" {
  set_time_limit(5m)
  position = play_through(94, :shortest).first_where(game => game.living_eggs() < 6)
    else panic("no egg was lost")
  expect badges_shown(open_with_save(save_of(position)), position)
    == position.eggs.map(egg => if egg.is_alive() { "{egg.safety()}" } else { "" })
}

fn expect_letters_uncovered(position: Game) {
  tab = open_with_save(save_of(position))
  wait(300ms)
  Board { letters, shapes } = position.board
  for bubble in 0..letters.size {
    for egg in letters.size..shapes.size {
      if not share_wall(shapes, bubble, egg) { continue }

      // This circle passes through the corners of a small letter.
      for step in 0..12 {
        offset = Vector.at_angle(F64(step) / 2.0) * 12.0
        expect not is_badge(color_near(tab, position, bubble, offset))
      }
    }
  }
}

test "a squeezed egg's badge doesn't cover the letter beside it" {
  set_time_limit(5m)
  traces: List<List<Int>> = [
    [16, 45, 26, 1, 27, 10], [39, 40, 48, 47, 43, 41, 42], [35, 34, 40, 3, 29, 9, 39],
    [43, 49, 26, 23, 21, 14], [47, 46, 45, 44, 40, 49, 51],
  ]
  expect_letters_uncovered(Save { nest_number: 2421, traces }.replayed())
}

// How near any letter comes to where a living egg's badge usually is.
fn room_for_badges(position: Game) -> F64 {
  Board { letters, shapes } = position.board
  var nearest = 1000.0
  for i, egg in position.eggs {
    if not egg.is_alive() { continue }
    badge = shapes[letters.size + i].middle() + Vector(14.0, 15.0)
    for outline in shapes[..letters.size] {
      nearest = min(nearest, outline.middle().distance_to(badge))
    }
  }

  nearest
}

test "no badge covers a letter, even on the most crowded turn of a game" {
  set_time_limit(10m)
  turns = play_through(each(19, 94), :longest).filter(position => not position.is_over())
  expect_letters_uncovered(turns.min_by(room_for_badges) else panic("there were no turns"))
}

test "a squeezed egg's ring is whole, and inside its cell" {
  set_time_limit(5m)
  traces: List<List<Int>> = [
    [9, 33, 35, 13, 42, 32], [40, 39, 31, 44, 45, 48], [44, 45, 35, 47, 9, 37],
    [50, 43, 39, 44, 35, 46], [51, 45, 48, 52, 57, 49, 40, 54], [38, 42, 50, 26, 49, 52, 41, 51],
  ]
  position = Save { nest_number: 130, traces }.replayed()
  tab = open_with_save(save_of(position))
  tab.resize(1280, 800, pixel_ratio: 2.0)
  wait(300ms)

  // Pearl has five drops and Fern has four. Each ray goes through the middle of a drop's arc.
  for (egg, drops) in [(0, 5), (3, 4)] {
    cell = position.board.letters.size + egg
    outline = position.board.shapes[cell]
    for drop in 0..5 {
      ray = List.filled_by(16, i => Vector.at_angle(1.85 + 1.04 * F64(drop)) * F64(8 + i))
      water = ray.filter(offset => {
        seen = color_near(tab, position, cell, offset)
        (seen.r, seen.g, seen.b) == (0x6f, 0xd6, 0xff)
      })

      expect water.is_empty() == (drop >= drops)
      expect water.all(offset => outline.contains(outline.middle() + offset))
    }
  }
}

test "all through a game, each ring is clear of its cell's walls and corners, and large enough to read" {
  set_time_limit(5m)
  for position in play_through(each(130, 2421), each(Style.all)) {
    for cell in position.board.shapes[position.board.letters.size..] {
      corners =
        cell.corners().flat_map(corner => [0.25, 0.5, 0.75].map(share => corner.part_way(share).0))
      reach = 22.5 * size_in(cell)
      expect reach > 10.0 and cell.edges.all(edge => edge.distance_to(cell.middle()) > reach)
      expect corners.all(point => point.distance_to(cell.middle()) > reach)
    }
  }
}

import test_tabs { BrowserTab, wait }
import ./game { Game }
import ./hands { open_with_save, play_last_word }
import ./players { holed_nest, tall_nest }
import ./readings { color_near }

with test_tabs

fn is_liquid_near(tab: BrowserTab, position: Game, egg: Int, offset: Vector) -> Bool {
  seen = color_near(tab, position, position.board.letters.size + egg, offset)
  (seen.r, seen.g, seen.b) == (0x3f, 0x8f, 0x8b)
}

test "a closed hole is full of liquid, even while the foam is settling" {
  set_time_limit(5m)
  position = holed_nest.replayed()
  tab = open_with_save(holed_nest)
  above_iris = Vector(20.0, -44.0)
  wait(300ms)
  expect is_liquid_near(tab, position, 4, above_iris)

  tab.set_frame_rate(10)
  play_last_word(tab, holed_nest)
  wait(1350ms)
  expect tab.is_visible("The frog whips up the foam…")
  expect is_liquid_near(tab, position, 4, above_iris)
}

test "an inlet that lets the air reach an egg is drawn open" {
  set_time_limit(5m)
  position = tall_nest.replayed()
  tab = open_with_save(tall_nest)
  wait(300ms)
  for below_sunny in [Vector(32.0, 118.0), Vector(37.0, 155.0)] {
    expect not is_liquid_near(tab, position, 2, below_sunny)
  }
}

// Reads the eggs' badges from the canvas's pixels, by the shapes of their figures.
import test_tabs { BrowserTab, TestColor }
import ./game { Game }
import ./hands { canvas, pixel_of }
import ./vector { Vector }

// These are rough, so as not to depend on the font. They read Liberation Sans and DejaVu Sans.
const figures: List<(Text, Text)> = [
  ("0", ".###. ##.## ##.## ##.## ##.## ##.## .###."),
  ("1", ".###. ####. ..##. ..##. ..##. ..##. #####"),
  ("1", "..### ##### ..### ..### ..### ..### ..###"),
  ("2", ".###. ##.## ...## ..##. .##.. ##... #####"),
  ("3", "####. #..## ...## .###. ...## #..## ####."),
  ("4", "..##. ..##. .###. .#.#. ##### ##### ...#."),
  ("→", "...#. ...## ##### ##### ##### ...## ...#."),
]

const figure_width = 5
const figure_height = 7

// The canvas round one egg, in the nest's own units.
type Lens { tab: BrowserTab, middle: Vector, scale: F64 }

// In the order Pearl, Coral, Sunny, Fern, Iris, Rose. An egg that has no badge reads as "".
pub fn read_badges(tab: BrowserTab, position: Game) -> List<Text> {
  List.filled_by(position.eggs.size, egg => {
    cell = position.board.letters.size + egg
    middle = pixel_of(tab, position, cell)
    scale = pixel_of(tab, position, cell, offset: Vector(1.0, 0.0)).x - middle.x
    Lens { tab, middle, scale }.read_badge()
  })
}

fn Lens.color_at(self, point: Vector) -> TestColor {
  pixel = @middle + point * @scale
  @tab.color_at(canvas, pixel.x, pixel.y)
}

// A badge is round, unless it has been stretched to the left to hold a forecast.
fn Lens.read_badge(self) -> Text {
  if not is_badge(@color_at(Vector(14.0, 23.0))) { return "" }
  left = if is_badge(@color_at(Vector(-6.0, 23.0))) { -10 } else { 14 }

  // A column with no ink ends a figure.
  var text = "", dots = List<(Int, Int)>()
  for x in left - 9..=23 {
    before = dots.size
    for y in 8..=21 {
      point = Vector(F64(x), F64(y))
      is_inside = point.distance_to(Vector(F64(x.clamp(left, 14)), 15.0)) < 9.0
      if is_inside and @color_at(point).g > 160 { dots.push((x, y)) }
    }

    if dots.size == before and before > 0 { text.add(figure_of(replace(edit dots, []))) }
  }

  text
}

pub fn is_badge(color: TestColor) -> Bool {
  (color.r, color.g, color.b) is (0x0b, 0x22, 0x26) | (0xd9, 0x3a, 0x17)
}

fn figure_of(dots: [(Int, Int)]) -> Text {
  (name, pattern) = figures.max_by(figure => likeness(dots, figure.1)) else panic("no figures")
  if likeness(dots, pattern) >= 70 { name } else { "?" }
}

// The percentage of the box round the dots that agrees with the pattern, stretched to fit it.
fn likeness(dots: [(Int, Int)], pattern: Str) -> Int {
  (left, top) = (dots[0].0, dots.map(dot => dot.1).min() else 0)
  width = dots[dots.size - 1].0 + 1 - left
  height = (dots.map(dot => dot.1).max() else 0) + 1 - top
  rows = pattern.split(' ').list()
  var agreed = 0
  for y in 0..height {
    row = rows[(2 * y + 1) * figure_height / (2 * height)]
    for x in 0..width {
      is_inked = row[(2 * x + 1) * figure_width / (2 * width)] == '#'
      if is_inked == dots.has((left + x, top + y)) { agreed += 1 }
    }
  }

  100 * agreed / (width * height)
}

// Reads the eggs' badges, and the drops that float up from them, by the shapes of their figures.
import test_tabs { BrowserTab, TestColor }
import ./game { Game }
import ./hands { canvas, pixel_of }
import ./names { EggName }
import ./vector { Vector }

// These are rough, so as not to depend on the font. They read Liberation Sans and DejaVu Sans.
const figures: List<(Text, Text)> = [
  ("0", ".###. ##.## ##.## ##.## ##.## ##.## .###."),
  ("1", ".###. ####. ..##. ..##. ..##. ..##. #####"),
  ("1", "..### ##### ..### ..### ..### ..### ..###"),
  ("2", ".###. ##.## ...## ..##. .##.. ##... #####"),
  ("3", "####. #..## ...## .###. ...## #..## ####."),
  ("4", "..##. ..##. .###. .#.#. ##### ##### ...#."),
  ("→", "...#. ...## ##### ##### ##### ...## ...#."),
]

const figure_width = 5
const figure_height = 7

// The canvas round one egg, in the nest's own units.
type Lens { tab: BrowserTab, middle: Vector, scale: F64 }

// In the order Pearl, Coral, Sunny, Fern, Iris, Rose. An egg that has no badge reads as "".
pub fn read_badges(tab: BrowserTab, position: Game) -> List<Text> {
  List.filled_by(position.eggs.size, egg => lens_on(tab, position, egg).read_badge())
}

// `height` is how far the drop is above its egg.
pub data Drop { description: Text, height: Int }

pub fn read_drops(tab: BrowserTab, position: Game) -> List<Drop> {
  var drops = List<Drop>()
  for egg, center in position.foam.eggs {
    outline = position.board.shapes[position.board.letters.size + egg]
    lens = lens_on(tab, position, egg, offset: center - outline.middle())
    for height in 10..60 {
      middle = Vector(0.0, F64(-height))
      color = lens.drop_color(middle) else continue
      marks = lens.ink_marks(middle, 0, 12)
      text = sign_of(marks[0]) + marks[1..].map(dots => figure_of(dots)).join("")
      drops.push(Drop { description: "{EggName.all[egg].label} {color} {text}", height })
      break
    }
  }

  drops
}

fn lens_on(tab: BrowserTab, position: Game, egg: Int, offset: Vector = Vector {}) -> Lens {
  cell = position.board.letters.size + egg
  middle = pixel_of(tab, position, cell, offset: offset)
  scale = pixel_of(tab, position, cell, offset: offset + Vector(1.0, 0.0)).x - middle.x
  Lens { tab, middle, scale }
}

fn Lens.color_at(self, point: Vector) -> TestColor {
  pixel = @middle + point * @scale
  @tab.color_at(canvas, pixel.x, pixel.y)
}

// A badge is round, unless it has been stretched to the left to hold a forecast.
fn Lens.read_badge(self) -> Text {
  if not is_badge(@color_at(Vector(14.0, 23.0))) { return "" }
  stretch = if is_badge(@color_at(Vector(-6.0, 23.0))) { 24 } else { 0 }
  @ink_marks(Vector(14.0, 15.0), stretch, 9).map(dots => figure_of(dots)).join("")
}

// A drop is wider than a badge, which can be the same red.
fn Lens.drop_color(self, middle: Vector) -> Str? {
  for (name, wanted) in [("red", (0xd9, 0x3a, 0x17)), ("blue", (0x17, 0x85, 0xc4))] {
    is_drop = [Vector(0.0, 12.5), Vector(-12.5, 0.0), Vector(12.5, 0.0), Vector(0.0, -12.5)].all(
      offset => {
        seen = @color_at(middle + offset)
        (seen.r, seen.g, seen.b) == wanted
      }
    )
    if is_drop { return name }
  }

  none
}

// The dots of each white figure in a circle, which may have been stretched to the left.
fn Lens.ink_marks(self, middle: Vector, stretch: Int, radius: Int) -> List<List<(Int, Int)>> {
  // A column with no ink ends a figure.
  var marks = List<List<(Int, Int)>>(), dots = List<(Int, Int)>()
  for x in -stretch - radius..=radius {
    before = dots.size
    for y in -7..=6 {
      point = Vector(F64(x), F64(y))
      is_inside = point.distance_to(Vector(F64(x.clamp(-stretch, 0)), 0.0)) < F64(radius)
      if is_inside and is_ink(@color_at(middle + point)) { dots.push((x, y)) }
    }

    if dots.size == before and before > 0 { marks.push(replace(edit dots, [])) }
  }

  marks
}

fn is_ink(color: TestColor) -> Bool { color.r > 140 and color.g > 160 }

pub fn is_badge(color: TestColor) -> Bool {
  (color.r, color.g, color.b) is (0x0b, 0x22, 0x26) | (0xd9, 0x3a, 0x17)
}

fn sign_of(dots: [(Int, Int)]) -> Text {
  if dots.size >= 5 and dots.all(dot => (dot.1 - dots[0].1).abs() <= 2) { return "−" }
  if likeness(dots, "..#.. ..#.. ..#.. ##### ..#.. ..#.. ..#..") >= 70 { "+" } else { "?" }
}

fn figure_of(dots: [(Int, Int)]) -> Text {
  (name, pattern) = figures.max_by(figure => likeness(dots, figure.1)) else panic("no figures")
  if likeness(dots, pattern) >= 70 { name } else { "?" }
}

// The percentage of the box round the dots that agrees with the pattern, stretched to fit it.
fn likeness(dots: [(Int, Int)], pattern: Str) -> Int {
  (left, top) = (dots[0].0, dots.map(dot => dot.1).min() else 0)
  width = dots[dots.size - 1].0 + 1 - left
  height = (dots.map(dot => dot.1).max() else 0) + 1 - top
  rows = pattern.split(' ').list()
  var agreed = 0
  for y in 0..height {
    row = rows[(2 * y + 1) * figure_height / (2 * height)]
    for x in 0..width {
      is_inked = row[(2 * x + 1) * figure_width / (2 * width)] == '#'
      if is_inked == dots.has((left + x, top + y)) { agreed += 1 }
    }
  }

  100 * agreed / (width * height)
}

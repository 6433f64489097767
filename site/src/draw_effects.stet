// Draws the passing signs of a turn: bursts, water that's lost or gained, and the frog's new
// letters.
import browser
import math { tau }
import ./backdrop { scatter }
import ./color { Color }
import ./pen { Pen, fill_circle, fill_glow, stroke_arc, write }
import ./playback { Playback, progress, settled_at, whipped_at }
import ./vector { Vector }

pub fn draw_effects(pen: Pen, shown: Playback, seconds: F64) {
  for i, fate in shown.turn.fates {
    if fate == :burst {
      draw_burst(
        pen,
        shown.turn.whipped.bubbles[i].center,
        progress(seconds, whipped_at, whipped_at + 0.65),
      )
    }
  }

  share = progress(seconds, settled_at, settled_at + 1.6)
  if not (0.0 < share < 1.0) { return }
  after = shown.turn.after
  for i, egg in after.eggs {
    change = egg.drops - shown.before.eggs[i].drops
    if change != 0 { draw_water_change(pen, after.foam.eggs[i], change, share) }
  }

  light_relettered(pen, shown, 1.0 - share)
}

pub fn light_relettered(pen: Pen, shown: Playback, opacity: F64) {
  for bubble in shown.turn.relettered {
    fill_glow(pen, shown.turn.after.board.shapes[bubble].middle(), 46.0, Color(0x9be564), opacity)
  }
}

fn draw_burst(pen: Pen, center: Vector, share: F64) {
  if not (0.0 < share < 1.0) { return }
  spray = Color(0xffe2a8).css(1.0 - share)
  stroke_arc(pen, center, 32.0 + 26.0 * share.sqrt(), 4.0 * (1.0 - share), spray)
  for i in 0..14 {
    flight =
      Vector.at_angle(tau * F64(i) / 14.0) * (28.0 + (30.0 + 50.0 * scatter(i, 4.0)) * share.sqrt())
    fill_circle(
      pen,
      center + flight + Vector(0.0, 40.0 * share * share),
      2.0 + 3.0 * scatter(i, 6.0),
      spray,
    )
  }
}

// A drop that floats up from the egg, with the change written on it.
fn draw_water_change(pen: Pen, egg: Vector, change: Int, share: F64) {
  center = egg - Vector(0.0, 18.0 + 34.0 * share.sqrt())
  pen.global_alpha = min(1.0, 3.0 * (1.0 - share))
  pen.begin_path()
  pen.move_to(center.x, center.y - 24.0)
  pen.arc(center.x, center.y, 14, -0.62, 3.76)
  pen.fill_style = if change < 0 { "#d93a17" } else { "#1785c4" }
  pen.fill()
  write(pen, if change < 0 { "−{-change}" } else { "+{change}" }, center, 16.0, "#fff")
  pen.global_alpha = 1
}

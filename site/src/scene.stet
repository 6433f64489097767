// Paints one frame, from the back to the front.
import ./air { airtight_outlines }
import ./backdrop { draw_backdrop, light_at }
import ./camera { Camera, frog_size }
import ./draw_air { draw_way_in }
import ./draw_effects { draw_effects, light_relettered }
import ./draw_eggs { draw_egg, draw_jelly }
import ./draw_foam { draw_bubbles, draw_letters, draw_trace, fill_closed_holes }
import ./draw_frog { draw_branch, draw_frog }
import ./hatching { draw_tadpoles }
import ./input
import ./pen { Pen, placed }
import ./picture { Picture }
import ./playback { eased, hatches_at, progress, settled_at, whipped_at }
import ./session
import ./vector { Vector }

live resting = Picture.at_rest(session.current, session.chosen.trace, session.foreseen_eggs)
live resting_outlines = airtight_outlines(session.current.board.shapes)

// `seconds` moves the things that never stop, such as the leaves.
pub fn paint(pen: Pen, size: Vector, seconds: F64) {
  share = if session.is_settling {
    eased(progress(session.since_turn, 0.0, settled_at))
  } else {
    0.0
  }

  camera = Camera.framing(session.shown.foam, size) * (1.0 - share)
    + Camera.framing(session.current.foam, size) * share
  light = light_at(session.shown.turn(), share)

  draw_backdrop(pen, size, light, seconds)

  frog_scale = camera.scale * frog_size(camera.perch)
  placed(pen, camera.on_canvas(camera.perch), frog_scale, 0.0, () => {
    draw_branch(pen, light, seconds)
    draw_frog(pen, seconds, 1.0 - progress(session.since_turn, whipped_at, whipped_at + 0.3))
  })

  placed(pen, camera.on_canvas(Vector {}), camera.scale, 0.0, () => paint_nest(pen, seconds))
  draw_tadpoles(pen, session.current, camera, size, session.since_turn, seconds)
}

fn paint_nest(pen: Pen, seconds: F64) {
  picture = if session.is_settling and session.latest is some(played) {
    played.picture_at(session.since_turn)
  } else {
    @resting
  }

  fill_closed_holes(
    pen,
    if session.is_settling { airtight_outlines(picture.shapes) } else { @resting_outlines },
  )
  draw_bubbles(pen, picture)
  draw_jelly(pen, picture)
  is_players_turn = not session.is_settling and not session.current.is_over()
  for i, egg in picture.eggs {
    is_wanted = picture.is_at_risk(i) or input.inspected_egg == i
    if is_wanted and is_players_turn { draw_way_in(pen, picture, egg, seconds) }
  }

  draw_trace(pen, picture)
  draw_letters(pen, picture)
  for egg in 0..picture.eggs.size {
    has_hatched = hatches_at(session.current, egg) is some(time) and session.since_turn >= time
    if not has_hatched { draw_egg(pen, picture, egg, seconds) }
  }

  played = session.latest else return
  draw_effects(pen, played, session.since_turn)

  // With reduced motion there are no effects, so the frog's word has a steady light instead.
  if session.wants_stillness() and session.chosen.is_empty() { light_relettered(pen, played, 0.5) }
}

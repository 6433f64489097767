// A turn as it's shown: the word's bubbles split, and then the oldest go and the foam settles.
import ./foam { egg_disc }
import ./game { Game, Turn }
import ./picture { Face, Picture, age_at }
import ./vector { Vector }
import ./walls { Disc, pressed_shape }

// These are in seconds since the word was played.
pub const whipped_at = 0.75
pub const settled_at = 1.5

pub const fall_time = 0.9
const between_hatches = 0.45

// When this egg's tadpole comes out, if the game has ended with it alive.
pub fn hatches_at(position: Game, egg: Int) -> F64? {
  claim (result is not none) == (position.is_over() and position.eggs[egg].drops > 0)

  if not position.is_over() or not position.eggs[egg].is_alive() { return none }
  settled_at + between_hatches * F64(position.eggs[..egg + 1].count(other => other.is_alive()))
}

// When the last tadpole has had a moment in the pond.
pub fn counted_at(position: Game) -> F64 {
  settled_at + between_hatches * F64(position.living_eggs() + 1) + fall_time
}

pub data Playback { before: Game, turn: Turn }

// How far `seconds` is through a stretch of time, from 0 to 1.
pub fn progress(seconds: F64, from: F64, to: F64) -> F64 {
  ((seconds - from) / (to - from)).clamp(0.0, 1.0)
}

pub fn eased(share: F64) -> F64 { share * share * (3.0 - 2.0 * share) }

pub fn Playback.picture_at(self, seconds: F64) -> Picture {
  (bubbles, eggs) = if seconds < whipped_at {
    share = eased(progress(seconds, 0.0, whipped_at))
    (@splitting(share), moving_eggs(@before.foam.eggs, @turn.whipped.eggs, share))
  } else {
    share = eased(progress(seconds, whipped_at, settled_at))
    (@aging(share), moving_eggs(@turn.whipped.eggs, @turn.after.foam.eggs, share))
  }

  discs = bubbles.map(bubble => bubble.0) + eggs
  Picture {
    shapes: List.filled_by(discs.size, cell => pressed_shape(discs, cell)),
    faces: bubbles.map(bubble => bubble.1),
    eggs: @before.eggs,
    turn: @before.turn(),
  }
}

fn Playback.splitting(self, share: F64) -> List<(Disc, Face)> {
  trace = @turn.after.moves[@before.turn()].trace
  count = @turn.whipped.bubbles.size
  first_new = count - 2 * trace.size
  List.filled_by(count, i => {
    (start, end) = (@turn.just_split.bubbles[i], @turn.whipped.bubbles[i])
    face = Face {
      letter: end.letter,
      age: age_at(i, count),
      mark: if i < @turn.fates.size { :doomed } else { :plain },
    }

    if i < first_new { return (between(start.disc(), end.disc(), share), face) }

    // Each half starts out almost on top of its parent, which looks like a new wall across it.
    parent = @before.foam.bubbles[trace[(i - first_new) / 2]].disc()
    half = Disc { ..parent, center: parent.center.toward(start.center, 0.2) }
    (between(half, end.disc(), share), Face { ..face, mark: :fresh(1.0 - share), ink: share })
  })
}

fn Playback.aging(self, share: F64) -> List<(Disc, Face)> {
  (gone, settled) = (@turn.fates.size, @turn.after.foam.bubbles)
  var bubbles = List<(Disc, Face)>()
  for i, start in @turn.whipped.bubbles {
    face = Face { letter: start.letter, age: age_at(i, @turn.whipped.bubbles.size) }
    if i >= gone {
      bubbles.push((between(start.disc(), settled[i - gone].disc(), share), face))
    } else if @turn.fates[i] is :merged(into) {
      swallowed = Disc {
        center: settled[into - gone].center.toward(start.center, 0.4),
        radius: 12.0,
      }

      bubbles.push(
        (between(start.disc(), swallowed, share), Face { ..face, mark: :doomed, ink: 1.0 - share })
      )
    }
  }

  bubbles
}

fn moving_eggs(from: [Vector], to: [Vector], share: F64) -> List<Disc> {
  List.filled_by(from.size, i => egg_disc(from[i].toward(to[i], share)))
}

fn between(from: Disc, to: Disc, share: F64) -> Disc {
  Disc {
    center: from.center.toward(to.center, share),
    radius: from.radius + (to.radius - from.radius) * share,
  }
}

// The card that counts the tadpoles and the points.
import ./foam { egg_count }
import ./game { Game }
import ./score { Score }
import ./session
import ./weather { turn_count }
import ./wording { capitals, explain_loss }

table verdict(tadpoles: Int) -> Str {
  0      => "Longer words, traced between the eggs and the air, will keep them deeper."
  1 or 2 => "It was a dry week, but the pond won't be empty."
  3 or 4 => "That's a fine brood. The pond will be noisy next spring."
  5      => "All but one! The frog is very proud."
  else   => "Every egg hatched. It was a perfect nest."
}

// What the card says below the count.
fn remarks(position: Game) -> List<Text> {
  claim result.has("The foam fell apart, and left no room for a word.") == position.has_fallen_apart
  claim result.has(verdict(position.living_eggs()))
    == (not position.has_fallen_apart or position.turn() == 20)

  // A nest is never called perfect unless all six eggs were kept for all twenty turns.
  claim if position.is_over() and result.has(verdict(6)) {
    position.turn() == 20 and position.living_eggs() == 6
  }

  var lines = List<Text>()
  if position.has_fallen_apart {
    lines.push("The foam fell apart, and left no room for a word.")
  }

  if not position.has_fallen_apart or position.turn() == turn_count {
    lines.push(verdict(position.living_eggs()))
  }

  lines
}

pub view Ending(position: Game, score: Score) {
  tadpoles = position.living_eggs()

  <section class="ending" aria-label="Result" tabindex="-1" autofocus>
    <div role="alert">
      <h2>
        if tadpoles == 0 { "No tadpoles" } else { "{tadpoles.with_noun("tadpole", "tadpoles")}!" }
      </h2>
      for line in remarks(position) { <p>{line}</p> }
      if session.notice is :loss(loss) { <p>{explain_loss(loss)}</p> }
      <dl class="points">
        <div><dt>"Word points"</dt><dd>{score.for_words()}</dd></div>
        <div><dt>"Tadpole points"</dt><dd>{score.for_tadpoles}</dd></div>
        <div class="total"><dt>"Total"</dt><dd>{score.total()}</dd></div>
      </dl>
      if session.has_set_record {
        <p class="nest-record new">"New record!"</p>
      } else if session.record is some(record) {
        <p class="nest-record">"Your record in this nest is {record.score}."</p>
      }
    </div>
    <dl class="facts">
      <div><dt>"Hatched"</dt><dd>"{tadpoles} of {egg_count}"</dd></div>
      <div><dt>"Bubbles split"</dt><dd>{position.moves.sum(move => move.word.size)}</dd></div>
      if position.moves.max_by(move => move.word.size) is some(longest) {
        <div><dt>"Longest word"</dt><dd>{capitals(longest.word)}</dd></div>
      }
    </dl>
    <div class="row">
      <button on.click={session.start(position.nest_number)}>"Try this nest again"</button>
      <button class="primary" on.click={session.start(session.another_nest_number())}>
        "Next nest"
      </button>
    </div>
  </section>
}

// The panel beside the nest, which lists the eggs, the weather and the words so far.
import ./almanac { Almanac }
import ./egg { Egg, most_drops }
import ./game { Game }
import ./menu { Menu }
import ./names { EggName }
import ./record_book
import ./score { Score }
import ./session
import ./wording { capitals }

pub view Panel(position: Game, score: Score) {
  <aside>
    <header>
      <h1>"The Frog's Foam Nest"</h1>
      <p>
        "Trace words through touching bubbles to split them. Keep the eggs deep in foam for twenty turns, and they'll hatch."
      </p>
    </header>
    <section>
      <h2 class="egg-heading"><span>"Eggs"</span><span>"Water"</span><span>"Safety"</span></h2>
      <ul class="eggs">
        for i, egg in position.eggs key i {
          <EggRow name={EggName.all[i]} egg={egg} next={session.foreseen_eggs.get(i) else egg}/>
        }
      </ul>
    </section>
    <Almanac position={position}/>
    <section>
      <h2>"Words"</h2>
      if position.moves.is_empty() { <p>"None yet. Long ones make the most foam."</p> }
      <ol class="words">
        for i, move in position.moves key i {
          points = score.word_points[i]
          <li class.long={move.word.size >= 5}>
            <span class="spelling">{capitals(move.word)}</span>
            <b>" {points}"</b>
            <span class="sr-only">
              if points == 1 { " point" } else { " points" }
            </span>
          </li>
        }
      </ol>
    </section>
    <footer>
      <p class="about-nest">
        "This is nest {position.nest_number}."
        if record_book.most_tadpoles > 0 {
          " Your best is {record_book.most_tadpoles.with_noun("tadpole", "tadpoles")}."
        }
      </p>
      <Menu/>
    </footer>
  </aside>
}

// `next` is how the egg would be after the word that's being traced.
view EggRow(name: EggName, egg: Egg, next: Egg) {
  <li class.lost={not egg.is_alive()}>
    <span class="name"><i style.background-color={name.color}></i>{name.label}</span>
    if egg.is_alive() {
      <span class="drops" role="img" aria-label="{egg.drops} of {most_drops} drops">
        for drop in 0..most_drops {
          <i
            class.full={drop < egg.drops}
            class.losing={next.drops <= drop < egg.drops}
            class.gaining={egg.drops <= drop < next.drops}
          ></i>
        }
      </span>
      <b class.better={next.safety() > egg.safety()} class.worse={next.safety() < egg.safety()}>
        if next.safety() == egg.safety() {
          "{egg.safety()}"
        } else {
          "{egg.safety()} → {next.safety()}"
        }
      </b>
    } else {
      <span>"Dried out"</span>
    }
  </li>
}

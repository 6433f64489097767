// The turn and the score, and the weather for this turn and for those to come.
import icons { Icon }
import ./game { Game }
import ./records { Record }
import ./score { Score }
import ./weather { Hour, day_of, hour_of, safety_needed, turn_count }
import ./wording { explain_lead }

pub view TurnHeading(position: Game, score: Score, record: Record?) {
  turn = position.turn()

  <div class="turn">
    <div class="headline">
      <h2>"Turn {turn + 1} " <span>"of {turn_count}"</span></h2>
      <div class="score" role="status">"Score " <strong>{score.total()}</strong></div>
    </div>
    <p>
      <HourIcon hour={hour_of(turn)}/>
      <span>"{hour_of(turn).label}: eggs need safety " <b>{safety_needed(turn)}</b></span>
    </p>
    if record is some(best) {
      <p class="chase" role="status">
        <span>"Record {best.score}"</span>
        if turn > 0 { <span>{explain_lead(best.lead_of(score))}</span> }
      </p>
    }
  </div>
}

pub view Almanac(position: Game) {
  <section>
    <h2>"Safety needed each turn"</h2>
    <div class="days">
      for day in 0..turn_count / Hour.all.size {
        first = day * Hour.all.size
        <div class="day">
          <ol>
            for turn in first..first + Hour.all.size {
              <li
                class="needs-{safety_needed(turn)}"
                class.past={turn < position.turn()}
                aria-current={turn == position.turn()}
                data-tip="{hour_of(turn).label}, turn {turn + 1}"
              >
                {safety_needed(turn)}
              </li>
            }
          </ol>
          <small>"Day {day_of(first)}"</small>
        </div>
      }
    </div>
    if not position.is_over() {
      <p class="due">"The {position.doomed([]).size} oldest bubbles go after this turn."</p>
    }
  </section>
}

view HourIcon(hour: Hour) {
  match hour {
    :dawn => <Icon name={icons.sunrise}/>
    :noon => <Icon name={icons.sun}/>
    :dusk => <Icon name={icons.sunset}/>
    :night => <Icon name={icons.moon}/>
  }
}

// The game that's being played, and the word that's being traced in it.
import ./egg { Egg }
import ./game { Game, Refusal, Turn }
import ./selection { Selection }
import ./wording { capitals, explain, report }

pub var current = Game(1)
pub var chosen = Selection {}

// What came of the last thing that the player did. It's dropped when they start on another word.
pub var news = ""

// What the chosen word would lead to, if it can be played. Playing it adopts this very turn.
pub live forecast = foresee(@current, @chosen)
pub live foreseen_eggs = @forecast?.after.eggs else List<Egg>()

fn foresee(position: Game, word: Selection) -> Turn? {
  if not word.stray.is_empty() { return none }
  position.play(word.trace) catch Refusal(_) { return none }
}

pub fn choose(take word: Selection) {
  if word == @chosen or @current.is_over() { return }
  @chosen = word
  @news = ""
}

pub fn submit() {
  if @chosen.is_empty() { return }
  if @forecast is some(turn) { adopt(turn) } else { refuse() }
}

fn adopt(take turn: Turn) {
  @news = report(@current, turn)
  @chosen = Selection {}
  @current = turn.after
}

fn refuse() {
  reason = if @chosen.stray.is_empty() { @current.refusal(@chosen.trace) } else { none }
  @news =
    explain(reason else :not_a_chain, capitals(@current.board.spell(@chosen.trace) + @chosen.stray))
  @chosen = Selection {}
}

// The sentences that tell the player what a word would do, or did.
import ./board { Board }
import ./game { Game, Refusal, Turn }
import ./names { EggName }
import ./save { Loss }
import ./score { Tally }
import ./shape { share_wall }
import ./used_hints { UsedHints }

pub fn capitals(letters: [u8]) -> Text { letters.utf8_lossy().upper_ascii() }

pub fn explain(reason: Refusal, word: Str) -> Text {
  match reason {
    :game_over => "This nest is finished."
    :not_a_chain => "No chain of touching bubbles spells {word}."
    :too_short => "A word needs three letters or more."
    :too_long => "The frog only knows words of up to eight letters."
    :not_a_word => "{word} isn't in the frog's word list."
  }
}

pub fn in_points(count: Int) -> Text { count.with_noun("point", "points") }

pub fn predict(before: Game, turn: Turn, hints: UsedHints) -> Text {
  (drier, lost) = harm_done(before, turn.after)
  sentences([
    explain_points(Tally.of_last_word(turn.after, hints)),
    if drier.is_empty() and lost.is_empty() { "No egg would lose water." } else { "" },
    about(lost, "would dry out"),
    about(drier, "would lose water"),
  ])
}

fn explain_points(tally: Tally) -> Text {
  points = in_points(tally.points())
  if tally.is_repeat { return "{points}, since it's a repeat." }
  product = "{tally.worth} × {tally.sheltered.with_noun("egg", "eggs")}"
  if tally.is_halved {
    "{points} ({product}, halved for the hint)."
  } else {
    "{points} ({product})."
  }
}

pub fn report(before: Game, turn: Turn, hints: UsedHints) -> Text {
  word = turn.after.moves[before.turn()].word
  points = in_points(Tally.of_last_word(turn.after, hints).points())
  bursts = turn.fates.count(fate => fate == :burst)
  (drier, lost) = harm_done(before, turn.after)
  sentences([
    "{capitals(word)} split {word.size} bubbles for {points}, then {turn.fates.size - bursts} merged and {bursts} burst.",
    about(lost, "dried out"),
    about(drier, "lost water"),
    if turn.relettered.is_empty() {
      ""
    } else {
      "No word was left, so the frog relettered {turn.relettered.size} bubbles for free."
    },
  ])
}

pub fn explain_lead(lead: Int) -> Text {
  if lead == 0 { return "Level with your record" }
  if lead > 0 { "{lead} ahead of your record" } else { "{-lead} behind your record" }
}

pub table explain_loss(loss: Loss) -> Text {
  :everything          => "Your saved game couldn't be read, so this is a new nest."
  :last_words(1)       => "{cut_short} word was dropped."
  :last_words(dropped) => "{cut_short} {dropped} words were dropped."
}

const cut_short = "Your saved game couldn't be followed to its end, so its last"

// This is for someone who can't see the canvas.
pub fn describe_bubble(board: Board, bubble: Int) -> Text {
  count = board.letters.size
  neighbors =
    List.filled_by(board.shapes.size, i => i).filter(cell => share_wall(board.shapes, bubble, cell))
  letters = neighbors.filter(cell => cell < count).map(cell => capitals([board.letters[cell]]))
  var things = List<Text>()
  if not letters.is_empty() { things.push(letters.sorted().join(" ")) }
  for cell in neighbors {
    if cell >= count { things.push(EggName.all[cell - count].label) }
  }

  if board.shapes[bubble].touches_air() { things.push("the air") }
  if things.is_empty() { things.push("nothing") }
  "{capitals([board.letters[bubble]])}, touching {things.join(", ")}"
}

// The names of the eggs that lose water but live, and of those that dry out.
fn harm_done(before: Game, after: Game) -> (List<Text>, List<Text>) {
  var drier = List<Text>(), lost = List<Text>()
  for i, egg in after.eggs {
    if egg.drops >= before.eggs[i].drops { continue }
    if egg.is_alive() { drier.push(EggName.all[i].label) } else { lost.push(EggName.all[i].label) }
  }

  (drier, lost)
}

fn about(eggs: [Text], predicate: Str) -> Text {
  last = eggs.last() else return ""
  if eggs.size == 1 { return "{last} {predicate}." }
  if eggs.size > 3 { return "{eggs.size} eggs {predicate}." }
  "{eggs[..eggs.size - 1].join(", ")} and {last} {predicate}."
}

fn sentences(parts: List<Text>) -> Text { parts.filter(part => not part.is_empty()).join(" ") }

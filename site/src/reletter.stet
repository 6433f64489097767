// The frog's help for a player who has no move.
import random { Rng }
import ./board { Board }
import ./foam { Foam }
import ./words { pond_words, word_list }

pub fn has_word(board: Board) -> Bool { word_list().any(word => board.can_trace(word)) }

// If no word can be traced, writes one into the foam. Returns the bubbles that were relettered.
pub fn reletter_if_stuck(edit foam: Foam, edit rng: Rng) -> List<Int> {
  claim has_word(foam.board())
  claim if has_word((old foam).board()) { identical(foam, old foam) and result.is_empty() }
  claim differs_only_in_letters(foam, old foam)

  board = foam.board()
  if has_word(board) { return [] }

  // A nest is one clump and never runs low on bubbles, so three of them always make a chain.
  (word, chain) = choose_word(board, edit rng) else panic("the foam has no chain of three")
  for i, bubble in chain { foam.set_letter(bubble, word[i]) }
  if not has_word(foam.board()) { panic("the frog's word can't be traced") }
  chain
}

pub spec fn differs_only_in_letters(a: Foam, b: Foam) -> Bool {
  identical(a.eggs, b.eggs)
    and a.bubbles.size == b.bubbles.size
    and (every i, bubble in a.bubbles {
      identical(bubble, foam.Bubble { ..b.bubbles[i], letter: bubble.letter })
    })
}

fn choose_word(board: Board, edit rng: Rng) -> (Text, List<Int>)? {
  // With one letter in every bubble, a search for that letter repeated finds all chains of a
  // length.
  blank = Board { ..board, letters: List.filled(board.letters.size, u8('a')) }
  var choices = pond_words
  rng.shuffle(edit choices)
  for word in choices {
    if rng.choice(blank.chains_for("a".repeat(word.size))) is some(chain) { return (word, chain) }
  }

  none
}

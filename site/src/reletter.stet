// The frog's help for a player who has no move.
import random { Rng }
import ./board { Board }
import ./foam { Foam }
import ./words { is_word, pond_words, word_list }

pub spec fn has_word(board: Board) -> Bool {
  any word: List<u8> {
    is_word(word) and (any trace: List<Int> { board.traces(trace, word) })
  }
}

pub fn is_stuck(board: Board) -> Bool {
  claim result == not has_word(board)

  not word_list().any(word => board.can_trace(word))
    and not pond_words.any(word => board.can_trace(word))
}

// If there's no chain of three, then no letters at all would make a word.
pub spec fn has_room_for_word(board: Board) -> Bool {
  any chain: List<Int> { board.is_chain(chain) and chain.size == 3 }
}

// If no word can be traced, writes one into the foam. Returns the bubbles that were relettered,
// or none if there's no room for a word.
pub fn reletter_if_stuck(edit foam: Foam, edit rng: Rng) -> List<Int>? {
  claim if foam.board() returns after {
    if result is none { not has_room_for_word(after) } else { has_word(after) }
  }

  claim if has_word((old foam).board()) { identical(foam, old foam) and result is some([]) }
  claim differs_only_in_letters(foam, old foam)

  // The bubbles that she points out spell a word, and she changes no others.
  claim if result is some(chain) and not chain.is_empty() and foam.board() returns after {
    any word in pond_words { after.traces(chain, word) }
  }

  claim every i, bubble in foam.bubbles {
    (result is some(chain) and chain.has(i)) or bubble.letter == (old foam).bubbles[i].letter
  }

  board = foam.board()
  if not is_stuck(board) { return some([]) }
  (word, chain) = try choose_word(board, edit rng)
  write_word(edit foam, word, chain)
  prove is_word(word)
  proof letters_move_no_walls(foam, old foam)
  chain
}

fn write_word(edit foam: Foam, word: [u8], chain: [Int]) {
  proved require foam.has_each_once(chain) and chain.size == word.size
  claim differs_only_in_letters(foam, old foam)
  claim every i, bubble in chain { foam.bubbles[bubble].letter == word[i] }
  claim every i, bubble in foam.bubbles {
    chain.has(i) or bubble.letter == (old foam).bubbles[i].letter
  }

  for i, bubble in chain { foam.set_letter(bubble, word[i]) }
}

pub spec fn differs_only_in_letters(a: Foam, b: Foam) -> Bool {
  identical(a.eggs, b.eggs)
    and a.next_id == b.next_id
    and a.bubbles.size == b.bubbles.size
    and (every i, bubble in a.bubbles {
      identical(bubble, foam.Bubble { ..b.bubbles[i], letter: bubble.letter })
    })
}

pub proof fn letters_move_no_walls(a: Foam, b: Foam) {
  require differs_only_in_letters(a, b)
  claim if a.board() returns first and b.board() returns second {
    identical(first.shapes, second.shapes)
  }
}

fn choose_word(board: Board, edit rng: Rng) -> (Text, List<Int>)? {
  claim if result is none { not has_room_for_word(board) }
  claim if result is some((word, chain)) {
    pond_words.has(word) and board.is_chain(chain) and chain.size == word.size
  }

  var choices = pond_words
  rng.shuffle(edit choices)
  for tried, word in choices {
    // A word of three letters would have fitted.
    invariant if has_room_for_word(board) {
      every passed in choices[..tried] { passed.size != 3 }
    }

    if rng.choice(chains_of_size(board, word.size)) is some(chain) { return (word, chain) }
  }

  // One of her words has just three letters.
  prove choices.has("dew")
  none
}

fn chains_of_size(board: Board, size: Size) -> List<List<Int>> {
  claim every chain in result { board.is_chain(chain) and chain.size == size }
  claim if size == 3 and has_room_for_word(board) { not result.is_empty() }

  // With one letter in every bubble, a search for that letter repeated finds them all.
  blank = Board { ..board, letters: List.filled(board.letters.size, u8('a')) }
  blank.chains_for(List.filled(size, u8('a')))
}

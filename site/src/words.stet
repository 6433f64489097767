// The built-in word list.

pub const shortest_word = 3
pub const longest_word = 8

const word_file: Str = embed "words.txt"

pub fn word_list() -> List<Str> { word_file.lines() }

// The frog writes one of these when she reletters, so that her word is one that anybody would know.
pub const pond_words: List<Text> = [
  "dew", "egg", "fly", "hop", "log", "mud", "wet", "fern", "foam", "frog", "leaf", "lily", "mist",
  "moss", "nest", "pond", "rain", "reed", "swim", "tail", "croak", "green", "hatch", "marsh",
  "snail", "spawn", "storm", "water",
]

// The pond words are in the file too, but it's too long for a proof to search.
pub fn is_word(letters: [u8]) -> Bool {
  word_list().any(word => word.bytes == letters) or pond_words.any(word => word.bytes == letters)
}

// These are sexual, obscene or insulting. They can be played, but the frog never suggests one.
const unfit_file: Str = embed "unfit_words.txt"
const unfit_words: List<Text> = unfit_file.lines().map(word => "{word}")

pub fn is_fit_to_suggest(letters: [u8]) -> Bool {
  not unfit_words.any(word => word.bytes == letters)
}

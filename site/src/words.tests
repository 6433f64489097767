test "the list has everyday words, with their endings" {
  for word in ["cat", "frogs", "whipped", "tadpoles", "color", "colour"] { expect is_word(word) }
}

test "fragments and abbreviations aren't words" {
  for word in ["", "at", "fro g", "tadpol", "mph", "xiv"] { expect not is_word(word) }
}

test "every word is three to eight small letters" {
  for word in word_list() {
    expect shortest_word <= word.size <= longest_word
    expect word.bytes.all(letter => letter is 'a'..='z')
  }
}

test "the frog only writes words from the list" {
  for word in pond_words { expect word_list().has(word) }
}

test "slurs aren't words, but harmless words that look like them or have been used as them are" {
  for word in ["kraut", "limeys", "papist", "micks", "gypsies", "bushmen"] {
    expect not is_word(word)
  }

  for word in ["cracker", "guinea", "gypsum", "mongrel", "pansy", "spice", "white"] {
    expect is_word(word)
  }
}

// How the slurs that were in the dictionary begin, in each of their spellings.
const slur_stems: List<Text> = [
  "bushm", "coloreds", "faggot", "fagot", "gimp", "gips", "golliw", "gollyw", "gringo", "gyp",
  "harelip", "kraut", "limey", "mick", "midget", "mongol", "octoroon", "oriental", "paleface",
  "papis", "pom", "poofs", "redneck", "schizo", "sheeni", "sheeny", "sodomit", "welsh", "whitey",
  "whitie",
]

// The player, the hints and the frog have no words but these.
test "the only words that begin as a slur does are harmless ones, whatever their endings" {
  alike = (word_list().map(word => "{word}") + pond_words).filter(
    word => slur_stems.any(stem => word.starts_with(stem))
  )
  expect alike.join(" ")
    == "gypsum gypsums mickey mickeys pomade pomaded pomades pomading pomander pommel pommeled "
      + "pommels pomp pompano pompanos pompom pompoms pompous pomps schizoid welsh"
}

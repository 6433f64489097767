test "the list has everyday words, with their endings" {
  for word in ["cat", "frogs", "whipped", "tadpoles", "color", "colour"] { expect is_word(word) }
}

test "fragments and abbreviations aren't words" {
  for word in ["", "at", "fro g", "tadpol", "mph", "xiv"] { expect not is_word(word) }
}

test "every word is three to eight small letters" {
  for word in word_list() {
    expect shortest_word <= word.size <= longest_word
    expect word.bytes.all(letter => letter is 'a'..='z')
  }
}

test "the frog only writes words from the list" {
  for word in pond_words { expect word_list().has(word) }
}

test "slurs aren't words, but harmless words that look like them or have been used as them are" {
  for word in ["kraut", "limeys", "papist", "micks", "gypsies", "bushmen"] {
    expect not is_word(word)
  }

  for word in ["cracker", "guinea", "gypsum", "mongrel", "pansy", "spice", "white"] {
    expect is_word(word)
  }
}

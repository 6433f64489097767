// Deals the letters for new bubbles.
import random { Rng }

// A letter's share of its pile is roughly its share of short English words.
const vowels = "aaaaaeeeeeeeiiioooou"
const consonants = "bbcccddddffgggghhhkllllllmmmnnnnnnpppprrrrrrrrsssssssttttttttvwwyy"

pub fn is_vowel(letter: u8) -> Bool { vowels.bytes.has(letter) }

// Deals a vowel if the letters nearby are short of one, so that no corner of the nest goes dead.
pub fn deal_letter(nearby: [u8], edit rng: Rng) -> u8 {
  pile = if nearby.count(is_vowel) * 5 < nearby.size * 2 { vowels } else { consonants }
  pile[rng.below(pile.size)]
}

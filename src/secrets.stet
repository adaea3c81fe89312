// Words that open something: a village's password, and the key to a villager's place.
import clock
import sha256
import ./names { Name }

const key_size = 12

// The word is private, so no other module can show it. It can only be checked against a guess.
pub type Secret { word: Name }

pub fn Secret.new(take word: Name) -> Secret { Secret { word } }

pub spec fn Secret.spelling(self) -> Str { @word }

// This takes as long for a near miss as for a wild one.
pub fn Secret.matches(self, guess: Str) -> Bool {
  claim result == (guess == @spelling())

  sha256.constant_time_eq(@word, guess)
}

pub fn fresh_key() -> Name { clock.random_id(36.pow(key_size)).to_radix(36, key_size) }

expect Secret.new("kelp7").matches("kelp7")
expect not Secret.new("kelp7").matches(each("kelp8", "kelp", "kelp77", ""))

test "a key has 12 characters, each of which can be any letter or digit" {
  keys = List.filled_by(1000, _ => fresh_key())
  expect Set.of(keys).size == 1000 and keys.all(key => key.size == 12)
  for i in 0..12 { expect Set.of(keys.map(key => key[i])).size == 36 }
}

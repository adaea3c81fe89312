// Words that open something, such as a village's password.
import sha256
import ./names { Name }

// The word is private, so no other module can show it. It can only be checked against a guess.
pub type Secret { word: Name }

pub fn Secret.new(take word: Name) -> Secret { Secret { word } }

// This takes as long for a near miss as for a wild one.
pub fn Secret.matches(self, guess: Str) -> Bool {
  claim result == (@word == guess)

  sha256.constant_time_eq(@word, guess)
}

expect Secret.new("kelp7").matches("kelp7")
expect not Secret.new("kelp7").matches(each("kelp8", "kelp", "kelp77", ""))

// The names of players and villages.

pub const max_name_size = 16

// Other players see a name, so it mustn't be able to pass for a message.
pub type Name = Text where is_name(it)

fn is_name(word: Str) -> Bool {
  1 <= word.size <= max_name_size and word.bytes.all(byte => byte is 'a'..='z' | '0'..='9')
}

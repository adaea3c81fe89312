// What villagers may say to each other.
import ./names { Name }

pub const max_message_size = 200

// Others' terminals show a message, so it mustn't be able to start a new line or move the cursor.
pub type Message = Text where is_message(it)

fn is_message(text: Str) -> Bool {
  1 <= text.size <= max_message_size and text.bytes.all(byte => byte is ' '..='~')
}

pub fn quote(speaker: Name, message: Message) -> Text { "{speaker} says: {message}" }

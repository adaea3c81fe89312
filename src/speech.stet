// What villagers may say to each other, and how often.
import ./names { Name }

pub const max_message_size = 200
const max_recent_messages = 5
const recent_time = 10s

// Others' terminals show a message, so it mustn't be able to start a new line or move the cursor.
pub type Message = Text where is_message(it)

fn is_message(text: Str) -> Bool {
  1 <= text.size <= max_message_size and text.bytes.all(byte => byte is ' '..='~')
}

pub fn quote(speaker: Name, message: Message) -> Text { "{speaker} says: {message}" }

// When a villager was last heard, oldest first. Nobody may talk fast enough to scroll the map away.
pub type Pace { heard_at: List<MonotonicTime> = [] }

pub fn Pace.new() -> Pace { Pace {} }

pub fn Pace.allows(self, now: MonotonicTime) -> Bool {
  @heard_at.count(time => is_recent(time, now)) < max_recent_messages
}

pub fn Pace.record(edit self, now: MonotonicTime) {
  @heard_at.retain(time => is_recent(time, now))
  @heard_at.push(now)
}

fn is_recent(time: MonotonicTime, now: MonotonicTime) -> Bool { now - time < recent_time }

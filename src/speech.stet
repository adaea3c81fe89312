// What villagers may say to each other, and how often.
import ./names { Name }

pub const max_message_size = 200
const max_recent_messages = 5
const recent_time = 10s

// Others' terminals show a message, so it mustn't be able to start a new line or move the cursor.
pub type Message = Text where is_message(it)

fn is_message(text: Str) -> Bool {
  1 <= text.size <= max_message_size and text.bytes.all(byte => byte is ' '..='~')
}

pub fn quote(speaker: Name, message: Message) -> Text {
  // It's one line of plain characters, and its first word is the speaker's whole name.
  claim result.size <= 16 + 7 + 200 and every byte in result.bytes { 32 <= byte <= 126 }
  claim result.bytes.find(' ') == speaker.size and result.bytes[..speaker.size] == speaker.bytes

  "{speaker} says: {message}"
}

// When a villager was last heard, oldest first. Nobody may talk fast enough to scroll the map away.
pub type Pace { heard_at: List<MonotonicTime> = [] }

// How many times they've been heard in the ten seconds up to now.
pub spec fn Pace.count_at(self, now: MonotonicTime) -> Int {
  @heard_at.count(time => now - time < 10s)
}

pub fn Pace.new() -> Pace { Pace {} }

pub fn Pace.allows(self, now: MonotonicTime) -> Bool {
  claim result == (@count_at(now) < 5)

  @heard_at.count(time => is_recent(time, now)) < max_recent_messages
}

pub fn Pace.record(edit self, now: MonotonicTime) {
  // The message counts for ten seconds, and no earlier one is forgotten while it still counts.
  claim every later: MonotonicTime {
    if later >= now {
      @count_at(later) == (old self).count_at(later) + if later - now < 10s { 1 } else { 0 }
    }
  }

  @heard_at.retain(time => is_recent(time, now))
  @heard_at.push(now)
}

fn is_recent(time: MonotonicTime, now: MonotonicTime) -> Bool { now - time < recent_time }

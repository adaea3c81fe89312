// What a client has yet to be sent. Nobody waits for a slow client: it's dropped instead.

pub const max_size = 32 << 10

const goodbye = "You fell too far behind. Goodbye.\n"

// If `is_last` is set, the connection ends once `text` has been sent.
pub type Outbox { pub readonly text: Text = "", pub readonly is_last: Bool = false }
  // A client that stops reading costs at most 32 KB, and a goodbye.
  claim @text.size <= (32 << 10) + if @is_last { goodbye.size } else { 0 }

pub fn Outbox.new() -> Outbox { Outbox {} }

// For a computer, which has no connection. What's added to it is dropped.
pub fn Outbox.closed() -> Outbox { Outbox { is_last: true } }

// For a connection whose villager has come back on another.
pub fn Outbox.superseded() -> Outbox {
  Outbox { text: "You've rejoined elsewhere. Goodbye.\n", is_last: true }
}

pub fn Outbox.add(edit self, message: Str) {
  if @is_last { return }
  @is_last = @text.size + message.size >= max_size
  @text.add(if @is_last { goodbye } else { "{message}\n" })
}

test "a client that falls too far behind is told so, and then nothing more" {
  var outbox = Outbox.new()
  filler = "x".repeat(max_size - 1)
  outbox.add(filler)
  expect not outbox.is_last

  outbox.add("one")
  outbox.add("two")
  expect outbox.is_last
  expect outbox.text == "{filler}\nYou fell too far behind. Goodbye.\n"
}

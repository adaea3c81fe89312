// Handles one connection: it joins a village, and then reads commands and sends the news.
import net
import tasks
import server/listener
import ./command { Command }
import ./outbox
import ./rules
import ./state { Member }
import ./village

const max_line_size = 256
const greeting = "Nets Over the Village. Type join VILLAGE NAME to play, or rules, or help."

pub const options: listener.Options = listener.Options {
  idle_timeout: 10m,  // People type by hand, and may be reading the rules.
  read_timeout: 10m,
  shutdown_timeout: 4s,
  memory_per_connection: 3 * outbox.max_size,
  limits: tasks.Limits { cpu: :per_slice(10s), memory: 2 << 20 },
}

// What came of waiting for a line. A blank line is `nothing`, and so is one that has yet to end.
type Input = nothing | mistake(advice: Text) | command(Command)

pub fn handle_connection(edit connection: listener.Connection) {
  connection.send("{greeting}\n")
  if wait_for_join(edit connection) is some(member) { serve_member(edit connection, member) }
}

// Returns none if the client quits first. A line that's too long ends the connection.
fn wait_for_join(edit connection: listener.Connection) -> Member? {
  loop {
    connection.mark_idle()
    match interpret(connection.read_line(max_line_size)) {
      :nothing => {}
      :mistake(advice) => connection.send("{advice}\n")
      :command(:join(village_name, name, password)) => {
        return state.join(village_name, name, password) catch refusal {
          connection.send("{explain(refusal)}\n")
          continue
        }
      }
      :command(:rejoin(village_name, name, key)) => {
        return state.rejoin(village_name, name, key) catch _ {
          connection.send("No place is kept under that key.\n")
          continue
        }
      }
      :command(:act(_)) => connection.send("Join a village first, like this: join cove ann\n")
      :command(:rules) => connection.send("{rules.text()}\n")
      :command(:help) => connection.send("{command.help}\n")
      :command(:quit) => return none
    }
  }
}

table explain(refusal: village.JoinRefusal) -> Str {
  :needs_password  => "That village needs its password."
  :has_no_password => "That village has no password."
  :name_taken      => "Someone in that village has that name. Pick another."
  :village_full    => "That village is full. Pick another."
}

fn serve_member(edit connection: listener.Connection, member: Member) {
  // A villager may wait a long time for friends. TCP keepalive drops a dead connection.
  connection.idle_timeout = forever
  var reader = LineReader {}
  loop {
    output = member.take_outbox()
    connection.send(output.text)
    if output.is_last { return }

    connection.mark_idle()
    match reader.next(edit connection, member) {
      :nothing => {}
      :mistake(advice) => member.tell(advice)
      :command(:join(_, _, _) | :rejoin(_, _, _)) => member.tell("You're already in a village.")
      :command(:act(action)) => member.act(action)
      :command(:rules) => member.tell(rules.text())
      :command(:help) => member.tell(command.help)
      :command(:quit) => return connection.send(member.quit().text)
    }
  }
}

fn interpret(bytes: [u8]) -> Input {
  line = bytes.utf8_lossy()
  if line.is_blank() { return :nothing }
  parsed = command.parse(line) catch bad { return :mistake(bad.advice) }
  :command(parsed)
}

// Reads a villager's lines. One that's too long is thrown away as it arrives, and is one mistake
// when it ends. The advice for it depends on how it began, so that's kept meanwhile.
type LineReader { long_line_advice: Text? = none }

// Returns early, with `nothing`, if there's news to send.
fn LineReader.next(edit self, edit connection: listener.Connection, member: Member) -> Input {
  arrived = connection.read_line_or(
    max_line_size,
    member.changes(),
    () => member.has_output(),
  ) catch :too_long {
    @discard_line_so_far(edit connection)
    return :nothing
  }

  line = arrived else return :nothing
  if @long_line_advice.take() is some(advice) { :mistake(advice) } else { interpret(line) }
}

// Unlike `skip_line`, this doesn't wait for the line to end, which would hold up the news. It keeps
// one byte, so that the listener still times the line as unfinished.
fn LineReader.discard_line_so_far(edit self, edit connection: listener.Connection) {
  if @long_line_advice is none {
    beginning = connection.buffered()[..max_line_size].utf8_lossy()
    @long_line_advice = command.refuse_long_line(beginning)
  }

  connection.skip(connection.buffered().find_or_end('\n') - 1)
}

// The listener calls this whenever a connection ends, unless handle_connection returned normally.
pub fn send_goodbye(socket: net.Conn, reason: listener.EndReason) {
  farewell = match reason {
    :full => "The server is full. Try again later.\n"
    :draining => "The server is shutting down. Goodbye.\n"
    :idle => "You've been silent too long. Goodbye.\n"
    :too_long => "That line is too long. Goodbye.\n"
    :stopped(_) | :closed | :aborted => return
  }

  _ = Net.write(socket, farewell)
}

// Handles one connection: it joins a village, and then reads commands and sends the news.
import net
import tasks
import server/listener
import ./command
import ./outbox
import ./rules
import ./state { Member }
import ./village

const max_line_size = 256
const greeting = "Nets Over the Village. Type join VILLAGE NAME to play, or rules, or help."

pub const options: listener.Options = listener.Options {
  idle_timeout: 10m,  // People type by hand, and may be reading the rules.
  read_timeout: 10m,
  shutdown_timeout: 4s,
  memory_per_connection: 3 * outbox.max_size,
  limits: tasks.Limits { cpu: :per_slice(10s), memory: 2 << 20 },
}

pub fn handle_connection(edit connection: listener.Connection) {
  connection.send("{greeting}\n")
  if wait_for_join(edit connection) is some(member) { serve_member(edit connection, member) }
}

// Returns none if the client quits first.
fn wait_for_join(edit connection: listener.Connection) -> Member? {
  loop {
    connection.mark_idle()
    line = connection.read_line(max_line_size).utf8_lossy()
    if line.is_blank() { continue }
    parsed = command.parse(line) catch bad {
      connection.send("{bad.advice}\n")
      continue
    }

    match parsed {
      :join(village_name, name, password) => {
        return state.join(village_name, name, password) catch refusal {
          connection.send("{explain(refusal)}\n")
          continue
        }
      }
      :rejoin(village_name, name, key) => {
        return state.rejoin(village_name, name, key) catch _ {
          connection.send("No place is kept under that key.\n")
          continue
        }
      }
      :act(_) => connection.send("Join a village first, like this: join cove ann\n")
      :rules => connection.send("{rules.text()}\n")
      :help => connection.send("{command.help}\n")
      :quit => return none
    }
  }
}

table explain(refusal: village.JoinRefusal) -> Str {
  :needs_password  => "That village needs its password."
  :has_no_password => "That village has no password."
  :name_taken      => "Someone in that village has that name. Pick another."
  :village_full    => "That village is full. Pick another."
}

fn serve_member(edit connection: listener.Connection, member: Member) {
  // A villager may wait a long time for friends. TCP keepalive drops a dead connection.
  connection.idle_timeout = forever
  var refusal: Text? = none  // for the line that's arriving, once it's known to be too long
  loop {
    output = member.take_outbox()
    connection.send(output.text)
    if output.is_last { return }

    connection.mark_idle()
    bytes = next_line(edit connection, member) catch :too_long {
      if refusal is none {
        refusal = command.refuse_long_line(connection.buffered()[..max_line_size].utf8_lossy())
      }

      discard_line_so_far(edit connection)
      continue
    }

    line = (bytes else continue).utf8_lossy()
    if refusal.take() is some(advice) {
      member.tell(advice)
      continue
    }

    if line.is_blank() { continue }
    parsed = command.parse(line) catch bad {
      member.tell(bad.advice)
      continue
    }

    match parsed {
      :join(_, _, _) | :rejoin(_, _, _) => member.tell("You're already in a village.")
      :act(action) => member.act(action)
      :rules => member.tell(rules.text())
      :help => member.tell(command.help)
      :quit => return connection.send(member.quit().text)
    }
  }
}

// Returns none if there's output to send first.
fn next_line(edit connection: listener.Connection, member: Member) -> List<u8>? {
  connection.read_line_or(max_line_size, member.changes(), () => member.has_output())
}

// Unlike `skip_line`, this doesn't wait for the line to end, which would hold up the news. It keeps
// one byte, so that the listener still times the line as unfinished.
fn discard_line_so_far(edit connection: listener.Connection) {
  connection.skip(connection.buffered().find_or_end('\n') - 1)
}

// The listener calls this whenever a connection ends, unless handle_connection returned normally.
pub fn send_goodbye(socket: net.Conn, reason: listener.EndReason) {
  farewell = match reason {
    :full => "The server is full. Try again later.\n"
    :draining => "The server is shutting down. Goodbye.\n"
    :idle => "You've been silent too long. Goodbye.\n"
    :too_long => "That line is too long. Goodbye.\n"
    :stopped(_) | :closed | :aborted => return
  }

  _ = Net.write(socket, farewell)
}

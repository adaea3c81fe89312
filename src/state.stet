// The villages, which all connections share. A change runs on a draft, so if it fails or panics,
// the state stays as it was and the other connections carry on.
import shared_state { SharedState, Table, Visitor }
import tasks
import ./command { Action }
import ./names { Name }
import ./outbox { Outbox }
import ./secrets
import ./village { ConnectionId, NoPlaceKept, Village }

const village_changed = tasks.Notify.new()

pub shared port Shared = SharedState<State>

// A village lasts only while someone is in it, so the limit on connections also limits this.
pub type State { villages: Table<Text, Village> = Table(), connection_count: Size = 0 }

fn State.visit_tables(edit self, edit visitor: Visitor) { @villages.visit(edit visitor) }

pub fn new() -> SharedState<State> { shared_state.new(State {}, State.visit_tables) }

// An id is never used again, since a connection can outlast its villager and even their village.
fn State.next_connection(edit self) -> ConnectionId {
  @connection_count += 1
  ConnectionId(@connection_count)
}

fn State.is_connected(self, village: Name, name: Name, connection: ConnectionId) -> Bool {
  @villages.get(village) is some(place) and place.is_connected(name, connection)
}

// A connection's place in a village, which is given up however the connection ends. Once its
// villager has rejoined on another connection, nothing that it does counts.
pub unique type Member { village: Name, name: Name, connection: ConnectionId }
  cleanup leave(village, name, connection)

pub fn join(village: Name, name: Name, password: Name?) -> Member {
  key = secrets.fresh_key()
  connection = shared_state.change(Shared, (state, tx) => {
    id = state.next_connection()
    state.villages.get_or_insert(village, Village.new(village, password))
      .join(name, password, key, id)
    tx.wake_all(changes_to(village))
    id
  })

  Member { village, name, connection }
}

pub fn rejoin(village_word: Str, name_word: Str, key: Str) -> Member {
  village = Name.of(village_word) else fail NoPlaceKept {}
  name = Name.of(name_word) else fail NoPlaceKept {}
  connection = shared_state.change(Shared, (state, tx) => {
    id = state.next_connection()
    edit place = state.villages.get_to_edit(village) else fail NoPlaceKept {}
    place.rejoin(name, key, id)
    tx.wake_all(changes_to(village))
    id
  })

  Member { village, name, connection }
}

fn leave(village: Name, name: Name, connection: ConnectionId) {
  now = Clock.monotonic()
  shared_state.change(Shared, (state, tx) => {
    if not state.is_connected(village, name, connection) { return }
    state.villages.at_to_edit(village).leave(name, now)
    if state.villages.at(village).is_empty() { state.villages.remove(village) }
    tx.wake_all(changes_to(village))
  })
}

pub fn Member.act(self, action: Action) {
  now = Clock.monotonic()
  shared_state.change(Shared, (state, tx) => {
    if not @is_current(state) { return }
    state.villages.at_to_edit(@village).act(@name, action, now)
    tx.wake_all(changes_to(@village))
  })
}

// Sends a reply through the outbox, so that it stays in order with the village's news.
pub fn Member.tell(self, message: Str) {
  shared_state.change(Shared, (state, _) => {
    if @is_current(state) { state.villages.at_to_edit(@village).tell(@name, message) }
  })
}

pub fn Member.has_output(self) -> Bool {
  shared_state.read(
    Shared,
    state => not @is_current(state) or state.villages.at(@village).has_output(@name),
  )
}

pub fn Member.take_outbox(self) -> Outbox {
  shared_state.change(Shared, (state, _) => {
    if not @is_current(state) { return Outbox.superseded() }
    state.villages.at_to_edit(@village).take_outbox(@name)
  })
}

fn Member.is_current(self, state: State) -> Bool {
  state.is_connected(@village, @name, @connection)
}

// Wakes when there may be output for this member.
pub fn Member.changes(self) -> tasks.Notify { changes_to(@village) }

// Runs until the server stops. A player's own connection can't do this, since it may be stuck
// writing to a client that has stopped reading.
pub fn end_overdue_turns() {
  while tasks.sleep(1s) is :woke {
    now = Clock.monotonic()
    overdue = shared_state.read(
      Shared,
      state => state.villages.keys_where((_, place) => place.is_turn_overdue(now)),
    )
    for village in overdue {
      tasks.isolated(() => pass_if_overdue(village, now)) catch why {
        Log.line("couldn't end a turn in {village}: {why}")
      }
    }
  }
}

fn pass_if_overdue(village: Str, now: MonotonicTime) {
  shared_state.change(Shared, (state, tx) => {
    if edit state.villages.get_to_edit(village) is some(place) { place.pass_if_overdue(now) }
    tx.wake_all(changes_to(village))
  })
}

fn changes_to(village: Str) -> tasks.Notify { village_changed.derive_from_text(village) }

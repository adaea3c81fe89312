// The villages, which all connections share. A change runs on a draft, so if it fails or panics,
// the state stays as it was and the other connections carry on.
import shared_state { KeyQueue, SharedState, Table, Tx, Visitor }
import tasks
import ./command { Action }
import ./names { Name }
import ./outbox { Outbox }
import ./secrets
import ./village { ConnectionId, NoPlaceKept, Village }

const max_held_seats = 1000
const village_changed = tasks.Notify.new()
const computers_turn_began = tasks.Notify.new()

pub shared port Shared = SharedState<State>

// A village lasts only while a person is in it, so the limits on connections and on held seats also
// limit this.
pub type State {
  villages: Table<Text, Village> = Table(),
  awaiting_computer: KeyQueue<Text> = KeyQueue(),  // villages, from the longest wait down
  held_seat_count: Size = 0,
  connection_count: Size = 0,
}

fn State.visit_tables(edit self, edit visitor: Visitor) {
  @villages.visit(edit visitor)
  @awaiting_computer.visit(edit visitor)
}

pub fn new() -> SharedState<State> { shared_state.new(State {}, State.visit_tables) }

// An id is never used again, since a connection can outlast its villager and even their village.
fn State.next_connection(edit self) -> ConnectionId {
  @connection_count += 1
  ConnectionId(@connection_count)
}

fn State.is_connected(self, village: Name, name: Name, connection: ConnectionId) -> Bool {
  @villages.get(village) is some(place) and place.is_connected(name, connection)
}

// Every change goes through here, apart from those to the caller's own outbox.
fn State.change_village<E>(edit self, edit tx: Tx, village: Str, change: fn(edit Village) fails E) {
  // No other village is changed, or told anything.
  claim every other: Text {
    other == village or identical(@villages.get(other), (old @villages).get(other))
  }

  edit place = @villages.at_to_edit(village)
  held_before = place.held_seat_count()
  change(edit place)
  @held_seat_count += place.held_seat_count() - held_before
  if not place.has_people() {
    @villages.remove(village)
    @awaiting_computer.remove(village)
  } else if place.is_computers_turn() and not @awaiting_computer.has(village) {
    @awaiting_computer.push_back(village)
    tx.wake_all(computers_turn_began)
  }

  tx.wake_all(changes_to(village))
}

// A connection's place in a village, which is given up or held however the connection ends. Once
// its villager has quit, or rejoined on another connection, nothing that it does counts.
pub unique type Member { village: Name, name: Name, connection: ConnectionId }
  cleanup hang_up(village, name, connection)

pub fn join(village: Name, name: Name, password: Name?) -> Member {
  key = secrets.fresh_key()
  connection = shared_state.change(Shared, (state, tx) => {
    id = state.next_connection()
    if not state.villages.has(village) {
      state.villages.put(village, Village.new(village, password))
    }

    state.change_village(edit tx, village, (edit place) => place.join(name, password, key, id))
    id
  })

  Member { village, name, connection }
}

pub fn rejoin(village_word: Str, name_word: Str, key: Str) -> Member {
  village = Name.of(village_word) else fail NoPlaceKept {}
  name = Name.of(name_word) else fail NoPlaceKept {}
  now = Clock.monotonic()
  connection = shared_state.change(Shared, (state, tx) => {
    if not state.villages.has(village) { fail NoPlaceKept {} }
    id = state.next_connection()
    state.change_village(edit tx, village, (edit place) => place.rejoin(name, key, id, now))
    id
  })

  Member { village, name, connection }
}

fn hang_up(village: Name, name: Name, connection: ConnectionId) {
  now = Clock.monotonic()
  shared_state.change(Shared, (state, tx) => {
    if not state.is_connected(village, name, connection) { return }
    has_room = state.held_seat_count < max_held_seats
    state.change_village(edit tx, village, (edit place) => {
      if has_room and place.may_hold_seat(name, now) {
        place.hold_seat(name, now)
      } else {
        place.leave(name, now)
      }
    })
  })
}

// Leaves at once, and returns the news that had yet to be sent.
pub fn Member.quit(self) -> Outbox {
  now = Clock.monotonic()
  shared_state.change(Shared, (state, tx) => {
    if not @is_current(state) { return Outbox.superseded() }
    unsent = state.villages.at_to_edit(@village).take_outbox(@name)
    state.change_village(edit tx, @village, (edit place) => place.leave(@name, now))
    unsent
  })
}

pub fn Member.act(self, action: Action) {
  now = Clock.monotonic()
  shared_state.change(Shared, (state, tx) => {
    if not @is_current(state) { return }
    state.change_village(edit tx, @village, (edit place) => place.act(@name, action, now))
  })
}

// Sends a reply through the outbox, so that it stays in order with the village's news.
pub fn Member.tell(self, message: Str) {
  shared_state.change(Shared, (state, _) => {
    if @is_current(state) { state.villages.at_to_edit(@village).tell(@name, message) }
  })
}

pub fn Member.has_output(self) -> Bool {
  shared_state.read(
    Shared,
    state => not @is_current(state) or state.villages.at(@village).has_output(@name),
  )
}

pub fn Member.take_outbox(self) -> Outbox {
  shared_state.change(Shared, (state, _) => {
    if not @is_current(state) { return Outbox.superseded() }
    state.villages.at_to_edit(@village).take_outbox(@name)
  })
}

fn Member.is_current(self, state: State) -> Bool {
  state.is_connected(@village, @name, @connection)
}

// Wakes when there may be output for this member.
pub fn Member.changes(self) -> tasks.Notify { changes_to(@village) }

// Runs until the server stops. It makes one move at a time and then lets the connections run, so
// however many computers are waiting, they delay a person's command very little.
pub fn move_computers() {
  tasks.workers(
    max_tasks: 1,
    () => computers_turn_began.wait_for_item(
      () => shared_state.change(Shared, (state, _) => state.awaiting_computer.pop_front())
    ),
    village => {
      move_computer_in(village)
      _ = tasks.yield_now()
    },
  )
}

fn move_computer_in(village: Str) {
  now = Clock.monotonic()
  shared_state.change(Shared, (state, tx) => {
    if not state.villages.has(village) { return }
    state.change_village(edit tx, village, (edit place) => place.move_computer(now))
  })
}

// Runs until the server stops. A player's own connection can't do this, since it may be stuck
// writing to a client that has stopped reading.
pub fn enforce_deadlines() {
  while tasks.sleep(1s) is :woke {
    now = Clock.monotonic()
    overdue = shared_state.read(
      Shared,
      state => state.villages.keys_where(
        (_, place) => place.is_turn_overdue(now) or not place.lapsed(now).is_empty()
      ),
    )
    for village in overdue {
      tasks.isolated(() => end_what_is_overdue(village, now)) catch why {
        Log.line("couldn't enforce a deadline in {village}: {why}")
      }
    }
  }
}

fn end_what_is_overdue(village: Str, now: MonotonicTime) {
  shared_state.change(Shared, (state, tx) => {
    if not state.villages.has(village) { return }
    state.change_village(edit tx, village, (edit place) => {
      for name in place.lapsed(now) { place.leave(name, now) }
      place.pass_if_overdue(now)
    })
  })
}

fn changes_to(village: Str) -> tasks.Notify { village_changed.derive_from_text(village) }

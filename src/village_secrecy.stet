// Proves that until the burst, what a villager is told depends on no secret but their own clue.
// It runs two villages side by side, whose spouts and other clues may differ in any way. They look
// alike when the game begins, and whatever happens next, they still do. Nothing calls this code.
// A new way to change a village needs a function here too.
part of village

spec fn have_heard_the_same(ones: [Villager], others: [Villager], viewer: Name) -> Bool {
  opaque
  ones.size == others.size and every i, one in ones {
    one.is_same_but_for_news(others[i]) and (one.name != viewer or one.outbox == others[i].outbox)
  }
}

// The same people are in both, the viewer has been told the same, and their games look alike.
spec fn Village.looks_like(self, other: Village, viewer: Name) -> Bool {
  have_heard_the_same(@villagers, other.villagers, viewer)
    and @name == other.name
    and @password == other.password
    and (@play is none) == (other.play is none)
    and if @play is some(play) and other.play is some(twin) {
      play.turn_ends == twin.turn_ends and play.game.looks_like(twin.game, viewer)
    }
}

// The burst ends the secrets, and comes at the same moment in both.
spec fn burst_together_or_look_alike(one: Village, other: Village, viewer: Name) -> Bool {
  (one.play is none and other.play is none) or one.looks_like(other, viewer)
}

// All that a game gives the viewer to read is the same in both.
proof fn views_agree(one: Game, other: Game, viewer: Name) {
  require one.looks_like(other, viewer)
  claim one.clue_for(viewer) == other.clue_for(viewer)
  claim one.player_to_move() == other.player_to_move()
  claim one.players() == other.players()
  claim every name: Name { one.is_playing(name) == other.is_playing(name) }
  claim if narration.view(one, viewer) returns a and narration.view(other, viewer) returns b {
    a == b
  }

  claim if narration.whose_turn(one, viewer) returns a
      and narration.whose_turn(other, viewer) returns b {
    a == b
  }

  claim if narration.turn_news(one, viewer) returns a
      and narration.turn_news(other, viewer) returns b {
    a == b
  }
}

// Both give the same "In the village:", and would put out the same computer for a newcomer.
proof fn rolls_agree(ones: [Villager], others: [Villager], viewer: Name) {
  about have_heard_the_same(ones, others, viewer)
  claim if have_heard_the_same(ones, others, viewer) {
    ones.map(one => one.title()) == others.map(one => one.title())
      and latest_computer(ones) == latest_computer(others)
  }
}

// The viewer has still heard the same once this villager is taken out of both.
proof fn filters_agree(ones: [Villager], others: [Villager], viewer: Name, name: Name) {
  require have_heard_the_same(ones, others, viewer)
  claim have_heard_the_same(
    ones.filter(one => one.name != name),
    others.filter(one => one.name != name),
    viewer,
  )
}

// The same held seats have run out in both.
proof fn lapses_agree(ones: [Villager], others: [Villager], viewer: Name, now: MonotonicTime) {
  require have_heard_the_same(ones, others, viewer)
  claim ones.filter(one => one.link.has_lapsed(now)).map(one => one.name)
    == others.filter(one => one.link.has_lapsed(now)).map(one => one.name)
}

pub fn beginning_keeps_secrets(
  edit one: Village,
  edit other: Village,
  viewer: Name,
  fresh: Game,
  twin: Game,
  now: MonotonicTime,
) -> ProofOnly<Bool> fails nothing {
  proved require one.looks_like(other, viewer) and fresh.looks_like(twin, viewer)
  proved require one.has_players_of(fresh) and other.has_players_of(twin)
  claim result

  one.begin_game(fresh, now)
  other.begin_game(twin, now)

  proof_only(burst_together_or_look_alike(one, other, viewer))
}

pub fn joining_keeps_secrets(
  edit one: Village,
  edit other: Village,
  viewer: Name,
  name: Name,
  password: Name?,
  key: Name,
  connection: ConnectionId,
) -> ProofOnly<Bool> fails nothing {
  proved require one.looks_like(other, viewer)
  claim result

  prove one.is_here(name) == other.is_here(name) and one.villagers.size == other.villagers.size
  prove one.is_watcher(name) == other.is_watcher(name)
  is_same_answer = refusal_to_join(edit one, name, password, key, connection)
    == refusal_to_join(edit other, name, password, key, connection)

  prove is_same_answer
  proof_only(is_same_answer and one.looks_like(other, viewer))
}

fn refusal_to_join(
  edit place: Village,
  name: Name,
  password: Name?,
  key: Name,
  connection: ConnectionId,
) -> JoinRefusal? {
  place.join(name, password, key, connection) catch refusal { return refusal }
  none
}

pub fn dropping_keeps_secrets(
  edit one: Village,
  edit other: Village,
  viewer: Name,
  name: Name,
  now: MonotonicTime,
) -> ProofOnly<Bool> fails nothing {
  proved require one.looks_like(other, viewer) and one.play is not none
  claim result

  if one.may_hold_seat(name, now) { one.hold_seat(name, now) }
  if other.may_hold_seat(name, now) { other.hold_seat(name, now) }
  proof_only(one.looks_like(other, viewer))
}

pub fn rejoining_keeps_secrets(
  edit one: Village,
  edit other: Village,
  viewer: Name,
  name: Name,
  key: Str,
  connection: ConnectionId,
  now: MonotonicTime,
) -> ProofOnly<Bool> fails nothing {
  proved require one.looks_like(other, viewer) and one.play is not none
  claim result

  proof if one.play is some(a) and other.play is some(b) { views_agree(a.game, b.game, viewer) }
  prove one.keeps_place_for(name, key, now) == other.keeps_place_for(name, key, now)
  is_same_answer = is_let_back(edit one, name, key, connection, now)
    == is_let_back(edit other, name, key, connection, now)

  prove is_same_answer
  prove have_heard_the_same(one.villagers, other.villagers, viewer)
  proof_only(is_same_answer and one.looks_like(other, viewer))
}

fn is_let_back(
  edit place: Village,
  name: Name,
  key: Str,
  connection: ConnectionId,
  now: MonotonicTime,
) -> Bool {
  place.rejoin(name, key, connection, now) catch _ { return false }
  true
}

// The same people are made to leave both.
pub proof fn lapsing_keeps_secrets(one: Village, other: Village, viewer: Name, now: MonotonicTime) {
  require one.looks_like(other, viewer)
  claim one.lapsed(now) == other.lapsed(now)

  lapses_agree(one.villagers, other.villagers, viewer, now)
}

pub fn leaving_keeps_secrets(
  edit one: Village,
  edit other: Village,
  viewer: Name,
  name: Name,
  now: MonotonicTime,
) -> ProofOnly<Bool> fails nothing {
  proved require one.looks_like(other, viewer)
  claim result

  proof if one.play is some(a) and other.play is some(b) {
    views_agree(a.game, b.game, viewer)
    game.leaving_looks_alike(a.game, b.game, viewer, name)
  }

  proof filters_agree(one.villagers, other.villagers, viewer, name)
  one.leave(name, now)
  other.leave(name, now)

  prove if one.play is not none { have_heard_the_same(one.villagers, other.villagers, viewer) }
  proof_only(burst_together_or_look_alike(one, other, viewer))
}

// Each action has a proof of its own, since one for them all is too long a search.
pub fn acting_keeps_secrets(
  edit one: Village,
  edit other: Village,
  viewer: Name,
  name: Name,
  action: Action,
  now: MonotonicTime,
) -> ProofOnly<Bool> fails nothing {
  proved require one.looks_like(other, viewer) and one.play is not none
  claim result

  match action {
    :look => looking_keeps_secrets(edit one, edit other, viewer, name, now)
    :pass => passing_keeps_secrets(edit one, edit other, viewer, name, now)
    :string(plan) => stringing_keeps_secrets(edit one, edit other, viewer, name, plan, now)
    :say(message) => saying_keeps_secrets(edit one, edit other, viewer, name, message, now)
    :start | :invite(_, _) | :dismiss(_) => {
      refusing_keeps_secrets(edit one, edit other, viewer, name, action, now)
    }
  }
}

// These actions are only for between games.
fn refusing_keeps_secrets(
  edit one: Village,
  edit other: Village,
  viewer: Name,
  name: Name,
  action: Action,
  now: MonotonicTime,
) -> ProofOnly<Bool> fails nothing {
  proved require one.looks_like(other, viewer) and one.play is not none
  proved require action is :start | :invite(_, _) | :dismiss(_)
  claim result

  one.act(name, action, now)
  other.act(name, action, now)
  proof_only(burst_together_or_look_alike(one, other, viewer))
}

fn looking_keeps_secrets(
  edit one: Village,
  edit other: Village,
  viewer: Name,
  name: Name,
  now: MonotonicTime,
) -> ProofOnly<Bool> fails nothing {
  proved require one.looks_like(other, viewer) and one.play is not none
  claim result

  proof if one.play is some(a) and other.play is some(b) { views_agree(a.game, b.game, viewer) }
  one.act(name, :look, now)
  other.act(name, :look, now)
  proof_only(burst_together_or_look_alike(one, other, viewer))
}

fn passing_keeps_secrets(
  edit one: Village,
  edit other: Village,
  viewer: Name,
  name: Name,
  now: MonotonicTime,
) -> ProofOnly<Bool> fails nothing {
  proved require one.looks_like(other, viewer) and one.play is not none
  claim result

  proof if one.play is some(a) and other.play is some(b) {
    game.passing_looks_alike(a.game, b.game, viewer, name)
  }

  one.act(name, :pass, now)
  other.act(name, :pass, now)
  proof_only(burst_together_or_look_alike(one, other, viewer))
}

fn stringing_keeps_secrets(
  edit one: Village,
  edit other: Village,
  viewer: Name,
  name: Name,
  plan: Plan,
  now: MonotonicTime,
) -> ProofOnly<Bool> fails nothing {
  proved require one.looks_like(other, viewer) and one.play is not none
  claim result

  proof if one.play is some(a) and other.play is some(b) {
    views_agree(a.game, b.game, viewer)
    game.stringing_looks_alike(a.game, b.game, viewer, name, plan)
  }

  one.act(name, :string(plan), now)
  other.act(name, :string(plan), now)

  // This step keeps the search short.
  prove if one.play is not none { have_heard_the_same(one.villagers, other.villagers, viewer) }
  proof_only(burst_together_or_look_alike(one, other, viewer))
}

// The message is the same in both, so this says nothing of what a speaker chooses to give away.
fn saying_keeps_secrets(
  edit one: Village,
  edit other: Village,
  viewer: Name,
  name: Name,
  message: Message,
  now: MonotonicTime,
) -> ProofOnly<Bool> fails nothing {
  proved require one.looks_like(other, viewer) and one.play is not none
  claim result

  proof if one.play is some(a) and other.play is some(b) { views_agree(a.game, b.game, viewer) }
  prove one.is_watcher(name) == other.is_watcher(name)
  prove one.may_speak(name, now) == other.may_speak(name, now)
  one.act(name, :say(message), now)
  other.act(name, :say(message), now)

  prove have_heard_the_same(one.villagers, other.villagers, viewer)
  proof_only(one.looks_like(other, viewer))
}

// With the same luck, a computer picks the same action in both. Others then see that as they would
// a person's, which `acting_keeps_secrets` covers.
pub proof fn computer_knows_no_secrets(
  one: Game,
  other: Game,
  name: Name,
  level: Level,
  seed: Int,
) {
  require one.looks_like(other, name)
  claim if computer_action(one, name, level, seed) returns a
      and computer_action(other, name, level, seed) returns b {
    a == b
  }
}

pub fn waiting_keeps_secrets(
  edit one: Village,
  edit other: Village,
  viewer: Name,
  now: MonotonicTime,
) -> ProofOnly<Bool> fails nothing {
  proved require one.looks_like(other, viewer)
  claim result

  proof if one.play is some(a) and other.play is some(b) and a.game.player_to_move() is some(name) {
    game.passing_looks_alike(a.game, b.game, viewer, name)
  }

  one.pass_if_overdue(now)
  other.pass_if_overdue(now)

  // This step keeps the search short.
  prove if one.play is not none { have_heard_the_same(one.villagers, other.villagers, viewer) }
  proof_only(burst_together_or_look_alike(one, other, viewer))
}

// `message` is a reply that doesn't come from the game, such as the rules.
pub fn telling_keeps_secrets(
  edit one: Village,
  edit other: Village,
  viewer: Name,
  name: Name,
  message: Str,
) -> ProofOnly<Bool> fails nothing {
  proved require one.looks_like(other, viewer)
  claim result

  one.tell(name, message)
  other.tell(name, message)
  proof_only(one.looks_like(other, viewer))
}

pub fn sending_keeps_secrets(
  edit one: Village,
  edit other: Village,
  viewer: Name,
  name: Name,
) -> ProofOnly<Bool> fails nothing {
  proved require one.looks_like(other, viewer)
  claim result

  is_same_output = one.take_outbox(name) == other.take_outbox(name)
  proof_only((is_same_output or name != viewer) and one.looks_like(other, viewer))
}

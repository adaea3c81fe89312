// Coming into a village, with its password if it has one, and leaving it.
part of village

pub type JoinRefusal = needs_password | has_no_password | name_taken | village_full

pub fn Village.join(edit self, name: Name, password: Name?, key: Name, connection: ConnectionId) {
  spec is_right_password = (old @password) == password.map(word => Secret.new(word))
  spec has_free_place = (old @villagers).size < 4
  spec can_displace = old @play is none and any was in old @villagers { was.link is :computer(_) }
  claim succeeds
    == (is_right_password and not (old self).is_here(name) and (has_free_place or can_displace))

  // Someone without the password learns nothing of who's inside, and nobody hears of a refusal.
  claim if not is_right_password { fails :needs_password or fails :has_no_password }
  claim if fails { identical(self, old self) }
  claim identical(@play, old @play)
  claim @is_undisturbed_by(old self, name)

  // The key is the newcomer's alone, and the others are told at most their name.
  claim if succeeds {
    @villagers.last() is some(newcomer)
      and newcomer.name == name
      and newcomer.key == Secret.new(key)
      and newcomer.link == :connected(connection)
  }

  claim if succeeds and has_free_place {
    @villagers.size == (old @villagers).size + 1 and every i, was in old @villagers {
      @villagers[i].is_same_but_for_news(was)
        and (@villagers[i].outbox == was.outbox
          or @villagers[i].outbox == added(was.outbox, "{name} arrives."))
    }
  }

  // In a full village only the latest computer loses its place, and the others hear that first.
  claim if succeeds and not has_free_place {
    @villagers.size == 4 and latest_computer(old @villagers) is some(at) and every i in 0..3 {
      spec was = (old @villagers)[if i < at { i } else { i + 1 }]
      spec goodbye = "{(old @villagers)[at].name} leaves."
      @villagers[i].is_same_but_for_news(was)
        and @villagers[i].outbox == added(added(was.outbox, goodbye), "{name} arrives.")
    }
  }

  @check_password(password)
  if @has_villager(name) { fail JoinRefusal.name_taken }
  if @villagers.size >= max_villagers { @make_room() }
  if not @is_watcher(name) { @tell_everyone("{name} arrives.") }
  @add(Villager { name, key: Secret.new(key), link: :connected(connection) })
  @tell(name, "Welcome, {name}. {@who_is_here()}")
  @tell(
    name,
    if @play is none { no_game } else { "A game is under way. You can watch, and play the next." },
  )
  if @password is not none {
    @tell(name, "This village is closed. Its password is the word after your name.")
  }

  @tell(name, "If you're cut off, type: rejoin {@name} {name} {key}")
}

fn Village.check_password(self, given: Name?) {
  match @password {
    none => if given is not none { fail JoinRefusal.has_no_password }
    some(password) => {
      if not (given is some(guess) and password.matches(guess)) { fail JoinRefusal.needs_password }
    }
  }
}

// Between games, the most recently invited computer gives up its place to a person.
fn Village.make_room(edit self) {
  claim if succeeds { others_see_computer_go(old @villagers, @villagers) }

  if @play is not none { fail JoinRefusal.village_full }
  latest = @villagers.find_last_where(villager => villager.link is :computer(_))
    else fail JoinRefusal.village_full
  proof only_one_has_name(@villagers, latest)
  @see_off(@villagers[latest].name)
}

// Villagers are listed in the order that they arrived.
spec fn latest_computer(villagers: [Villager]) -> Int? {
  villagers.find_last_where(villager => villager.link is :computer(_))
}

proof fn only_one_has_name(villagers: [Villager], at: Int) {
  require 0 <= at < villagers.size
  require every i, one in villagers { i == at or one.name != villagers[at].name }
  claim villagers.filter(one => one.name != villagers[at].name) == villagers.without(at)
}

fn Village.add(edit self, take newcomer: Villager) {
  proved require @villagers.size < 4 and not @is_here(newcomer.name)
  proved require if newcomer.link is :computer(_) { newcomer.key is none }
  claim one_is_added(old @villagers, @villagers, newcomer)

  @villagers.push(newcomer)
}

pub fn Village.leave(edit self, name: Name, now: MonotonicTime) {
  claim @is_undisturbed_by(old self, name)
  claim every other: Name {
    @is_here(other) == ((old self).is_here(other) and other != name)
  }

  claim if old @play is some(was) {
    spec next = game.after_leaving(was.game, name)
    if was.game.player_to_move() == name {
      @has_ended_turn(was, next, now)
    } else {
      @play is some(play)
        and identical(play.game, next)
        and next.turns_taken == was.game.turns_taken
    }
  }

  if @is_watcher(name) { return @villagers.retain(villager => villager.name != name) }

  // At no point may a village hold a game whose player has gone, or one that's over. So the game is
  // set aside until it too has lost this player, and is put back only if it has turns left.
  current = @play.take()
  @see_off(name)

  var play = current else return
  was_to_move = play.game.player_to_move() == name
  play.game.leave(name)
  if was_to_move { @continue_or_end_game(play.game, now) } else { @play = play }
}

fn Village.see_off(edit self, name: Name) {
  proved require @play is none
  claim others_hear_goodbye(old @villagers, @villagers, name)
  claim every other: Name {
    @is_here(other) == ((old self).is_here(other) and other != name)
  }

  @villagers.retain(villager => villager.name != name)
  @tell_everyone("{name} leaves.")
}

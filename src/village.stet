// The people and computers in one village, the game that they're playing, and what each of them is
// told. This file has the village's state, the rules that all of its methods keep, and `act`, where
// a villager's commands come in. Each subject has a part of its own.
part village_changes
part village_computers
part village_joining
part village_seats
part village_secrecy
part village_talk
part village_telling
part village_turns

import random
import ./chart
import ./command { Action }
import ./computer { Knowledge, Level }
import ./game { Game, Plan }
import ./names { Name }
import ./narration
import ./outbox { Outbox }
import ./roofs
import ./secrets { Secret }
import ./speech { Message, Pace }
import ./spout

pub const max_villagers = spout.Bearing.all.size  // Each needs a clue of a different bearing.

const no_game = "The sky is clear. Type start when everyone is here."
const under_way = "A game is already under way."

pub type ConnectionId = distinct Int

type Link = connected(ConnectionId) | cut_off(held_until: MonotonicTime) | computer(Level)

// A computer has no key.
data Villager {
  name: Name,
  key: Secret?,
  link: Link,
  outbox: Outbox = Outbox.new(),
  pace: Pace = Pace.new(),
}

spec fn Villager.has_same_place(self, other: Villager) -> Bool {
  @name == other.name and @key == other.key and @link == other.link
}

spec fn Villager.is_same_but_for_news(self, other: Villager) -> Bool {
  @has_same_place(other) and @pace == other.pace
}

// A game that's under way, and when the player to move runs out of time.
data Play { game: Game, turn_ends: MonotonicTime }

data Report { text: Text, sent_at: MonotonicTime }

pub type Village {
  name: Name,
  password: Secret?,
  villagers: List<Villager> = [],
  play: Play? = none,
  last_report: Report? = none,
}
  // A village stays as open or as closed as it was founded.
  claim every method { @password == old @password }

  // Joining is the only way in for a person.
  claim every method except [join, add] {
    every name: Name {
      if @is_here(name) { (old self).is_here(name) or @has_computer(name) }
    }
  }

  // Nothing else changes anyone's key, or which connection has their place.
  claim every method except [join, rejoin, hold_seat, add, set_link] {
    every villager in @villagers {
      (any was in old @villagers { villager.has_same_place(was) })
        or (villager.link is :computer(_) and not (old self).is_here(villager.name))
    }
  }

  // Only talking changes how often someone has been heard.
  claim every method except [act, say, count_message] {
    every villager in @villagers {
      every was in old @villagers {
        if was.name == villager.name { was.pace == villager.pace }
      }
    }
  }

  // There are never too many for a game, and no two share a name, and so a clue.
  claim @villagers.size <= 4
  claim every j, later in @villagers {
    every i in 0..j { @villagers[i].name != later.name }
  }

  // No key opens a computer's place.
  claim every villager in @villagers {
    if villager.link is :computer(_) { villager.key is none }
  }

  // A game is dropped as soon as it's over, and never waits for someone who isn't here.
  claim if @play is some(play) { not play.game.is_over() and @has_players_of(play.game) }

  // Only a start, a move, a leaving or a deadline touches the game.
  claim every method except [
    act,
    move_computer,
    leave,
    pass_if_overdue,
    start,
    string,
    pass,
    begin_game,
    continue_or_end_game,
    begin_turn,
    end_game,
  ] { identical(@play, old @play) }

  // Nothing gives the player to move more time, or starts their game again.
  claim every method except [begin_game, continue_or_end_game, begin_turn] {
    if old @play is some(was) and @play is some(play) {
      play.game.turns_taken > was.game.turns_taken
        or (play.game.turns_taken == was.game.turns_taken and play.turn_ends == was.turn_ends)
    }
  }

spec fn Village.has_computer(self, name: Name) -> Bool {
  any villager in @villagers { villager.name == name and villager.link is :computer(_) }
}

spec fn Village.has_players_of(self, playing: Game) -> Bool {
  every name: Name {
    if playing.is_playing(name) { @is_here(name) }
  }
}

// If a game was under way and this wasn't one of its players, then the game is just as it was, and
// so is everyone else, down to what they've been told.
spec fn Village.is_undisturbed_by(self, was: Village, name: Name) -> Bool {
  if was.play is some(play) and not play.game.is_playing(name) {
    identical(@play, was.play)
      and every villager in was.villagers { villager.name == name or @villagers.has(villager) }
  }
}

// The same, but only of the game and its players.
spec fn Village.spares_players(self, was: Village, name: Name) -> Bool {
  if was.play is some(play) and not play.game.is_playing(name) {
    identical(@play, was.play) and every villager in was.villagers {
      if play.game.is_playing(villager.name) { @villagers.has(villager) }
    }
  }
}

pub fn Village.new(take name: Name, password: Name?) -> Village {
  claim result.password == password.map(word => Secret.new(word))

  Village { name, password: password.map(word => Secret.new(word)) }
}

pub fn Village.has_people(self) -> Bool {
  @villagers.any(villager => villager.link is not :computer(_))
}

// Claims say `is_here`, and code that runs asks `has_villager`.
spec fn Village.is_here(self, name: Name) -> Bool {
  any villager in @villagers { villager.name == name }
}

fn Village.has_villager(self, name: Name) -> Bool {
  claim result == @is_here(name)

  @villagers.any(villager => villager.name == name)
}

pub fn Village.has_player(self, name: Name) -> Bool {
  claim result == (@play is some(play) and play.game.is_playing(name))

  @play is some(play) and play.game.has_player(name)
}

// Whether a game is under way without this person. Until it's over, nobody is told when they come
// or go, or they could bury a player in news.
fn Village.is_watcher(self, name: Name) -> Bool { @play is not none and not @has_player(name) }

pub fn Village.act(edit self, name: Name, action: Action, now: MonotonicTime) {
  // A turn ends when its own player passes or asks for a legal net. Nothing else touches the game.
  claim if old @play is some(was) {
    spec is_their_turn = was.game.player_to_move() == name
    if is_their_turn and action is :pass {
      @has_ended_turn(was, game.after_passing(was.game, name), now)
    } else if is_their_turn and action is :string(plan) and was.game.is_legal(plan) {
      @has_ended_turn(was, game.after_stringing(was.game, name, plan).game, now)
    } else {
      identical(@play, old @play)
    }
  }

  claim if old @play is none and @play is some(play) { play.turn_ends == now + 2m }

  claim if action is :say(message) {
    @has_relayed(old self, name, speech.quote(name, message), now)
  }

  // A watcher's message is heard by the other watchers, but nothing of theirs reaches a player.
  claim if action is not :say(_) { @is_undisturbed_by(old self, name) }
  claim @spares_players(old self, name)

  match action {
    :start => @start(name, now)
    :string(plan) => @string(name, plan, now)
    :pass => @pass(name, now)
    :look => @look(name)
    :invite(guest, level) => @invite(name, guest, level)
    :dismiss(guest) => @dismiss(name, guest)
    :say(message) => @say(name, message, now)
  }
}

fn Village.look(edit self, name: Name) {
  playing = @play?.game else return @tell(name, "{@who_is_here()}\n{no_game}")
  @tell(name, "{narration.view(playing, name)}\n{narration.whose_turn(playing, name)}")
}

fn Village.roll(self) -> List<Name> { @villagers.map(villager => villager.name) }

fn Village.who_is_here(self) -> Text {
  "In the village: {@villagers.map(villager => villager.title()).join(", ")}."
}

fn Villager.title(self) -> Text {
  if @link is :computer(level) { "{@name} ({level.name} computer)" } else { @name }
}

fn Village.position_of(self, name: Name) -> Size {
  @villagers.find_where(villager => villager.name == name)
    else panic("a connected villager is in the village")
}

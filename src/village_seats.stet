// Holding the place of someone who's cut off, and giving it back to whoever has their key.
part of village

const hold_time = 60s
const report_grace = 10s  // A dead connection may only come to light when the report is sent to it.

pub data NoPlaceKept {}

pub fn Village.is_connected(self, name: Name, connection: ConnectionId) -> Bool {
  @villagers.any(villager => villager.name == name and villager.link == :connected(connection))
}

// Whether this villager should keep their place if their connection ends now.
pub fn Village.may_hold_seat(self, name: Name, now: MonotonicTime) -> Bool {
  if @play is not none { return @has_player(name) }
  @last_report is some(last) and now - last.sent_at < report_grace
}

// The village goes on just as if they were still connected.
pub fn Village.hold_seat(edit self, name: Name, now: MonotonicTime) {
  require @may_hold_seat(name, now)
  claim one_is_relinked(old @villagers, @villagers, name, :cut_off(now + 60s))

  @set_link(name, :cut_off(now + hold_time))
}

pub fn Village.held_seat_count(self) -> Int {
  @villagers.count(villager => villager.link is :cut_off(_))
}

// Those who have been cut off for too long, and have yet to be made to leave.
pub fn Village.lapsed(self, now: MonotonicTime) -> List<Name> {
  claim every name: Name {
    result.has(name) == any villager in @villagers {
      villager.name == name and villager.link is :cut_off(held_until) and held_until <= now
    }
  }

  @villagers.filter(villager => villager.link.has_lapsed(now)).map(villager => villager.name)
}

fn Link.has_lapsed(self, now: MonotonicTime) -> Bool {
  self is :cut_off(held_until) and now >= held_until
}

// Gives the villager's place to a new connection, which is brought up to date in place of any news
// that was waiting.
pub fn Village.rejoin(
  edit self,
  name: Name,
  key: Str,
  connection: ConnectionId,
  now: MonotonicTime,
) {
  claim succeeds == any was in old @villagers {
    was.name == name
      and was.key is some(secret)
      and key == secret.spelling()
      and if was.link is :cut_off(held_until) { now < held_until }
  }

  claim if (old self).has_computer(name) { fails }
  claim if fails { identical(self, old self) }

  // Nobody else hears of it, or loses their place.
  claim if succeeds {
    @villagers.size == (old @villagers).size and every i, was in old @villagers {
      if was.name == name {
        @villagers[i].is_same_but_for_news(Villager { ..was, link: :connected(connection) })
      } else {
        @villagers[i] == was
      }
    }
  }

  if not @keeps_place_for(name, key, now) { fail NoPlaceKept {} }

  @set_link(name, :connected(connection))
  _ = @take_outbox(name)
  @tell(name, "Welcome back, {name}.")

  // The report may have gone to a connection that had died unnoticed.
  if @play is none and @last_report is some(missed) { @tell(name, missed.text) }
  @look(name)
}

fn Village.keeps_place_for(self, name: Name, key: Str, now: MonotonicTime) -> Bool {
  @villagers.any(one => {
    secret = one.key else return false
    one.name == name and secret.matches(key) and not one.link.has_lapsed(now)
  })
}

fn Village.set_link(edit self, name: Name, link: Link) {
  proved require link is not :computer(_)
  claim one_is_relinked(old @villagers, @villagers, name, link)

  @villagers[@position_of(name)].link = link
}

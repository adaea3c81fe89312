// The people in one village, and what each of them is told.
import ./names { Name }
import ./outbox { Outbox }

pub const max_villagers = 4

data Villager { name: Name, outbox: Outbox = Outbox.new() }

pub type Village { villagers: List<Villager> = [] }

pub type JoinRefusal = name_taken | village_full

pub fn Village.new() -> Village { Village {} }

pub fn Village.is_empty(self) -> Bool { @villagers.is_empty() }

pub fn Village.join(edit self, name: Name) {
  if @villagers.any(villager => villager.name == name) { fail JoinRefusal.name_taken }
  if @villagers.size >= max_villagers { fail JoinRefusal.village_full }
  @tell_everyone("{name} arrives.")
  @villagers.push(Villager { name })
  @tell(name, "Welcome, {name}. In the village: {@roll().join(", ")}.")
}

pub fn Village.leave(edit self, name: Name) {
  @villagers.retain(villager => villager.name != name)
  @tell_everyone("{name} leaves.")
}

pub fn Village.has_output(self, name: Name) -> Bool { @villager(name).outbox.text != "" }

pub fn Village.take_outbox(edit self, name: Name) -> Outbox {
  replace(edit @villager(name).outbox, Outbox.new())
}

pub fn Village.tell(edit self, name: Name, message: Str) { @villager(name).outbox.add(message) }

fn Village.tell_everyone(edit self, message: Str) {
  for edit villager in @villagers { villager.outbox.add(message) }
}

fn Village.roll(self) -> List<Name> { @villagers.map(villager => villager.name) }

fn Village.villager(self, name: Name) -> edit Villager {
  @villagers.first_where(villager => villager.name == name)
    else panic("a villager stays until their connection ends")
}

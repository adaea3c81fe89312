// Nets, and the rigging that they make together.
import ./fish { Fish }
import ./grid { Area }
import ./names { Name }

pub const max_height = 6

pub type Height = Int where 1 <= it <= max_height

// `strength` is the most that it can hold, and `lightest_stopped` is the lightest fish that can't
// slip through it. Both are in kilograms.
pub table Mesh | max_squares: Int | strength: Int | lightest_stopped: Int {
  wide         | 20               | 45            | 5
  small        | 6                | 60            | 1
}

// `number` is what players call the net.
pub data Net { number: Int, owner: Name, area: Area, height: Height, mesh: Mesh }

// Whether the net is beneath the fish, and its mesh is fine enough.
pub fn Net.can_stop(self, fish: Fish) -> Bool {
  claim result == (@area.covers(fish.square) and (@mesh is :small or fish.species is :tuna | :cod))

  @area.covers(fish.square) and fish.species.kilograms >= @mesh.lightest_stopped
}

pub fn Net.tangles_with(self, other: Net) -> Bool {
  @height == other.height and @area.overlaps(other.area)
}

// The nets that have been strung, from the highest down. No two at one height share a square.
pub type Rigging { pub readonly nets: List<Net> = [] }
  claim every j, lower in @nets {
    every i in 0..j {
      @nets[i].height >= lower.height and not @nets[i].tangles_with(lower)
    }
  }

pub data Tangled { other: Net }

pub fn Rigging.new() -> Rigging { Rigging {} }

pub fn Rigging.has_room(self, area: Area, height: Height) -> Bool {
  not @nets.any(other => other.height == height and other.area.overlaps(area))
}

pub fn Rigging.string(edit self, net: Net) {
  claim fails == (old @nets).any(other => other.tangles_with(net))
  claim if fails { @nets == old @nets } else { is_permutation(@nets, old @nets + [net]) }

  if @nets.first_where(other => other.tangles_with(net)) is some(other) { fail Tangled { other } }
  position = @nets.find_where(other => other.height < net.height) else @nets.size
  @nets.insert(position, net)
}

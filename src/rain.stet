// What happens when the fish fall on the nets.
import ./fish { Fish }
import ./names { Name }
import ./nets { Net, Rigging }

// `load` is every fish that reached the net and didn't slip through. A torn net dumped them all.
pub data Haul { net: Net, load: List<Fish>, is_torn: Bool }

// What became of a shower. Its fields are read-only, so that the report can rely on these rules.
pub type Aftermath {
  pub readonly shower: List<Fish>,
  pub readonly hauls: List<Haul>,
  pub readonly ground: List<Fish>,
}
  // The hauls go from the highest net down.
  claim every j, lower in @hauls {
    every i in 0..j {
      @hauls[i].net.height >= lower.net.height and not @hauls[i].net.tangles_with(lower.net)
    }
  }

  // Every fish ends in exactly one net or on the ground.
  claim every one: Fish {
    count_in_nets(@hauls, one) + @ground.count_of(one) == @shower.count_of(one)
  }

  // A fish stops at the highest intact net beneath it whose mesh is fine enough.
  claim every haul in @hauls { haul.load == caught_by(haul.net, @hauls, @shower) }
  claim @ground == @shower.filter(one => falls_to(@hauls, 0, one))

  // A net tears when its load exceeds its strength, and only then.
  claim every haul in @hauls {
    haul.is_torn == (haul.load.sum(one => one.species.kilograms) > haul.net.mesh.strength)
  }

spec fn keeps(haul: Haul, falling: Fish) -> Bool { not haul.is_torn and haul.net.can_stop(falling) }

// No intact net above this height can stop the fish. The ground is at 0.
pub spec fn falls_to(hauls: [Haul], height: Int, falling: Fish) -> Bool {
  every haul in hauls { haul.net.height <= height or not keeps(haul, falling) }
}

spec fn caught_by(net: Net, hauls: [Haul], shower: [Fish]) -> [Fish] {
  shower.filter(one => net.can_stop(one) and falls_to(hauls, net.height, one))
}

spec fn count_in_nets(hauls: [Haul], one: Fish) -> Int {
  hauls.sum(haul => if haul.is_torn { 0 } else { haul.load.count_of(one) })
}

pub fn fall(shower: [Fish], rigging: Rigging) -> Aftermath {
  claim result.shower == shower and result.hauls.map(haul => haul.net) == rigging.nets

  var hauls = List<Haul>(), falling = copy shower
  for at, net in rigging.nets {
    invariant hauls.size == at and every i, haul in hauls { haul.net == rigging.nets[i] }
    invariant falling == shower.filter(one => falls_to(hauls, 0, one))
    invariant every haul in hauls { haul.load == caught_by(haul.net, hauls, shower) }

    load = falling.filter(one => net.can_stop(one))
    is_torn = fish.weight(load) > net.mesh.strength
    if not is_torn { falling.retain(one => not net.can_stop(one)) }
    haul = Haul { net, load, is_torn }
    proof add_lowest(hauls, haul, shower)
    hauls.push(haul)
  }

  Aftermath { shower, hauls, ground: falling }
}

// A net that hangs no higher than the others gets what they left, and takes nothing from them.
proof fn add_lowest(hauls: [Haul], lowest: Haul, shower: [Fish]) {
  require every haul in hauls {
    haul.net.height >= lowest.net.height and not haul.net.tangles_with(lowest.net)
  }

  spec extended = hauls + [lowest]
  spec left = shower.filter(one => falls_to(hauls, 0, one))
  claim every haul in hauls {
    caught_by(haul.net, extended, shower) == caught_by(haul.net, hauls, shower)
  }

  claim caught_by(lowest.net, extended, shower) == left.filter(one => lowest.net.can_stop(one))
  claim shower.filter(one => falls_to(extended, 0, one))
    == left.filter(one => not keeps(lowest, one))
}

// The kilograms in a player's intact nets.
pub fn Aftermath.score(self, player: Name) -> Int {
  claim result == @hauls.sum(haul => {
    if haul.is_torn or haul.net.owner != player {
      0
    } else {
      haul.load.sum(one => one.species.kilograms)
    }
  })

  @hauls
    .filter(haul => haul.net.owner == player and not haul.is_torn)
    .sum(haul => fish.weight(haul.load))
}

import ./nets { Net }
import ./samples { net }
import ./grid { Square }

fn held_by(player: Name, storm: Aftermath) -> List<Fish> {
  storm.hauls
    .filter(haul => haul.net.owner == player and not haul.is_torn)
    .flat_map(haul => haul.load)
}

// Really strings the net and drops the fish again, and weighs those that its owner didn't have.
fn plain_gain(storm: Aftermath, take rigging: Rigging, extra: Net) -> Int {
  rigging.string(extra) catch _ { panic("there was room") }
  again = rain.fall(storm.shower, rigging)
  haul = again.hauls.first_where(one => one.net == extra) else panic("the net is up")
  had = held_by(extra.owner, storm)
  if haul.is_torn { 0 } else { fish.weight(haul.load.filter(one => not had.has(one))) }
}

test "a forecast agrees with stringing the net in each of its storms" (
  from: Square,
  to: Square,
  mesh: Mesh,
  height: Height,
  seed: Int,
) {
  rigging = samples.rigging([
    net(1, "ann", "C3-F7", :wide, 5),
    net(2, "gull", "D5-E7", :small, 3),
    net(3, "ann", "E2-F4", :small, 3),
    net(4, "gull", "B2-F5", :wide, 2),
  ])
  area = Area.between(from, to)
  if not rigging.has_room(area, height) { return }

  clue = Clue { bearing: :north_south, first_line: 3 }
  var rng = random.new(seed), same_rng = random.new(seed)
  extra = Net { number: 5, owner: "gull", area, height, mesh }
  expect make("gull", clue, rigging, edit rng).gain(area, mesh, height)
    == imagine_storms(clue, rigging, edit same_rng).sum(storm => plain_gain(storm, rigging, extra))
}

// The rules as players read them. The numbers come from the code that enforces them.
import ./fish { Species }
import ./game
import ./nets { Mesh }
import ./spout
import ./village

pub fn text() -> Text {
  shoals = Species.all.map(kind => "{kind.per_spout} {kind.plural} of {kind.kilograms} kg")
  """
    A waterspout is coming. Your private clue narrows down where it will burst.
    Its fish land up to {spout.reach} squares from there, and thickest in the middle:
      {shoals.join(", ")}.
    You get {game.turns_each} turns of {village.turn_time.seconds()} seconds, and can string one net in each.
    Tie it to two rooftops, which become its opposite corners. It hangs as high as
    the shorter of their poles, or lower if you say so. Nets at the same height
    can't share a square.
      {describe(:wide)}
      {describe(:small)}
    A fish stops in the highest net that can stop it. A net with more than it can
    bear tears, and dumps everything on those below. The heaviest catch wins.
    The others have different clues, so watch where they string their nets.
    Between games, invite gull easy or invite gull hard adds a computer villager,
    and dismiss gull sends it away. An easy one strings at random, and a hard one
    plays to win. It has a clue of its own, and knows no more than you would.
    If the village is full between games, a computer makes way for a person.
    The limits:
      A full or overloaded server can slow a game, or refuse a player whose seat
        is held.
      A long message can wrap on your screen so that its end looks like news.
      Someone inside a village can flood watchers, or anyone between games, by
        leaving and joining or by inviting and dismissing.
      Whoever says their key gives away their place.
    """
}

fn describe(mesh: Mesh) -> Text {
  stopped = Species.all.filter(kind => kind.kilograms >= mesh.lightest_stopped)
  prey = stopped.map(kind => kind.plural).join(", ")
  "{mesh.name}: up to {mesh.max_squares} squares, bears {mesh.strength} kg, stops {prey}"
}

expect describe(:wide) == "wide: up to 20 squares, bears 45 kg, stops tuna, cod"
expect text().lines().all(line => line.size <= 80)

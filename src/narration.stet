// Puts a game into words, as each villager may hear it.
import ./chart
import ./game { Game, Refusal }
import ./names { Name }
import ./rain { Aftermath }
import ./report
import ./spout { Spout }

pub fn announcement(fresh: Game) -> Text {
  "A waterspout is coming! Order of play: {fresh.players().join(", ")}."
}

// The map as this villager may see it, with their clue if they have one.
pub fn view(playing: Game, name: Name) -> Text {
  clue = playing.clue_for(name)
  map = chart.before_the_storm(playing.roofs, playing.rigging, clue)
  known = clue else return map
  suspects = known.suspects().map(square => square.name()).join(" ")
  "{map}\nYour clue: {known.bearing.omen}.\nThe spout will burst over one of {suspects}."
}

// What a villager is told when a turn begins.
pub fn turn_news(playing: Game, name: Name) -> Text {
  turn = whose_turn(playing, name)
  if playing.player_to_move() == name { "{view(playing, name)}\n{turn}" } else { turn }
}

pub fn whose_turn(playing: Game, listener: Name) -> Text {
  mover = playing.player_to_move() else panic("a finished game is dropped")
  progress = "{playing.round()} of {game.turns_each}"
  if mover == listener {
    "Your turn ({progress}). Type net ROOF ROOF wide|small [HEIGHT], or pass."
  } else {
    "It's {mover}'s turn ({progress})."
  }
}

pub fn explain(refusal: Refusal) -> Text {
  match refusal {
    :not_your_turn => "It isn't your turn."
    :one_rooftop => "A net needs two different rooftops."
    :too_large(mesh, square_count) => {
      "That's {square_count} squares, and a {mesh.name} net covers at most {mesh.max_squares}."
    }
    :too_high(shorter_pole) => "The shorter of those poles is only {shorter_pole} high."
    :tangled(other) => "That would tangle with {chart.describe(other)}."
  }
}

// The report, which everyone hears alike.
pub fn ending(finished: Game, burst: Spout, after: Aftermath) -> Text {
  """
    The waterspout bursts over {burst.eye.name()}, and it rains fish!
    {chart.after_the_storm(burst.shower, finished.rigging)}
    {report.story(after, finished.players())}
    Type start to play again.
    """
}

// Draws the village as text.
import ./fish { Fish }
import ./grid { Square }
import ./nets { Net, Rigging }
import ./roofs { Roofs }
import ./spout { Clue }

const cell_width = 3
const panel_width = 39  // Two panels fit in 80 columns.

// What a player plans by. It's given no secret but that player's own clue.
pub fn before_the_storm(roofs: Roofs, rigging: Rigging, clue: Clue?) -> Text {
  title = if clue is none { "Pole heights" } else { "Pole heights (? fits your clue)" }
  poles = panel(title, square => {
    mark = if clue is some(known) and known.allows(square) { "?" } else { "" }
    "{mark}{roofs.pole(square)}"
  })

  net_lines = rigging.nets.map(net => "  {describe(net)}")
  (side_by_side(poles, nets_from_above(rigging)) + net_lines).join("\n")
}

pub fn after_the_storm(shower: [Fish], rigging: Rigging) -> Text {
  weights = panel("Kilograms that fell", square => {
    kilograms = fish.weight(shower.filter(one => one.square == square))
    if kilograms == 0 { "." } else { "{kilograms}" }
  })

  side_by_side(weights, nets_from_above(rigging)).join("\n")
}

pub fn describe(net: Net) -> Text {
  "net {net.number} ({net.owner}, {net.mesh.name}, {net.area.name()}, height {net.height})"
}

fn nets_from_above(rigging: Rigging) -> List<Text> {
  panel("Highest net", square => {
    highest = rigging.nets.first_where(net => net.area.covers(square)) else return "."
    "{highest.number}"
  })
}

fn panel(title: Str, cell: fn(Square) -> Text) -> List<Text> {
  column_names = List.filled_by(grid.side, column => grid.column_name(column))
  var lines: List<Text> = ["    {title}", panel_line("", column_names)]
  for row in 0..grid.side {
    cells = List.filled_by(grid.side, column => cell(Square { column, row }))
    lines.push(panel_line(grid.row_name(row), cells))
  }

  lines
}

fn panel_line(label: Str, cells: [Text]) -> Text {
  label.pad_start(2) + cells.map(text => text.pad_start(cell_width)).join("")
}

fn side_by_side(left: [Text], right: [Text]) -> List<Text> {
  List.filled_by(left.size, i => left[i].pad_end(panel_width) + right[i])
}

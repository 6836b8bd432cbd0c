// Draws the window. It's given only a View, so nothing hidden can show through.
import ./scenery { Scenery, Sight, View, window_width }

const column_width = 12
const width = window_width * column_width
const height = 6
const horizon_row = 3

// Each sheet has a drawing for every kind of Scenery, in the order of that type's cases.
const near_sheet: [Str; height] = [
  `     __        .%%%%.           (    \   ||   /   .--..--.  `,
  `   .'  '.    .%%%%%%%%.    _____||     .----.    (        ) `,
  `  /  ,   \   %%%%%%%%%%   /      \  --( o  o )--  '------'  `,
  ` / ,    , \   '%%\/%%'   /________\    '.__.'     / / / / / `,
  `/    ,   , \     ||      | []  __ |  /   ||   \  / / / / /  `,
  `""""""""""""  ,,/__\,,   |____|__||             ~~~~~~~~~~~ `,
]

const far_sheet: [Str; height] = [
  `                                       \ | /        .--.    `,
  `     /\          ^                    -- O --      (____)   `,
  `    /  \/\      /^\         /\_        / | \       ' ' '    `,
  `.../    \ \.....'|'.........|n|.............................`,
  `                                                            `,
  `                                                            `,
]

const walker_indent = 28
const walker_poses: [[Str; 3]; 2] = [[` o `, `/|\`, `/ \`], [` o `, `<|\`, ` |\`]]
const road = "_______.________,____o___"

// `position` only sets the walker's stride and the stones on the road.
pub fn draw(view: View, position: Size) -> Text {
  var rows = List.filled_by(height, row => view.map(sight => drawing_row(sight, row)).join(""))
  rows.append(walker_rows(position))

  var picture = ".={"=".repeat(width)}=.\n"
  for row in rows { picture.add("||{row}||\n") }
  picture + "'={view.map(label).join("")}='\n"
}

fn drawing_row(sight: Sight?, row: Int) -> Text {
  seen = sight else return (if row == horizon_row { "." } else { " " }).repeat(column_width)
  sheet = match seen.layer {
    :near => near_sheet
    :far => far_sheet
  }

  left = Int(seen.scenery) * column_width
  sheet[row][left..left + column_width]
}

fn walker_rows(position: Size) -> List<Text> {
  [head, arms, legs] = walker_poses[position % walker_poses.size]
  indent = " ".repeat(walker_indent)
  start = position * 7 % road.size
  ground = road.repeat(width / road.size + 2)[start..start + width]
  [
    (indent + head).pad_end(width),
    (indent + arms).pad_end(width),
    "{ground[..walker_indent]}{legs}{ground[walker_indent + legs.size..]}",
  ]
}

// Names a column's sight on the window's sill.
fn label(sight: Sight?) -> Text {
  name: Text = if sight is some(seen) { " {seen.layer.name} {seen.scenery.name} " } else { "" }
  name.pad_start((column_width + name.size) / 2, '=').pad_end(column_width, '=')
}

// Draws the track, with the marble's energy under each joint and a label under each piece.
import extra/tui { Frame, Style }
import ./marble
import ./piece { Energy }
import ./players { player }
import ./sight { SeenPiece }

// `joints` has the energy at each joint that the marble has reached so far.
pub data Scene { pieces: List<SeenPiece>, joints: List<Energy> = [marble.launch_energy] }

const picture_rows = 8
const energy_row = picture_rows
const label_row = picture_rows + 1
const builder_row = picture_rows + 2

// The columns before the first joint and after the last.
const left_margin = 9
const right_margin = 3

const widest_piece = 9

pub fn draw(scene: Scene, columns: Size) -> Frame {
  var frame = Frame.new((columns, builder_row + 1))

  // Pieces get narrower as the track grows, so that every joint is always in view.
  room = columns - left_margin - right_margin
  width = min(room / max(scene.pieces.size, 1), widest_piece)

  frame.put(1, energy_row, "energy", Style { dim: true })
  for at, energy in scene.joints {
    frame.put(left_margin + at * width, energy_row, "{energy}", Style { bold: true })
  }

  for at, seen in scene.pieces {
    draw_labels(edit frame, seen, left_margin + at * width, width)
  }

  frame
}

fn draw_labels(edit frame: Frame, seen: SeenPiece, left: Int, width: Int) {
  size = if seen.size is some(known) { "{known}" } else { "?" }
  name = seen.shape.name
  label = if width > "brake 1".size { "{name} {size}" } else { "{name[..1].upper_ascii()}{size}" }
  builder = player(seen.builder)

  middle = left + (width + 1) / 2
  style = Style { color: builder.color, bold: seen.size is not none }
  frame.put(middle - label.size / 2, label_row, label, style)
  frame.put(middle - 1, builder_row, builder.name, Style { color: builder.color, dim: true })
}

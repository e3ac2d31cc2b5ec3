// Draws the track, with the marble's energy under each joint and a label under each piece.
import extra/tui { Color, Frame, Style }
import ./dots { Dots, Point, cell_height, cell_width }
import ./marble
import ./piece { Energy }
import ./players { Players, color }
import ./rails { Rail }
import ./sight { SeenPiece }

pub data Scene {
  players: Players,
  pieces: List<SeenPiece>,
  // The energy at each joint that the marble has reached so far.
  joints: List<Energy> = [marble.launch_energy],
  // How far it is through the piece after the last of those joints, from 0 to 1.
  along: F64 = 0.0,
  has_stopped: Bool = false,
}

fn Scene.is_stopper(self, at: Size) -> Bool { @has_stopped and at == @joints.size - 1 }

fn Scene.color_of(self, at: Size) -> Color {
  if @is_stopper(at) { :red } else { color(@pieces[at].builder) }
}

const picture_rows = 8
const energy_row = picture_rows
const label_row = picture_rows + 1
const builder_row = picture_rows + 2

// The columns before the first joint and after the last.
const left_margin = 9
const right_margin = 3

const widest_piece = 9

// Enough points along one piece to leave no gap between its dots.
const points_per_piece = 80

const dim = Style { dim: true }

pub fn draw(scene: Scene, columns: Size) -> Frame {
  var frame = Frame.new((columns, builder_row + 1))

  // Pieces get narrower as the track grows, so that every joint is always in view.
  room = columns - left_margin - right_margin
  width = min(room / max(scene.pieces.size, 1), widest_piece)

  laid = rails.lay_out(
    scene.pieces.map(seen => seen.shape),
    left_margin * cell_width,
    width * cell_width,
    picture_rows * cell_height - 1,
  )
  draw_picture(edit frame, scene, laid)

  frame.put(1, energy_row, "energy", dim)
  for at, energy in scene.joints {
    frame.put(left_margin + at * width, energy_row, "{energy}", Style { bold: true })
  }

  for at in 0..scene.pieces.size { draw_labels(edit frame, scene, at, width) }

  frame
}

fn draw_picture(edit frame: Frame, scene: Scene, laid: [Rail]) {
  start = rails.first_joint(left_margin * cell_width)
  joints = [start] + laid.map(rail => rail.point(1.0))
  for joint in joints { draw_post(edit frame, joint) }

  var picture = Dots.new()
  plot_launch_ramp(edit picture, start)
  for at, rail in laid {
    plot_rail(edit picture, rail, Style { color: scene.color_of(at) })
  }

  picture.paint(edit frame)

  passed = scene.joints.size - 1
  contact = if laid.get(passed) is some(rail) { rail.point(scene.along) } else { joints[passed] }
  draw_marble(edit frame, contact)
}

// A post leads the eye from a joint down to its energy.
fn draw_post(edit frame: Frame, joint: Point) {
  (column, top) = joint.cell()
  for row in top + 1..picture_rows { frame.put(column, row, "┊", dim) }
}

fn plot_launch_ramp(edit picture: Dots, start: Point) {
  for back in 0..=28 {
    distance = F64(back) / 2.0
    picture.plot(Point { x: start.x - distance, y: start.y - distance.powi(2) / 20.0 }, Style {})
  }
}

fn plot_rail(edit picture: Dots, rail: Rail, style: Style) {
  for step in 0..=points_per_piece {
    picture.plot(rail.point(F64(step) / F64(points_per_piece)), style)
  }

  // A brake is a row of bristles.
  if rail.shape is :brake {
    for along in [0.25, 0.5, 0.75] {
      root = rail.point(along)
      for height in 1..=3 {
        picture.plot(Point { x: root.x, y: root.y - F64(height) }, style)
      }
    }
  }
}

// The marble rests on top of the rail.
fn draw_marble(edit frame: Frame, contact: Point) {
  (column, row) = Point { x: contact.x, y: max(contact.y - 2.0, 0.0) }.cell()
  frame.put(column, row, "●", Style { bold: true })
}

fn draw_labels(edit frame: Frame, scene: Scene, at: Size, width: Int) {
  seen = scene.pieces[at]
  size = if seen.size is some(known) { "{known}" } else { "?" }
  name = seen.shape.name
  label = if width > "brake 1".size { "{name} {size}" } else { "{name[..1].upper_ascii()}{size}" }
  builder = scene.players[seen.builder].name_within(width - 1)

  middle = left_margin + at * width + (width + 1) / 2
  style = Style {
    color: scene.color_of(at),
    bold: seen.size is not none,
    reverse: scene.is_stopper(at),
  }

  frame.put(middle - label.size / 2, label_row, label, style)
  frame.put(middle - builder.size / 2, builder_row, builder, Style {
    color: color(seen.builder),
    dim: true,
  })
}

// A picture made of braille characters, each of which has two columns of four dots.
import extra/tui { Frame, Style }

pub const cell_width = 2
pub const cell_height = 4

// A position in dots, from the top left.
pub data Point { x: F64, y: F64 }

// A cell has only one style, which is that of its latest dot.
type Cell { bits: u32, style: Style }

pub type Dots { cells: Map<(Int, Int), Cell> = Map() }

const blank_braille: u32 = 0x2800

// The bit for each dot of a cell, by row and then column.
const dot_bits: [[u32; cell_width]; cell_height] = [[1, 8], [2, 16], [4, 32], [64, 128]]

pub fn Dots.new() -> Dots { Dots {} }

pub fn Dots.plot(edit self, point: Point, style: Style) {
  (x, y) = point.nearest_dot()
  edit cell = @cells.get_or_insert(point.cell(), Cell { bits: 0, style })
  cell.bits |= dot_bits[y.floor_mod(cell_height)][x.floor_mod(cell_width)]
  cell.style = style
}

pub fn Dots.paint(self, edit frame: Frame) {
  for (column, row), cell in @cells {
    braille = Char.of(blank_braille + cell.bits) else panic("every braille pattern is a character")
    frame.put(column, row, "{braille}", cell.style)
  }
}

// Returns the column and row of the cell that holds this point.
pub fn Point.cell(self) -> (Int, Int) {
  (x, y) = @nearest_dot()
  (x.floor_div(cell_width), y.floor_div(cell_height))
}

fn Point.nearest_dot(self) -> (Int, Int) { (nearest(@x), nearest(@y)) }

fn nearest(position: F64) -> Int { position.round().to_int() else panic("points are finite") }

test "dots in one cell share a character" {
  var picture = Dots.new(), frame = Frame.new((2, 1))
  for (x, y) in [(0.0, 0.0), (1.0, 3.0), (2.2, 0.9)] { picture.plot(Point { x, y }, Style {}) }
  picture.paint(edit frame)
  expect frame.text().trim() == "⢁⠂"
}

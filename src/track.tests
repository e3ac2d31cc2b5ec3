import ./game { hand_size }
import ./helpers { hidden, own }
import ./piece { Piece, PieceSize, Shape }
import ./players { parse, solo }
import ./seats { seat_count }

fn lines_of(scene: Scene) -> List<Text> { draw(scene, 80).text().lines().map(line => copy line) }

test "the picture and its colors are the same whatever the sizes are" (
  cards: List<Piece>,
  size: PieceSize,
) {
  built = cards.first_items(seat_count * hand_size)
  resized = built.map(card => Piece { ..card, size })
  expect draw(Scene { players: solo, pieces: built.map(own) }, 80).runs()[..picture_rows]
    == draw(Scene { players: solo, pieces: resized.map(own) }, 80).runs()[..picture_rows]
}

test "every joint and label of a track is in view, up to the longest" {
  length = each(1..=seat_count * hand_size)
  joints: List<Energy> = List.filled_by(length + 1, at => 10 + at)
  lines =
    lines_of(Scene { players: solo, pieces: List.filled(length, hidden(each(Shape.all))), joints })
  expect lines[energy_row].words().list()[1..].join(" ") == joints.map(n => "{n}").join(" ")
  expect lines[label_row].count("?") == length and lines[builder_row].count("Ada") == length
}

test "names under the pieces stay apart, and keep at least three letters" {
  players = parse(each("Al,Alf,Margaret,Jennifer", "Margaret,Jennifer,Dmitri,Roberto"))
  length = each(1..=seat_count * hand_size)
  pieces = List.filled_by(length, at => SeenPiece { ..hidden(:loop), builder: at % seat_count })
  drawn = lines_of(Scene { players, pieces })[builder_row].words().map(word => copy word)
  expect drawn.size == length
  for at, cut in drawn {
    name = players[at % seat_count].name
    expect name.starts_with(cut) and cut.size >= min(name.size, 3)
    expect length > 7 or cut == name
  }
}

fn column_of(line: Str, mark: Char) -> Int? { line.char_list().find(mark) }

test "the marble rests over the last energy that's shown" {
  pieces = [hidden(:drop), hidden(:hill), hidden(:brake), hidden(:loop)]
  joints: List<Energy> = List.filled_by(each(1..=5), at => at + 1)
  lines = lines_of(Scene { players: solo, pieces, joints, has_stopped: true })
  last = column_of(lines[energy_row], Char('0' + u8(joints.size))) else panic("it isn't shown")
  expect lines.filter_map(line => column_of(line, '●')) == [last]
}

test "each shape has its own picture" {
  pieces = [hidden(:brake), hidden(:hill), hidden(:drop), hidden(:loop)]
  expect lines_of(Scene { players: solo, pieces })[1..5] == [
    "  ⠈⠳⣄               ⢀⠔⠉⠑⢄              ⢀⣀⣀",
    "    ⠈⠳⢤⣀ ● ⢰ ⢰  ⡆  ⡠⠋   ⠈⠣⡀          ⢀⠞⠁  ⠙⢆",
    "       ⠈⠉⠉⠉⠉⠉⠉⠉⠉⠉⠉⠉       ⠈⠉⠙⠒⢤⣀     ⢸     ⢸",
    "         ┊        ┊        ┊   ⠈⠙⠢⢤⣀⣀⣀⣳⣄⣀⣀⣴⣃⣀⡀",
  ]
}

test "a label is in its builder's color" {
  pieces = List.filled_by(seat_count, seat => SeenPiece { ..hidden(:drop), builder: seat })
  labels = draw(Scene { players: solo, pieces }, 80)
    .runs()[label_row]
    .filter(run => run.text.contains("drop"))
  expect labels.map(run => run.style.color) == [:cyan, :yellow, :magenta, :green]
}

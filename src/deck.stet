// The cards that each round is dealt from. Every player knows what the deck holds.
import ./piece { Piece, PieceSize, Shape }

pub table sizes(shape: Shape) -> List<PieceSize> {
  :drop  => [1, 2, 2, 3, 3, 4, 4, 5]
  :hill  => [2, 4, 4, 6, 6, 8]
  :brake => [1, 2, 2, 3, 3, 4]
  :loop  => [2, 3, 4, 4, 5, 5, 6, 7, 8, 9]
}

pub fn cards() -> List<Piece> {
  Shape.all.flat_map(shape => sizes(shape).map(size => Piece { shape, size }))
}

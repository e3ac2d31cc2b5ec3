// Shorthand that the tests share.
import ./piece { Piece, PieceSize, Shape }
import ./sight { History, SeenPiece, Sight }

pub fn drop(size: PieceSize) -> Piece { Piece { shape: :drop, size } }
pub fn hill(size: PieceSize) -> Piece { Piece { shape: :hill, size } }
pub fn brake(size: PieceSize) -> Piece { Piece { shape: :brake, size } }
pub fn loop_of(size: PieceSize) -> Piece { Piece { shape: :loop, size } }

// A piece that seat 0 built, as seat 0 sees it.
pub fn own(built: Piece) -> SeenPiece {
  SeenPiece { builder: 0, shape: built.shape, size: built.size }
}

// A piece that seat 1 built, as seat 0 sees it.
pub fn hidden(shape: Shape) -> SeenPiece { SeenPiece { builder: 1, shape, size: none } }

// What seat 0 sees in the first round.
pub fn seeing(track: [SeenPiece], hand: [Piece] = []) -> Sight {
  Sight { hand: copy hand, track: copy track, histories: [History {}; 4] }
}

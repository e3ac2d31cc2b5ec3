// Shorthand that the tests share.
import ./piece { Piece, PieceSize }

pub fn drop(size: PieceSize) -> Piece { Piece { shape: :drop, size } }
pub fn hill(size: PieceSize) -> Piece { Piece { shape: :hill, size } }
pub fn brake(size: PieceSize) -> Piece { Piece { shape: :brake, size } }
pub fn loop_of(size: PieceSize) -> Piece { Piece { shape: :loop, size } }

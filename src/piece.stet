// The pieces of track, and what each one does to the marble.

pub type Shape = drop | hill | brake | loop

pub const largest_size = 9

pub type PieceSize = Int where 1 <= it <= largest_size
pub type Energy = Int where it >= 0

// A loop's size is the requirement that's printed on it.
pub data Piece { shape: Shape, size: PieceSize }

// The energy that the marble has to arrive with.
pub fn Piece.requirement(self) -> Energy {
  if @shape is :drop { 0 } else { @size }
}

// The energy that the marble gains by passing, which is negative for everything but a drop.
pub fn Piece.gain(self) -> Int {
  match @shape {
    :drop => @size
    :hill => -@size.ceil_div(2)
    :brake => -@size
    :loop => -1
  }
}

// Returns the energy that the marble leaves with, or none if this piece stops it.
pub fn Piece.pass(self, arriving: Energy) -> Energy? {
  claim (result is none) == (@shape is not :drop and arriving < @size)
  claim if result is some(leaving) { leaves_with(self, arriving, leaving) }

  if arriving < @requirement() { none } else { arriving + @gain() }
}

// The rule as the players are told it.
pub spec fn leaves_with(piece: Piece, arriving: Int, leaving: Int) -> Bool {
  match piece.shape {
    :drop => leaving == arriving + piece.size
    :hill => leaving == arriving - piece.size + piece.size / 2
    :brake => leaving == arriving - piece.size
    :loop => leaving == arriving - 1
  }
}

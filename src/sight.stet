// What one player knows while the track is being built.
import ./deck
import ./piece { Piece, PieceSize, Shape }
import ./seats { Seat, seat_count }

// A piece on the track. It has a size only in the eyes of its builder.
pub data SeenPiece { builder: Seat, shape: Shape, size: PieceSize? }

// Of one player's hills, brakes and loops, how many the marble has reached in past rounds, and how
// many of those stopped it.
pub data History { tried: Size = 0, bluffs: Size = 0 } where bluffs <= tried

pub type Histories = [History; seat_count]

pub data Sight { hand: List<Piece>, track: List<SeenPiece>, histories: Histories }

// Returns the cards of this shape that a hidden piece could be.
pub fn Sight.unseen_cards(self, shape: Shape) -> List<Piece> {
  var cards = deck.cards().filter(card => card.shape == shape)
  built = @track.filter_map(own => own.size.map(size => Piece { shape: own.shape, size }))
  for held in @hand + built {
    if cards.find(held) is some(at) { _ = cards.remove(at) }
  }

  cards
}

// Returns the cards that this piece could be, taken on its own.
pub fn Sight.candidates(self, built: SeenPiece) -> List<Piece> {
  size = built.size else return @unseen_cards(built.shape)
  [Piece { shape: built.shape, size }]
}

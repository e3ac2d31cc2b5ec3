// What one player knows while the track is being built.
import ./deck
import ./piece { Piece, PieceSize, Shape }
import ./seats { Seat, seat_count }

// A piece on the track. It has a size only in the eyes of its builder.
pub data SeenPiece { builder: Seat, shape: Shape, size: PieceSize? }

// Of one player's hills, brakes and loops, how many the marble has reached in past rounds, and how
// many of those stopped it.
pub data History { tried: Size = 0, bluffs: Size = 0 } where bluffs <= tried

pub type Histories = [History; seat_count]

pub data Sight { hand: List<Piece>, track: List<SeenPiece>, histories: Histories }

// Returns the cards of this shape that a hidden piece could be.
pub fn Sight.unseen_cards(self, shape: Shape) -> List<Piece> {
  claim every card: Piece {
    result.has(card) == (card.shape == shape and @has_unseen_copy(card))
  }

  var cards = deck.cards().filter(card => card.shape == shape)
  built = @track.filter_map(own => own.size.map(size => Piece { shape: own.shape, size }))
  prove every card: Piece {
    built.count_of(card) == @track.count(own => own.is_known_as(card))
  }

  known = @hand + built
  for done, held in known {
    invariant every card: Piece {
      cards.count_of(card)
        == if card.shape == shape {
          max(deck.cards().count_of(card) - known[..done].count_of(card), 0)
        } else {
          0
        }
    }

    if cards.find(held) is some(at) { _ = cards.remove(at) }
  }

  prove every card: Piece { cards.has(card) == (cards.count_of(card) > 0) }
  cards
}

// Not every copy of this card is in the player's hand or among their pieces.
pub spec fn Sight.has_unseen_copy(self, card: Piece) -> Bool {
  @hand.count_of(card) + @track.count(built => built.is_known_as(card))
    < deck.cards().count_of(card)
}

pub spec fn SeenPiece.is_known_as(self, card: Piece) -> Bool {
  @shape == card.shape and @size == some(card.size)
}

pub spec fn Sight.could_be(self, built: SeenPiece, card: Piece) -> Bool {
  built.is_known_as(card)
    or (built.size is none and built.shape == card.shape and @has_unseen_copy(card))
}

// Returns the cards that this piece could be, taken on its own.
pub fn Sight.candidates(self, built: SeenPiece) -> List<Piece> {
  claim every card: Piece { result.has(card) == @could_be(built, card) }

  size = built.size else return @unseen_cards(built.shape)
  [Piece { shape: built.shape, size }]
}

// The track could be these pieces.
pub spec fn Sight.could_have(self, pieces: [Piece]) -> Bool {
  pieces.size == @track.size and every at in 0..pieces.size { @could_be(@track[at], pieces[at]) }
}

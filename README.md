# It'll Never Clear the Loop

A bluffing game for the terminal. You and three computer players take turns adding pieces to one
marble run. Everyone sees a piece's shape, but only its builder knows its size, and adding one is a
claim that the marble can still finish. If you don't believe it, challenge the last builder. The
pieces turn over, the marble runs, and whoever was wrong gives up one of their three tokens. The
last player with a token wins.

```text
  ⢄
  ⠈⠳⣄                                  ⢀⣀⣀
    ⠈⠳⢤⣀ ● ⢰ ⢰  ⡆   ⢰ ⢰  ⡆           ⢀⠞⠁  ⠙⢆
       ⠈⠉⠉⠉⠉⠉⠉⠉⠉⠉⠉⠉⠉⠉⠉⠉⠉⠉⠉⠉⠉⠙⠒⢤⣀     ⢸     ⢸
         ┊        ┊        ┊   ⠈⠙⠢⢤⣀⣀⣀⣳⣄⣀⣀⣴⣃⣀⡀
 energy  6
           brake 2  brake ?  drop ?   loop ?
             You      Ada      Max      Zed
```

## Playing
It needs a UTF-8 terminal of at least 80 by 24.

    stet build
    tmp/main             # a new game
    tmp/main --seed 7    # the same deals every time

| Key | What it does |
|-|-|
| 1 to 4 | Builds that card |
| c | Challenges the last builder |
| Space | Hurries a computer or the marble |
| Enter | Starts the next round |
| n | Starts a new game, once you're out or the game is over |
| ? | Shows the rules |
| q | Quits |

Each round deals four cards to each player. The marble starts with 6 energy, and stops for good at
the first piece that needs more than it has.

| Piece | Sizes | It needs | Energy |
|-|-|-|-|
| drop | 1 to 5 | nothing | gains its size |
| hill | 2, 4, 6 or 8 | its size | loses half its size |
| brake | 1 to 4 | its size | loses its size |
| loop | 2 to 9 | its size | loses 1 |

Ada is careful, Max likes a big piece, and Zed is quick to challenge. They all remember whose pieces
have stopped the marble.

## What's proved
- **The marble.** Its energy at each joint follows the last two columns of the table above, and it
  stops at the first piece that it's too slow for, and nowhere else. It never clears a loop with
  less than the loop needs.
- **Who pays.** A challenge takes one token, from the last builder if the marble stops and from the
  challenger if it finishes. Within a game, the score that the screen is given changes in no other
  way, and only when the marble's run ends.
- **Bluffs.** Each hill, brake and loop that the marble reached goes on its builder's record, and
  only the one that stopped it counts as a bluff.
- **No peeking.** The move that a computer plays doesn't depend on which cards other players hold,
  on the sizes of their pieces, or on the next deal. Nor does anything that the board is drawn from,
  apart from the track once a challenge has turned it over.
- **No switching.** The card that you choose leaves your hand and goes on the end of the track, as a
  computer's does. It stays as it is, and a challenge runs the marble over exactly those pieces.
- **Nobody moves for you.** A computer makes one move on its own turn. Waiting, hurrying and reading
  the rules never build or challenge in your name.
- **The deal.** Each player who is still in gets a full hand. No deal has more of a card than the
  deck does.
- **The game ends.** After a piece is built, the turn goes to the next player who has tokens. Until
  just one player has any, there's always a legal move, and nobody makes an illegal one. Each move
  brings the end closer, and there are at most eleven rounds. No move crashes or runs forever.

The proofs stop at `App`, in src/app.stet. They cover the moves that it's asked to make and the
`Display` that it gives out, but not the code that reads the keys or draws.

## What's only tested
- The screen and the keys. Whole games are played beside a referee, src/referee.tests, which is a
  plain second version of the rules. After each key, every word and number on the board has to be
  what the referee expects, including the cards' small print, the bluff counts and the winner.
- That the timers move the game on and pause when they should, and that no frame of a run spoils its
  result.
- That n can't throw away a game that you could still win, and that it starts a fresh one.
- The picture of the track, some of the colors, and the numbers on the page of rules.
- That the deck has the sizes in the table, that a hand is four cards, that the marble starts with 6,
  and that each deal is fresh and fair.
- The computers' odds and temperaments, and that they beat a player who doesn't think.
- That a computer takes a challenge that's sure to win, and avoids a move that's sure to lose. Its
  moves are checked against src/positions.tests, which tries every card that it hasn't seen.

In the drawing and in setting up a new game, indexes and sums that the compiler can't prove safe are
checked as the game runs.

## Where things are
| In src/ | What it has |
|-|-|
| piece, deck, marble | The pieces, and the marble's run |
| seats, game, sight | Turns, tokens and challenges, and what each player may know |
| certainty, odds, computer, players | The computer players |
| app, display, playback | The state of the interface, what the screen may know, and the timing of a run |
| view, board, help, words | The keys, the screens and their text |
| track, rails, dots | The picture of the track |

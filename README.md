# It'll Never Clear the Loop

A bluffing game for the terminal. You and three computer players take turns adding pieces to one
marble run. Everyone sees a piece's shape, but only its builder knows its size, and adding one is a
claim that the marble can still finish. If you don't believe it, challenge the last builder. The
pieces turn over, the marble runs, and whoever was wrong gives up one of their three tokens. The
last player with a token wins.

```text
  ⢄
  ⠈⠳⣄                                  ⢀⣀⣀
    ⠈⠳⢤⣀ ● ⢰ ⢰  ⡆   ⢰ ⢰  ⡆           ⢀⠞⠁  ⠙⢆
       ⠈⠉⠉⠉⠉⠉⠉⠉⠉⠉⠉⠉⠉⠉⠉⠉⠉⠉⠉⠉⠉⠙⠒⢤⣀     ⢸     ⢸
         ┊        ┊        ┊   ⠈⠙⠢⢤⣀⣀⣀⣳⣄⣀⣀⣴⣃⣀⡀
 energy  6
           brake 2  brake ?  drop ?   loop ?
             You      Ada      Max      Zed
```

## Playing
It needs a UTF-8 terminal of at least 80 by 24.

    stet build
    tmp/main             # a new game
    tmp/main --seed 7    # the same deals every time

| Key | What it does |
|-|-|
| 1 to 4 | Builds that card |
| c | Challenges the last builder |
| Space | Hurries a computer or the marble |
| Enter | Starts the next round |
| n | Starts a new game, once you're out or the game is over |
| ? | Shows the rules |
| q | Quits |

Each round deals four cards to each player. The marble starts with 6 energy, and stops for good at
the first piece that needs more than it has.

| Piece | Sizes | It needs | Energy |
|-|-|-|-|
| drop | 1 to 5 | nothing | gains its size |
| hill | 2, 4, 6 or 8 | its size | loses half its size |
| brake | 1 to 4 | its size | loses its size |
| loop | 2 to 9 | its size | loses 1 |

Ada is careful, Max likes a big piece, and Zed is quick to challenge. They all remember whose pieces
have stopped the marble.

## What's proved
- The marble's energy at each joint follows the table above, and it stops at the first piece that
  it's too slow for, and nowhere else. It never clears a loop with less than the loop needs.
- A challenge takes one token, from the last builder if the marble stops and from the challenger if
  it finishes. It takes none from anyone else, and building takes none.
- A piece that's built leaves its builder's hand and goes on the end of the track, and a challenge
  runs the marble over exactly the pieces that were built.
- What the rules show a player doesn't depend on the cards in other hands, or on the sizes of other
  players' pieces. A computer's choice is a function of that view, its seat and its temperament.
- After a piece is built, the turn goes to the next player who has tokens. Until just one player has
  any, there's always a legal move, and no key or computer player makes an illegal one.

## What's only tested
- The screen and the keys: that they show the right energies and tokens, and hide rivals' sizes
  until a challenge.
- The deal, the count of bluffs, and that a game ends within eleven rounds.
- The computers' odds, and that they beat a player who doesn't think.

That each computer is handed its own seat's view is one line of src/app.stet, which has no proof.
Indexes and sums that the compiler can't prove safe are checked as the game runs.

## Where things are
| In src/ | What it has |
|-|-|
| piece, deck, marble | The pieces, and the marble's run |
| seats, game, sight | Turns, tokens and challenges, and what each player may know |
| odds, computer, players | The computer players |
| app, playback | The state of the interface, and the timing of a run |
| view, board, help, words | The keys, the screens and their text |
| track, rails, dots | The picture of the track |

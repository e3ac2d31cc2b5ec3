# It'll Never Clear the Loop

This is a bluffing game for one to four people at a terminal, with computers in the other seats.
Four players take turns adding pieces to one marble run. Everyone sees a piece's shape, but only its
builder knows its size, and adding one is a claim that the marble can still finish. If you don't
believe it, challenge the last builder. The pieces turn over, the marble runs, and whoever was wrong
gives up one of their three tokens. The last player with a token wins.

## A first round
You need a UTF-8 terminal of at least 80 by 24. Build the game, and start it with a seed, which
makes the deals the same every time:

    stet build
    tmp/main --seed 7

The game opens on its rules. Press Enter to close them, and then 2 to build your second card, which
is a brake of size 2. Ada, Max and Zed each add a piece, and the middle of the screen shows this:

```text
  ⢄
  ⠈⠳⣄                                  ⢀⣀⣀
    ⠈⠳⢤⣀ ● ⢰ ⢰  ⡆   ⢰ ⢰  ⡆           ⢀⠞⠁  ⠙⢆
       ⠈⠉⠉⠉⠉⠉⠉⠉⠉⠉⠉⠉⠉⠉⠉⠉⠉⠉⠉⠉⠉⠙⠒⢤⣀     ⢸     ⢸
         ┊        ┊        ┊   ⠈⠙⠢⢤⣀⣀⣀⣳⣄⣀⣀⣴⣃⣀⡀
         ┊        ┊        ┊        ┊        ┊
         ┊        ┊        ┊        ┊        ┊
         ┊        ┊        ┊        ┊        ┊
 energy  6
           brake 2  brake ?  drop ?   loop ?
             You      Ada      Max      Zed
 Forecast: it may finish, with 1 to 7.
 Zed adds a loop: "It'll make it."
 Your turn. Build a piece, or challenge Zed.
```

Press c to challenge Zed. The sizes turn over, and the marble runs:

```text
 energy  6        4        1        5        4
           brake 2  brake 3  drop 4   loop 2
             You      Ada      Max      Zed

 The marble makes it, with 4 to spare!
 You doubted it, and lose a token.
```

Press Enter for the next round, or q and then y to quit. For a game with fresh deals, run `tmp/main`
with no seed.

## How to play
Each round, the whole deck is shuffled, and each player who has tokens is dealt four cards. Nobody
else sees your hand, not even its shapes, and they never see a card that you don't build.

On your turn, you either build a card onto the end of the track or challenge the last builder. An
empty track can't be challenged. Hands aren't refilled during a round, so if you have no cards left,
you have to challenge.

The marble starts with 6 energy, and stops for good at the first piece that needs more than it has.
With no energy left, it still rolls on to the next piece, or finishes.

| Piece | Sizes | It needs | Energy |
|-|-|-|-|
| drop | 1 to 5 | nothing | gains its size |
| hill | 2, 4, 6 or 8 | its size | loses half its size |
| brake | 1 to 4 | its size | loses its size |
| loop | 2 to 9 | its size | loses 1 |

If the marble stops, the last builder loses a token, whoever's piece stopped it. If it finishes, the
challenger does. The first seat starts the first round, and the loser starts each later one. If the
loser is out of tokens, the next player starts.

Under each name is a record such as "bluffed 1 of 5". It counts that player's hills, brakes and
loops that the marble has reached, and the bluffs are the ones that stopped it.

| Key | What it does |
|-|-|
| 1 to 4 | Builds that card |
| c | Challenges the last builder |
| s | Shows your cards, on your turn in a covered round |
| h | Hides them again |
| Space | Hurries a computer or the marble |
| Enter | Starts the next round |
| n | Starts a new game with the same seats, once every person is out or the game is over |
| ? | Shows the rules |
| q | Quits, but asks first if that would throw a game away |

Letters work as capitals too, so Caps Lock makes no difference.

Nothing is saved. So from a game's first piece, until every person is out or the game is over, q
pauses the game and asks "Quit this game?". Then y quits, n or Esc plays on, and the game's other
keys do nothing. Ctrl-C always quits at once, and so does q in a terminal that's too small.

## The forecast
From a round's first piece until the challenge, whoever's turn it is, a line between the track and
the commentary adds up the marble's energy for you.

| The line | What it means |
|-|-|
| Forecast: it will finish, with 1 to 8. | No possible sizes stop the marble |
| Forecast: it may finish, with 0 to 2. | Some do, and some don't |
| Forecast: it can't finish. | All do |

The numbers are the least and the most energy at the end of the track, over the runs that finish. If
they're equal, there's just one.

It goes by the person whose cards are on show. Their own pieces have their real sizes. Any other
piece may be any size of its shape in the deck, unless every copy of that card is in their hand or
among their pieces. Each piece is taken on its own, even if two would then be the same card, so
"may" can hide a result that's already certain. Bluff records don't count.

While the board is covered, and once every person is out, it goes by the shapes and the whole deck.
So in a covered round, the line becomes your own only when you press s.

## Sharing the keyboard
To play with friends, name the four players in playing order:

    tmp/main --seats Ann,Ada,Bob,Zed

Ada, Max and Zed, in any capitals, are the computers, and any other name is a person. A name is one
to eight English letters, and isn't "You". No two may have the same first three letters, ignoring
capitals. Anything else is refused, with the reason and exit status 2.

In a round that begins with two or more people still in, the board is covered: it shows no hand, and
every size is "?" until a challenge. On your turn, everyone else looks away, and you press s to see
your cards and the sizes of your own pieces. Only then can you build or challenge. The board is
covered again as soon as you move, press h, open the rules or make the terminal too small. Everyone
watches the run and the verdict.

The game can't tell who pressed a key, so anyone who presses s on a person's turn sees that hand.
It's always safe to press h, which never shows anything.

In a round that begins with one person still in, nothing is covered. With none, the computers play
on, and no sizes are shown until each challenge.

## The computers
Ada is careful, Max likes a big piece, and Zed is quick to challenge. They all remember whose pieces
have stopped the marble, and they all challenge a track that they can tell will stop.

A computer never chooses a sure loss while it has a move that isn't one. With no card used twice, a
sure loss is any of these, and this is as far ahead as a computer looks:
- A challenge to a track that it can tell will finish.
- A piece after which the shapes and the deck alone show that the marble must stop, whether a person
  or a computer is next.
- The round's last card, which has to be challenged, if it can tell that the marble will stop.

## What's proved
The proofs cover the game itself, up to `App` in src/app.stet and its parts. Reading the keys and
drawing the screen are only tested. And the game can't tell who is at the keyboard: whoever presses
a key on a person's turn counts as that person.

- **The marble.** Its energy at each joint follows the last two columns of the table above, and it
  stops at the first piece that it's too slow for, and nowhere else. It never clears a loop with
  less than the loop needs.
- **Who pays.** A challenge takes one token, from the last builder if the marble stops and from the
  challenger if it finishes. The score changes when the marble's run ends, and at no other time in a
  game.
- **Bluffs.** Each hill, brake and loop that the marble reached goes on its builder's record, and
  only the one that stopped it counts as a bluff.
- **No peeking.** A computer's move doesn't depend on other players' cards, the sizes of their
  pieces, or the next deal. The board and its forecast use only what everyone may know, and the hand
  and sizes of the person whose cards are on show. A challenge reveals the track, and no other card.
- **The forecast.** There's one from the first piece until the challenge, and it's never wrong: if
  the track is challenged, "will" finishes, "can't" stops, and a marble that finishes has an energy
  within the numbers. The sum behind it gives exactly the word and the numbers that "The forecast"
  describes above. That the line shows this sum, and not something vaguer, is only tested.
- **Covering up.** In a round that begins with two or more people in, no cards are on show until a
  person asks on their turn, and then only theirs. Moving, hiding them or opening the rules covers
  them, and hiding never shows any. With one person in, theirs are always on show.
- **No switching.** The card that you choose leaves your hand and goes on the end of the track, as a
  computer's does. It stays as it is, and a challenge runs the marble over exactly those pieces.
- **Nobody moves for you.** A computer makes one move on its own turn. Waiting, hurrying and reading
  the rules never build or challenge in a person's name. In a covered round, a person can move only
  while their own cards are on show, and can always ask for them on their turn.
- **Sure losses.** A computer chooses a move that it has worked out to be a sure loss only if all of
  its moves are. Working out which moves those are is only tested.
- **Asking to quit.** Putting the question, and taking it away, change nothing in the game or in
  what the board is drawn from. That the game is paused in between is only tested.
- **The deal.** Each player who is still in gets a full hand. The hands and the track together never
  have more of a card than the deck does.
- **The game ends.** After a piece is built, the turn goes to the next player who has tokens. Until
  just one player has any, there's always a legal move, and nobody makes an illegal one. Each move
  brings the end closer, and there are at most eleven rounds. No move crashes or runs forever.

## What's only tested
**The screen is checked against a referee,** src/referee.tests, which is a plain second version of
the rules. The tests play whole games beside it, with one to four people in any seats. After each
key, every word and number on the board has to be what the referee expects, including the forecast,
the cards' small print, the bluff counts and the winner. Other tests look at the picture of the
track, some of the colors, the page of rules, the fit of long names, and where the board sits in a
large terminal.

**The keys are tested by pressing them.** The tests check that only s shows a hand, and that h or a
terminal that's too small covers it. They check when q asks first and what each key does while it's
asking, and that n starts a fresh game but can't throw away one that a person could still win. Each
letter has to work as a capital too.

**The timing is tested on a simulated clock.** The computers and the marble have to move on at their
set pace and pause when they should, and no frame of a run may give away its result.

**The setup of a game is tested.** That covers the names that `--seats` accepts and which of them
are computers, the sizes in the deck, the four cards of a hand and the marble's starting energy of
6. Each deal has to be fresh and fair, and two recorded games check that a seed and the same moves
still give the same game.

**The computers' judgment is tested** against src/positions.tests, which tries every card that a
player hasn't seen. A computer has to take a challenge that's sure to win, and to know a sure loss
when it sees one. Other tests cover their odds and temperaments, and check that they beat a player
who doesn't think.

In the drawing and in setting up a new game, indexes and sums that the compiler can't prove safe are
checked as the game runs.

## Where things are
`stet test --scripts` runs the tests, and `stet prove` checks the proofs. NOTES.md lists the rules
that must always hold.

| In src/ | What it has |
|-|-|
| piece, deck, marble | The pieces, and the marble's run |
| seats, game, sight | Turns, tokens and challenges, and what each player may know |
| forecast | The energy that a track could end with |
| players | Who sits where, and the names that are allowed |
| certainty, odds, computer | The computer players |
| app, covering, leaving | The state of the interface, whose cards are on show, and when a game may be thrown away |
| display, playback | What the screen may know, and the timing of a run |
| view, board, help, words | The keys, the screens and their text |
| track, rails, dots | The picture of the track |
| view_tests/ | The tests of the screen and the keys, by subject, with their helpers in support/ |
| referee, positions | The second versions that the tests compare with, which are kept apart on purpose |

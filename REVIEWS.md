# Reviews

## 2027-01-07, at 2c7fd29

### Bug: Max can build into a sure loss when a challenge has a chance
NOTES.md says that a computer "never chooses a move that's sure to cost it a token while it has
another". It's rare: 8 times in 40,000 simulated games, always by Max. All 8 were replayed in the
built program. In the keys below, `_` is Space and `E` is Enter. Close the rules with Enter first.
If a computer moves by itself, or a run ends, before you press Space, leave out that `_`.

**Input.** `--seed 34315`, and the keys `2____E__1___3__E4___1____E_4_`. In round 4 the track is now
three brakes, and Max is thinking. He holds hill 2, brake 3, brake 4 and loop 5.

**The right answer** is to challenge. Any three brakes take at least 1 + 2 + 2, so anyone can tell
that the marble has 1 at most, and that no hill or loop can follow. Zed is next, and a computer
always challenges a track that it can tell will stop. So the hill is sure to cost Max a token. A
challenge might win, and here it would: the brakes are 2, 3 and 2.

**What it did.** Max builds hill 2, Zed challenges, and "Max built last, and loses a token."

It can decide a game. Give `--seed 15359` these keys:

    3___2___E__4___2___E____E_4___c_E3___3___c_E3____E_3___2___1____E2__2__2___E_3__c_E_______E___

Max and Ada have one token each, and the track is a brake, Max's hill 2 and a brake. He builds
hill 4, though two brakes and two hills in that order always stop the marble. Ada challenges and
wins. Had he challenged, he'd have won the game, since the marble stops at her second brake.

### For the owner to decide
These follow the written rules, but could hurt a player. Each was seen in the built program.
1. **An s just after your move shows the next person's hand.** With `--seed 7 --seats
   Ann,Bob,Cleo,Dmitri`, Ann presses s and 1, and then s to hide her cards, as the hint said a moment
   before. Her move has already hidden them, so she sees Bob's.
2. **q ends a game without asking,** and nothing is saved. It's the key below 1 and 2.
3. **"May" can hide a sure result,** as the ticket asks. With `--seed 16`, press 2 and let the
   computers move. The track is your drop 4 and three brakes, and the line is "it may finish, with 0
   to 7". No three brakes take more than 10, so a challenge is sure to lose. The computers know that.
4. **A covered board's forecast isn't the ticket's.** It goes by the whole deck, and not by the
   person who moves next, so Dmitri in case 6 reads "1 to 9" until he presses s. This is the open
   question in NOTES.md. The ticket's way would give hidden sizes away, so I'd keep it as it is.
5. **A cut name can read as someone else's.** With `--seats Young,Adam,Maxine,Bob`, the pieces of a
   track of 14 are marked "You", "Ada" and "Max".

### Tried, with no fault
- 300 whole games in the built program, on a terminal, with one to four people in random seats. A
  separate model read only the screen. It checked the forecast and the cover on 36,358 boards, and
  the energies, sizes and loser of 3,126 rounds, 289 of them with 16 pieces. The ticket's cases 1 to
  6 give its forecasts.
- Keys pressed twice, typed ahead, pasted or with modifiers. The rules and stray keys while a
  computer thinks. Terminals from 0 by 0 to 1000 by 500, Ctrl-Z with a hand showing, a resize while
  stopped, a hang-up, and no terminal.
- The least and greatest seeds, n after the greatest, and odd or bad `--seats`.

### What's called proved
- README.md called the forecast that the screen is given exact. That's proved of
  `forecast.from_sight`, but not of `Display.forecast`. In a scratch copy I made that one always say
  "may", from 0 up, and all 117 claims were still proved. The tests caught it.
- README.md said that cards stay covered until the person whose turn it is asks. The game can't tell
  who presses s, as in 1 above.

## 2027-01-07, second review, at b53f92d

I found no new bug. The one above is still there.

### More on Max's sure loss
It came up 17 times in 60,000 simulated games, never for Ada or Zed, and I replayed all 17 in the
built program. In 14 of them he also held a card that wasn't a sure loss, so his choice of card can
be wrong as well as his choice to build.

**Input.** `--seed 8797`, and these keys, written as above:

    2____E_1____E_2___E__3__E4___1___E__c_E1___c_E_______E_______E___

In round 10 the track is Ada's hill, Max's brake 1 and Ada's brake. Max has one token, and holds
hill 6, hill 8 and loop 5.

**The right answer** is to challenge, or at least to bluff with the loop. Anyone can tell that a
hill, two brakes and another hill always stop the marble, so Ada is sure to challenge a hill.

**What it did.** Max builds hill 8, and "Ada wins the game!" A challenge would have won him the round.

### For the owner to decide
1. **With Caps Lock on, the letter keys do nothing,** and nothing says why. With `--seed 7 --seats
   Ann,Bob,Max,Zed`, S doesn't show Ann's cards, so she can't move, and Q doesn't quit.

### Tried, with no fault
- **The run, frame by frame.** 60 whole games of four people in the built program, unhurried, on
  three sizes of terminal: 634 runs of 1 to 16 pieces, and 45,772 frames. A separate model checked
  the energies and their columns, the labels, the marble's place, the red stopper, the tokens and the
  bluff counts. No score or color gave a result away early. I looked at the most crowded pictures.
- **The computers' other choices.** In 3.3 million simulated moves, none made a challenge that was
  sure to lose while it had a card, or missed one that was sure to win. Zed challenges most, and Max
  builds the biggest obstacles.
- **The ticket.** Case 7 gives its four lines in the built program. 15,000 simulated games are the
  same, move for move, before and after the forecast was added.
- **The deal.** Over 30,000 seeds, each card reaches the first two seats as often as it should. A
  hand is no more like the last round's, or the last seed's, than chance would make it.
- **Timers.** A held key and constant resizing don't delay a computer. The rules, a small terminal
  and Ctrl-Z each pause a run, and it goes on from there. Pressing n twice while a computer thinks,
  during a run or at a verdict gives one new game, with the next seed. An idle game uses no processor.
- **Terminals.** Other terminals' function and keypad keys, mouse reports, replies with digits in
  them and bad UTF-8 make no move. NO_COLOR and TERM=dumb drop the colors. A pipe on either side is
  refused. After q, Ctrl-C, SIGINT, SIGTERM or SIGQUIT, the terminal is put back.

# Reviews

## 2027-01-09, of 938cb56
No new bug, and six small questions for the owner. The code is as it was at the review below, so that
review's bug is still open. This one looked at the clock, absent players, the computer's stations,
swaps and guesses, and a busy server. All was seen on the built server, in real time.

### For the owner to decide
1. **Should one missed minute be able to cost the whole game?** Veronica was cut off at pick 2, and ran
   out of time. Nobody waits for a player whom the mate stands in for, so Caroline's script then played
   all three hours in 0.02 seconds. Veronica rejoined to "Closedown". `report` has only the last hour.
2. **Should a player be able to see their key again?** It's printed once, at the start, and `look`
   doesn't repeat it. Someone who loses their window, and so their connection, can't get back in.
3. **Should `look` say that the clock is running?** A player is warned once. If they then press Enter,
   they get their crate or hand, with no word of the clock or of the time that's left.
4. **Should waiting for a friend count as silence?** Caroline typed `private Caroline`, and waited. After
   30 minutes she was cut off with no warning, and her friend's code got "! There's no such game." A
   host who was being sent remarks lost her station too. NOTES.md gives that limit.
5. **Should the computer air the unfinished plan of a player who has left?** Veronica typed `plan -60`
   and `leave`, without `ready`. Caroline was told that "the computer takes over", and the station then
   aired an hour of silence. The README allows it: "Each station airs its own latest plan".
6. **Should a wide space do after `say`?** `say`, U+3000 and `こんにちは`, as a Japanese keyboard types
   it, gets "! I don't know that command." That space is dropped from the ends of a remark.

There's also a cheaper case of question 5 below: 20 connections that each `host` push every older game
off `games`, though it can still be joined by its number.

### Tried, with nothing wrong
- 500 whole games of two to four stations, people and computers, against a model written for this
  review. They had about 1,700 clocks that ran out, 2,600 dropped connections, 5,300 rejoins, 1,200
  players who left, 3,300 swaps and 4,100 guesses. Every refusal, notice and prompt went to the right
  players, in the right order, and each clock ran out within about two seconds of its time. The passing
  of crates, the usual guess, each rehearsal's takings, the plans that aired and the winners matched.
- 1,950 connections that rehearsed without a pause. Other players were answered within 0.2 seconds, a
  rejoin got in, and a pick with 0.3 seconds left counted.
- 985 games whose planning ran out together. All aired within eight seconds, and picks made in other
  games meanwhile counted. So did 50 picks sent while the server was frozen past their deadline.
- 1,500 games in a row on one connection. Memory stayed at 4 MB when the guests quit, and reached 43 MB
  when they dropped out and their games were kept.
- Whether rivals' plans could make enough news to disconnect a player who isn't reading. With four long
  names and a gap after every card, the largest of 300 whole games was 73 KB, of the 128 KB allowed.
- Guessing at a code, at 200,000 tries a second, which would take months. First lines that look like
  HTTP or telnet, a line that arrives in two parts with news between them, bad options, a port in use,
  and a shutdown in mid-game.

## 2027-01-09, of 46562fa
One bug, and five questions for the owner. All were seen on the built server, in real time.

### Bug: a rival's talk can throw away a pick or a plan that was sent in time
**Input.** Caroline and Veronica are at pick 2, and Veronica has been shown her crate. Her client
reads 1,000 bytes a second, or has paused its reading, and can still send. Caroline sends `say` with
120 letters 10,000 times, which takes a tenth of a second, and then picks. Two seconds later Veronica
sends `pick 10`, a card in her crate.

**The right answer.** Veronica gets card 10, since she picked with 58 seconds left. She does if the
remarks are left out, even with her reading paused. Rule 15 of NOTES.md says that talking changes no
pick, plan or money. NOTES.md allows that talk may delay her prompts, but she had hers and answered it.

**What it did.** After 61 seconds Caroline got "Veronica is out of time, so the ship's mate stands
in.", and the mate took another card. Veronica's pick was only run once she had caught up on her
reading, and got "! Card 10 isn't in your crate." Her warning of the clock came just before that, after
the time had run out.

- It costs a whole hour in the same way. After the same remarks, Caroline was ready, and Veronica, with
  her reading paused, sent `plan 10 12 14` and `ready` two seconds later. Five minutes on, the mate's
  plan aired and was paid for, and each of her lines later got "! The draft isn't over yet." Without
  the remarks, her plan aired at once.
- The pick was held up for 56 seconds when she read 2,000 bytes a second, and for 22 at 5,000. Under
  a steady flood it was 3 seconds at 20,000, and under one at 100,000.

### For the owner to decide
1. **Should talk be able to cost a connection after half an hour?** Veronica paused her reading, and
   sent `say still here` each minute. After one burst as above, she was cut off 30 minutes later, with
   no message. Without it she stayed. NOTES.md gives that limit, but its rule 8 and the README's "You
   keep your connection" make no exception.
2. **Should there be a limit on the pace of talk, or a mute?** NOTES.md asks this too. Under a steady
   flood, a player who read 20,000 bytes a second was shown her next crate 21 seconds late.
3. **Should `help`, `rules` and `games` take the controls back from the mate?** They don't, though
   `hands`, `say` and the typo `halp` do. A player who ran out of time typed `help`, and the mate still
   made her next pick. The talk ticket says that `say` takes them back "like any other command".
4. **May a remark look like someone else's line?** `say ok`, 63 spaces and `Veronica says: I give up`
   is sent as one line, with its spacing kept as the ticket asks. But its last part begins in column
   81, where an 80-column terminal starts a new row.
5. **Is it still acceptable that one caller can end or block other people's games?** The README says
   that they can, and it's cheap. Opening 2,000 games, making two picks in each and dropping them took
   half a second. It displaced a game at pick 2 whose players had just been cut off, and `rejoin` got
   "No game has that number and key." While one caller held all the free connections, a player who
   had been cut off got "The server is full."

### Tried, with nothing wrong
- 300 private games of two to four players, with random picks, plans and gaps, names such as `off` and
  `390`, and rejoins that displaced a live connection. In all 900 hours, every move and its reason,
  each player's rows, the takings, the winners and a rightly guessed rehearsal matched a model written
  for this review.
- Remarks with control characters, bad UTF-8, odd spaces, 120 emoji and 100,000 bytes. Lines at the
  512-byte limit, huge and signed numbers, a half-closed connection, and the server's output sent back.
- A flood of remarks at a player who keeps up. A full server, which kept its players and used 41 MB.
- A deserted game, which could be rejoined just before 30 minutes and not just after. A key from
  before a restart, which is refused.

### What's called proved
In a scratch copy, all 199 claims were still proved with five slips made at once: every remark under
one name, a rival's remark queued as news, a plan reversed, a pick's number halved, and every guess
dropped. README.md now lists those jobs as only tested, and warns of the bug above.

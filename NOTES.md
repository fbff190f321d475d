# Notes

## Rules that must always hold
1. A listener hears at most one station at a time.
2. A listener moves only for a reason that the report shows, and that reason is true.
3. My advertisement pays for the listeners who heard all of it, and for nobody else.
4. My schedule fills exactly the hour: what I asked for, in my order, and then silence.
5. I can air only the cards that I drafted, once each, and nobody else has them.
6. No rival, human or computer, learns my schedule before it goes on the air, even by rehearsing, or
   ever learns of my guesses, swaps or rehearsals.
7. If every station airs what I rehearsed, the account, my rows and the takings are as rehearsed.
8. Guessing, rehearsing and talking change nothing in the game: no pick, no plan, no money, no report,
   nothing that the computer will do, and no card to come.
9. A slow or vanished rival can't hold up my game for good.
10. If I'm in a game and have just been refused, the mate doesn't play for me again until a clock has
    run out on me, with a warning.
11. Nobody gets into my private game, or learns its code from the server, unless they have the code or
    the key of one of its stations.
12. A remark reaches only players of the game that it was said in, as one line under the name of the
    station that said it.
13. However rivals come and go, at most 30 of their remarks are sent my way in any 30 seconds.
14. Nobody without my key can get me disconnected, however often they come and go, or talk, and no
    rival's talk can make a line that I sent in time count late.
15. I'm never cut off for being quiet without five minutes' warning.

## Other rules

### Joining and leaving
- `games` lists the newest 20 open games that haven't started and have a free station.
- A station's name is 1 to 12 ASCII letters or digits, and differs from its rivals' in more than case.
  Without a one-word name, `host` suggests `host Caroline`, and `private` suggests `private Caroline`.
- A code is eight lower-case letters or digits, drawn afresh for each private game. It's shown until
  the game starts.
- A join is refused for the first of these that applies: its form, a code for an open game (which is a
  word too many), a bad name, being in an unfinished game, no such game, a missing or wrong code, and
  last a game that has started, is full or has that name. Nobody aboard is told, and the caller may try
  again as fast as they like.
- `leave` and `quit` hand a station to the computer for good. A dropped connection keeps its station
  once the game has started, and loses it before.
- Rejoining closes the station's earlier connection.
- A player is told of 20 comings and goings between one command of theirs and the next, and then
  just that there are more. Remarks aren't counted, and the game's own news is never held back.
- A game closes when its last player leaves, or when nobody has been connected to it for 30 minutes.

### Playing
- Each hour has a new audience, shared equally among the stations, and new cards. A crate has 14
  cards, and the four that are left after the draft are thrown away.
- Each ship has a two-minute swell in each half hour. Its schedule runs on through the swell.
- A listener who has switched off carries on up the dial from the station that they left.
- A pick is final, and so is `ready`. Until then a plan can be replaced.
- A row of a rehearsal or a report fits in 80 columns. A player gets rows only for their own station,
  even if the mate planned it.
- Stations that tie for the most money share the win.
- A refused command gets a line that begins with `!`, and changes nothing. But if the mate is standing
  in for that player and the game isn't over, it then counts as Enter.
- Rivals are told when a player takes the controls back, whatever the line that did it.
- A player who presses Enter, rejoins or takes the controls back while the clock is running on them is
  told how long is left, once, at the end, and rounded down. They get no extra time.

### Rehearsing
- When `plan` isn't allowed, `rehearse`, `guess` and `swap` get its refusals. The form is checked first,
  then the time, and then the rest. Only `guess` needs no plan.
- A guess is checked for its form (`guess Veronica x` fails that, and -61 is a bad gap, as in `plan`),
  for its rival's name, in any case, and then as a plan from that rival's hand. It's shown as it was
  typed, with no silence added at its end. A refused one leaves the earlier guess standing.
- A swap is checked for a plan, then that both cards are held, then that they differ and one is
  planned, and then for its length. All the gaps after a plan's last card become one silence. A gap
  can't be swapped, so `swap -2 4` is told the form.

### Talking
- A remark's characters are Unicode code points, so a separate accent counts as one. White space of any
  language is dropped from its ends, and bytes that aren't UTF-8 become U+FFFD.
- The control characters that a remark can't hold include a tab, Unicode's line and paragraph
  separators, and those that embed, isolate or override a direction of writing. The plain direction
  marks of Arabic and Hebrew are allowed.
- A remark is refused as too fast only if it has no other fault. It stops counting once it's 30 seconds
  old. Every station that joins before then starts with it, once, if its speaker has left.

### Connections
- The server holds 2,000 connections and 2,000 games. At that many games, a new one replaces the
  deserted game with the least play in it.
- A full server drops no quiet caller to let in another, since that would break rule 15. So 2,000
  silent connections keep everyone else out for 30 minutes.
- A typo doesn't close the connection, since people type these commands. A wrong key does, and so does
  a line of over 512 bytes, unless it's a `say`, which is refused as too long a remark.
- A line may wait behind 128 KB of its sender's own unread answers and news, on top of what the network
  holds, until they read. That bounds the server's memory, and is the one limit on rule 14. Rivals'
  remarks never count toward it, but they can take up the network's share.
- A player is disconnected by 128 KB of unread news since their last line, not counting rivals' remarks.
- A connection that's full and reads nothing is closed after a minute, unless it has ever been sent a
  rival's remark. Then it has 30 minutes to make room for a waiting line's answer, or to read the last
  of its output once it has quit or been cut off.
- Keys travel in plain text, like everything else.

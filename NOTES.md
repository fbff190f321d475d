# Notes

## Open questions
SPEC.md is a short brief, so these are decisions that its owner may want to change.
- **How many of my own answers may I leave unread?** 128 KB, with the game's news, on top of what the
  network holds. My next line then waits until I read, since otherwise a client could fill the server's
  memory. Rivals' remarks never count toward that, but they can take up the network's share. It's the
  one limit on rule 16, and takes some 60 unread presses of Enter to reach.
- **May a full server drop a caller who has never typed anything, to let in another?** No, since that
  would break rule 18. So 2,000 silent connections keep everyone else out for 30 minutes.

## Rules that must always hold
1. A listener hears at most one station at a time.
2. A listener moves only for a reason that the report shows, and that reason is true.
3. My advertisement pays for the listeners who heard all of it, and for nobody else.
4. My schedule fills exactly the hour: what I asked for, in my order, and then silence.
5. I can air only the cards that I drafted, once each, and nobody else has them.
6. No rival, human or computer, learns my schedule before it goes on the air.
7. A slow or vanished rival can't hold up my game for good.
8. Nobody without my key can get me disconnected, however often they come and go, or talk.
9. If I'm in a game and have just been refused, the mate doesn't play for me again until a clock has
   run out on me, with a warning.
10. Nobody gets into my private game, or learns its code from the server, unless they have the code or
    the key of one of its stations.
11. If every station airs what I rehearsed, the account, my rows and the takings are as rehearsed.
12. A rehearsal tells me nothing of a rival's real plan, and no rival learns of my guesses, swaps or
    rehearsals.
13. Guessing and rehearsing change nothing in the game: no plan, no money, no report, nothing that the
    computer will do, and no card to come.
14. A remark reaches only players of the game that it was said in, as one line under the name of the
    station that said it.
15. Talking changes nothing in the game: no pick, no plan, no money, and nothing that the computer will
    do.
16. No rival's talk can make a line that I sent in time count late, or cost me my connection.
17. However rivals come and go, at most 30 of their remarks are sent my way in any 30 seconds.
18. I'm never cut off for being quiet without five minutes' warning.

## Other rules
- Anyone may join an open game that hasn't started. `games` lists the newest 20 that have a free
  station.
- A code is eight lower-case letters or digits, drawn afresh for each private game. It's shown until
  the game starts. A code given for an open game is refused as a word too many, and one for a game
  that doesn't exist is told that there's no such game.
- A join with a missing or wrong code is told that the game is private, before it's told that the game
  is full, has started or has that name. Nobody aboard is told, and the caller may try again, as
  fast as they like.
- `private` without a one-word name suggests `private Caroline`, and `host` suggests `host Caroline`.
- A station's name is 1 to 12 ASCII letters or digits, and differs from its rivals' in more than case.
- Each hour has a new audience, shared equally among the stations, and new cards. A crate has 14
  cards, and the four that are left after the draft are thrown away.
- Each ship has a two-minute swell in each half hour, which is forecast to the minute. Its schedule
  runs on through the swell.
- A listener with nothing to like switches off, and hears nothing until there is something. They then
  carry on up the dial from the station that they left.
- A plan that runs past the end of the hour is refused, not cut.
- A pick is final, and so is `ready`. Until then a plan can be replaced.
- `rehearse`, `guess` and `swap` are allowed exactly when `plan` is, and get its refusals at other
  times. The form is checked first, then the time, and then the rest. Only `guess` needs no plan.
- Every command takes the controls back from the mate, even `help`, `rules` and `games`. Rivals are told
  that the player is back, just as for Enter.
- `guess Veronica x` is malformed, and is told the form. A gap such as -61 gets the same words as in
  `plan`.
- A guess is checked for its rival's name, in any case, and then as a plan from that rival's hand. It's
  shown as it was typed, so silence at its end is shown only if it was typed. A refused one leaves the
  earlier guess standing.
- A swap is checked for a plan, then that both cards are held, then that they differ and one is
  planned, and then for its length. All the gaps after a plan's last card become one silence, which
  fills the hour. A gap can't be swapped, so `swap -2 4` is told the form.
- A remark's characters are Unicode code points, so a separate accent counts as one. White space of any
  language is dropped from its ends, and bytes that aren't UTF-8 become U+FFFD.
- The control characters that a remark can't hold include a tab, Unicode's line and paragraph
  separators, and those that embed, isolate or override a direction of writing. The plain direction
  marks of Arabic and Hebrew are allowed.
- A `say` line of over 512 bytes is refused as too long a remark, and keeps its connection.
- A remark is refused as too fast only if it has no other fault. It stops counting once it's 30 seconds
  old. Every station that joins before then starts with it, once, if its speaker has left.
- A row of a rehearsal or a report fits in 80 columns. A player gets rows only for their own station,
  even if the mate planned it.
- A player who presses Enter, rejoins or takes the controls back while the clock is running on them is
  told how long is left, once, at the end, and rounded down. They get no extra time.
- A player who runs out of time airs the last plan that they made. The mate plans only if there's none.
- Stations that tie for the most money share the win.
- `leave` and `quit` hand a station to the computer for good. A dropped connection keeps its station
  once the game has started, and loses it before.
- A game closes when its last player leaves, or when nobody has been connected to it for 30 minutes.
- The server holds 2,000 connections and 2,000 games. At that many games, a new one replaces the
  deserted game with the least play in it. There's no limit for one address.
- A refused command gets a line that begins with `!`, and changes nothing. But if the mate is standing
  in for that player and the game isn't over, it then counts as Enter, and takes the controls back.
- A typo doesn't close the connection, since people type these commands. A wrong key does, and so do
  a line over 512 bytes that isn't a `say`, 30 minutes without a whole line, and 128 KB of unread news
  since the player's last line, not counting rivals' remarks.
- A connection that's full and reads nothing is closed after a minute, unless it has ever been sent a
  rival's remark. Then it has 30 minutes to make room for a waiting line's answer, or to read the last
  of its output once it has quit or been cut off.
- A player is told of 20 comings and goings between one command of theirs and the next, and then
  just that there are more. Remarks aren't counted, and the game's own news is never held back.
- Rejoining closes the station's earlier connection. Keys travel in plain text, like everything else.

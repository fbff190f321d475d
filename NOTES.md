# Notes

## Open questions
SPEC.md is a short brief, so these are decisions that its owner may want to change.
- **What's the answer to a join with a code, for a game that doesn't exist?** "There's no such game",
  since the likely caller is a friend whose game has closed. Only for an open game is the code a word
  too many.
- **Should the refusal of `private Radio London` suggest `private`?** It has the same words as for
  `host`, as was asked, so its example is `host Caroline`. Whoever copies that gets an open game.
- **Should guesses at a code be slowed?** They aren't, since a wrong one leaves the connection open and
  there's no limit for one address. A caller on the same machine made 600,000 a second, which is a
  chance of about 1 in 8,000 for each ten minutes that a private game waits to start.

## Rules that must always hold
1. A listener hears at most one station at a time.
2. A listener moves only for a reason that the report shows, and that reason is true.
3. My advertisement pays for the listeners who heard all of it, and for nobody else.
4. My schedule fills exactly the hour: what I asked for, in my order, and then silence.
5. I can air only the cards that I drafted, once each, and nobody else has them.
6. No rival, human or computer, learns my schedule before it goes on the air.
7. A slow or vanished rival can't hold up my game for good.
8. Nobody without my key can get me disconnected, however often they come and go.
9. If I'm in a game and have just been refused, the mate doesn't play for me again until a clock has
   run out on me, with a warning.
10. Nobody gets into my private game, or learns its code from the server, unless they have the code or
    the key of one of its stations.

## Other rules
- Anyone may join an open game that hasn't started. `games` lists the newest 20 that have a free
  station.
- A code is eight lower-case letters or digits, drawn afresh for each private game. It's shown until
  the game starts. A code given for an open game is refused as a word too many.
- A join with a missing or wrong code is told that the game is private, before it's told that the game
  is full, has started or has that name. Nobody aboard is told, and the caller may try again.
- A station's name is 1 to 12 ASCII letters or digits, and differs from its rivals' in more than case.
- Each hour has a new audience, shared equally among the stations, and new cards. A crate has 14
  cards, and the four that are left after the draft are thrown away.
- Each ship has a two-minute swell in each half hour, which is forecast to the minute. Its schedule
  runs on through the swell.
- A listener with nothing to like switches off, and hears nothing until there is something. They then
  carry on up the dial from the station that they left.
- A plan that runs past the end of the hour is refused, not cut.
- A pick is final, and so is `ready`. Until then a plan can be replaced.
- A player who rejoins or takes the controls back while a rival is waiting is told how long is left,
  rounded down. They get no extra time.
- A player who runs out of time airs the last plan that they made. The mate plans only if there's none.
- Stations that tie for the most money share the win.
- `leave` and `quit` hand a station to the computer for good. A dropped connection keeps its station
  once the game has started, and loses it before.
- A game closes when its last player leaves, or when nobody has been connected to it for 30 minutes.
- The server holds 2,000 connections and 2,000 games. At that many games, a new one replaces the
  deserted game with the least play in it. There's no limit for one address.
- A refused command gets a line that begins with `!`, and changes nothing. But if the mate is standing
  in for that player and the game isn't over, it then counts as Enter, and takes the controls back.
- A typo doesn't close the connection, since people type these commands. A wrong key does, and so do
  a line over 512 bytes, 30 minutes of silence, and 128 KB of output that hasn't been read.
- A player is told of 20 comings and goings between one command of theirs and the next, and then
  just that there are more. The game's own news is never held back.
- Rejoining closes the station's earlier connection. Keys travel in plain text, like everything else.

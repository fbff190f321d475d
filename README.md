# Don't Touch That Dial

A drafting game for two to four offshore radio stations, played over TCP with any line-by-line
client. Listeners stay until something annoys them, so your best moment is a rival's commercial break.

    stet build
    tmp/main --listen 127.0.0.1:9000

Then connect, as with `nc 127.0.0.1 9000`, and type this to play the computer:

    host Caroline
    bot
    start
    pick 1

Anyone can find that game with `games`, and `join 1 Veronica` before you start. To keep a game for
your friends, open it with `private Caroline` instead. It's never listed, and its players are shown
the line that a friend needs, such as `join 1 NAME k3x9w2ab`. The case of the code doesn't matter. It
lasts as long as the game, even if you leave, and is only for joining: `rejoin` needs just a key. In
either kind of game, anyone aboard can add a `bot` or `start`.

`help` lists the commands, and `rules` explains the game. Games are kept in memory, so they end when
the server stops.

After 25 minutes without a line from you, you're warned, and five minutes later you're cut off. Any
line starts the 30 minutes afresh, so press Enter now and then while you wait for a friend.

There's no limit for one address. So one caller can fill the server or slow it for everyone, and by
filling it can displace a game that nobody is connected to. That game's players then can't `rejoin`.

## The game
There are three hours of airtime, and the most money wins. Each hour goes like this.

1. **The forecast** shows twelve listeners, what each likes, their patience, and the minutes in
   which a swell will fade each ship's signal.
2. **Draft.** Everyone `pick`s a record, some chatter or an advertisement from a crate and passes it
   on, ten times. Picks are public.
3. **Plan,** in secret. `plan 7 23 -2 4` airs cards 7 and 23, two minutes of silence and then card 4.
   The rest of the hour is silence. Rehearse it if you like (see below), and `ready` locks it in.
4. **On the air.** A listener stays while they like what's on, and sits through as many other
   minutes in a row as their patience. One more bores them. Silence bores them at once, and a swell
   drives them off. They turn to the next station that's playing something they like, or switch off
   until one is. An advertisement pays its fee for each listener who heard all of it.

The report has a row for each minute, with each station's audience:

    min  Caroline       Neptune        Kraken
    :31   3 soul         3 chatter      5 ADVERT
           Kraken -> Neptune, bored by the Sudsy Soap Flakes advert: Len, Una
           Neptune -> (off), bored by "Requests from the Shore": Horace
           Kraken -> Caroline, bored by the Sudsy Soap Flakes advert: Reg
    :32   3 soul         5 chatter      3 ADVERT
           Kraken -> Neptune, bored by the Sudsy Soap Flakes advert: Wilf, Kitty
         $ Kraken earns $27 from Sudsy Soap Flakes (3 x $9): Thelma, Ivy, Yvonne

It ends with a row for each card and silence of your own hour, and then the takings. A row says how
many listeners heard its first minute and its last, and what an advertisement earned:

    :00-:06  17  soul    Sweet Static             6 -> 7
    :07-:09   9  advert  Zip Scooters             7 -> 4   4 x $6 = $24

Once a rival is waiting, you have a minute to pick, or five for a plan or an hour's first pick.
Enter and `look` say how much is left. After that the ship's mate plays for you until you press Enter.
Any other line gives you the controls back too, even `help`, a late pick or a typo. If you're cut off,
connect again and type the `rejoin` line that you were given at the start.

### Rehearsing
Whenever you could `plan`, you can try your plan in private, as often as you like. The clock runs on.

- `rehearse` plays it against your guess for each rival, with this hour's listeners and swells. It
  shows the guesses, your rows, and what every station would take. `rehearse full` adds the
  minute-by-minute account. If the guesses are right, that's just what will air.
- `guess Veronica 15 9 -2 8` says what you think a rival will air from their hand. It lasts for the
  hour. Before you guess, and after a bare `guess Veronica`, the usual guess alternates their
  programmes with their advertisements, each in the order drafted, and skips any card that won't fit.
- `swap 7 4` exchanges two cards in your plan, or puts one that you hold in the place of one that's
  planned, and rehearses the new plan. Silence at the end stretches or shrinks to fill the hour, and
  other gaps keep their lengths.

### Talking
`say Good luck, all!` sends "Caroline says: Good luck, all!" to the connected players of your game,
you included. It works at any time aboard, from the gathering until after closedown. A remark is up to
120 characters of plain text, in any language. It isn't kept for anyone who joins or rejoins later,
and it gains no time on the clock. The computer neither talks nor listens.

A station may make up to 10 remarks in any 30 seconds. One more is refused, reaches nobody and isn't
counted. Rejoining doesn't clear the count, and a station that joins starts with the remarks of any
that have left that game.

If you fall 128 KB behind in reading, you miss rivals' remarks until you catch up, and are told so. You
keep your connection, what you type counts as soon as it arrives, and you still get the game's news. Only
if you've left 128 KB of your own answers and news unread does your next line wait for you to read.

## What's proved, and what's tested
These rules are proved, unless a run-time check fails (see the end). A *step* is one round of picks,
or the planning of an hour.
- **Schedules.** Every schedule fills exactly the hour, with no card twice. A plan becomes those
  cards and gaps in that order, and then silence. It's refused only out of turn, or because it
  repeats a card, has one that you don't hold, or is too long. Each station airs its own latest plan,
  or the mate's if it has none.
- **Cards.** The draft loses no card and gives none to two stations. A station gets the card that it
  picked from its crate, and airs only what it drafted, even when the mate plans.
- **The air.** In each minute a station is faded if a swell was forecast, and otherwise plays the item
  that's due.
- **Listeners,** over the whole hour. Each starts on their forecast station and hears one at most.
  They stay with what they like, never hear a fade or silence, and never outlast their patience. They
  turn to the next station that they like, and are off only while there's none. Every change is
  recorded as a move whose reason is true: someone who is bored has met silence, or has sat through
  all their patience on that station.
- **Money.** A station's takings for an hour are each advertisement's fee for each listener who heard
  every minute of it, and nothing else. So one that a swell touches pays nothing. Earlier takings
  never change, and the leaders are the stations with the most.
- **Rehearsals.** A rehearsal plays your plan against a schedule for each rival, with this hour's
  forecast. If those schedules air, every listener moves and every station is paid as rehearsed.
  Guessing and rehearsing leave the game as it was, with its plans, money and random numbers. A swap
  exchanges just its two cards, keeps the gaps before the last card, and leaves only silence after
  that card. A refused swap leaves the plan alone. No guess, swap or rehearsal moves the clock or
  ends the step.
- **Secrecy.** Until the hour airs, what's in a player's plan and guesses makes no difference to
  anything that the game sends or refuses to anyone else, whatever they type and whoever rejoins or
  leaves (src/secrecy.stet). Rivals aren't told when you guess, swap or rehearse, unless that takes
  the controls back from the mate. The mate plans from the forecast, the hands and random numbers.
  Only the whole of a `rejoin` key matches a station, and a rival can't pick or plan for you.
- **The clock** runs exactly while a player is waiting for a rival, and starts with one to five
  minutes. Nothing cancels or restarts it until the step ends or everyone who was waiting has left
  for good. If it's checked once it has run out, the step ends. While it's running on you, the answer
  to Enter ends with a warning, and gains you no time.
- **The controls.** Once the game gets your Enter, you have the controls. Only running out of time
  can then take them away, or end a step before the game has your decision.
- **Private games.** A join without the whole code gets the same refusal whatever the state of the
  game, and changes nothing. One with the code gets in whenever it would in an open game. The code
  never changes. Only `join` and `rejoin` bring anyone aboard, and news is sent only to those aboard.
- **Talk.** A game refuses a well-formed remark just when ten of those on its station's record were
  made in the last 30 seconds, and rejoining leaves that record alone. It sends any other to each of
  its connected players, and to nobody else. A remark gives its speaker the controls, and leaves the
  game, the guesses and the clock as they were. Whatever is queued for you as a rival's talk is kept if
  it fits, and doesn't count toward the 128 KB of unread output at which your lines wait or you're
  disconnected.

Those proofs stop at one game (src/room.stet) or one player's queue of output. They say nothing of
when your line reaches the game, or its reply reaches you.

These are only tested:
- **What's printed.** Every line of the report, with its counts, reasons, payers and losses, is
  compared with a separate model on random hours. The scores and the verdict are compared with the
  printed payments, and the briefing and the crates with the game. A player's rows are compared with
  the model too, and measured against 80 columns.
- **Guesses and rehearsals:** that a rehearsal uses your guesses, the usual guess, how a guess is
  checked and how long it lasts, which swaps are refused, and that a rehearsal doesn't show whether a
  rival has planned yet. Rivals air the guesses that a rehearsal printed, and its text is compared
  with the real report's.
- **The server around the games:** that it parses commands, sends each line to the right connection,
  keeps keys secret, and checks every game's clock each second. For secrecy, the same commands are
  played against two different plans, and all that the other callers are sent is compared.
- That the pick, plan or swap that the game acts on is the one that you typed.
- That crates pass the right way, that a game has three hours of ten picks, and that a slow player
  gets one minute or five as described above, and a warning, before the mate takes over. That the
  answer to Enter has that warning just once, with the right time.
- That a refused line does what Enter would if the mate is standing in, and otherwise nothing. That
  every other command takes the controls back too.
- That a code has eight letters or digits and differs from game to game, that `games` leaves private
  games out, and that `rejoin` takes a key and never a code. Strangers try random commands and near
  misses of the code, and all that they and the players are sent is checked.
- That others can't flood a player, or get them disconnected, by coming and going.
- That the right remarks are on a station's record, and that however rivals come and go, a player is
  sent at most 30 of theirs in any 30 seconds.
- Which remarks are refused, and that each arrives once, in order, as one line and under its speaker's
  name, and that a rival's remarks are queued as talk.
- That however much talk a player hasn't read, their lines are run as they arrive and they keep their
  connection, up to that 128 KB. That a player who sends many commands at once, and reads, gets every
  answer.
- That a quiet caller is warned after 25 minutes and cut off five later, whatever they're sent, and
  never sooner, even by a server that's full or was frozen.
- That a check that fails on the timer stops only its own game, and the other games' clocks run on.
- That the mate plans the same hour whatever a rival's plan holds.
- Players acting at the same time. A script plays 200 games at once on the built server, half of
  them private.

Indexes, sums and each `require` are checked at run time. A failed check ends one connection or one
game, and not the server.

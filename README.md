# Don't Touch That Dial

This is a drafting game for two to four offshore radio stations. You draft records, chatter and
advertisements, and arrange an hour of airtime in secret. Listeners stay until something annoys them,
so your best moment is a rival's commercial break. After three hours on the air, the most money wins.

## Starting the server
    stet build
    tmp/main --listen 127.0.0.1:9000

Players connect with any line-by-line TCP client, such as `nc 127.0.0.1 9000`. Once you're connected,
`help` lists the commands, and `rules` explains the game.

Games are kept in memory, so they end when the server stops. There's no limit for one address. One
caller can fill the server or slow it for everyone, and by filling it can close a game that nobody is
connected to.

## A first hour
Start a fresh server, and connect from two terminals. Type these lines a row at a time, from left to
right.

    First terminal              Second terminal
    host Caroline               join 1 Veronica
    start
    pick 1                      pick 15
    pick 16                     pick 2
    pick 3                      pick 17
    pick 18                     pick 4
    pick 7                      pick 21
    pick 22                     pick 8
    pick 9                      pick 23
    pick 24                     pick 10
    pick 11                     pick 25
    pick 26                     pick 12
    plan 1 9 16 24 3 11 18 26   plan 15 23 2 10 17 25 4 12
    rehearse
    ready                       ready

Both terminals then show the report of that hour, and the first crate of the next.

These lines work in every deal, because each number is always the same kind of card. The titles,
lengths and fees differ from deal to deal, and so do the listeners and the swells, so your report and
your takings will differ too.

To play the computer from one terminal, type `bot` before `start`. Its picks depend on the deal, so
choose yours from each crate that you're shown, and plan with the cards that you end up holding.

## How to play
Each of the three hours goes like this.

1. **The forecast** shows twelve listeners, what each likes, their patience, and the minutes in
   which a swell will fade each ship's signal.
2. **You draft.** Everyone picks a card from a crate and passes the crate on, ten times. Picks are
   public.
3. **You plan,** in secret. `plan 7 23 -2 4` airs cards 7 and 23, two minutes of silence and then card
   4. The rest of the hour is silence, and a plan that's too long is refused. `ready` locks it in.
4. **The hour airs.** A listener stays while they like what's on, and sits through as many other
   minutes in a row as their patience. One more bores them. Silence bores them at once, and a swell
   drives them off. They turn to the next station that's playing something they like, or switch off
   until one is. An advertisement pays its fee for each listener who heard all of it.

The report gives each station's audience in each minute, and says who moved and why:

    min  Caroline       Neptune        Kraken
    :31   3 soul         3 chatter      5 ADVERT
           Kraken -> Neptune, bored by the Sudsy Soap Flakes advert: Len, Una
           Neptune -> (off), bored by "Requests from the Shore": Horace
           Kraken -> Caroline, bored by the Sudsy Soap Flakes advert: Reg
    :32   3 soul         5 chatter      3 ADVERT
           Kraken -> Neptune, bored by the Sudsy Soap Flakes advert: Wilf, Kitty
         $ Kraken earns $27 from Sudsy Soap Flakes (3 x $9): Thelma, Ivy, Yvonne

It ends with a row for each card and silence of your own hour, and then the takings. A row says how
many listeners heard its first minute and its last, and what an advertisement earned:

    :00-:06  17  soul    Sweet Static             6 -> 7
    :07-:09   9  advert  Zip Scooters             7 -> 4   4 x $6 = $24

### Finding a game
Anyone can find a game that you `host` by typing `games`, and can join it until it starts. To keep a
game for your friends, open it with `private Caroline` instead. It's never listed, and its players are
shown the line that a friend needs, such as `join 1 NAME k3x9w2ab`. The case of the code doesn't
matter. It lasts as long as the game, even if you leave. In either kind of game, anyone aboard can add
a `bot` or `start`.

### The clock
Once a rival is waiting, you have a minute to pick, or five for a plan or an hour's first pick. Enter
and `look` say how much is left. After that the ship's mate plays for you, though any plan that you had
made still airs. Any line gives you the controls back, even Enter, `help`, a late pick or a typo.

### Getting cut off
When the game starts, you're shown a `rejoin` line with your station's key. **It's shown only once, so
copy it somewhere.** If you're cut off, connect again and type that line. A private game's code isn't
needed for that, and won't do in place of the key.

After 25 minutes without a line from you, you're warned, and five minutes later you're cut off. Any
line starts the 30 minutes afresh, so press Enter now and then while you wait for a friend.

### Rehearsing
Whenever you could `plan`, you can try your plan in private, as often as you like. The clock runs on.

- `rehearse` plays it against your guess for each rival, with this hour's listeners and swells. It
  shows the guesses, your rows, and what every station would take. `rehearse full` adds the
  minute-by-minute account. If the guesses are right, that's just what will air.
- `guess Veronica 15 9 -2 8` says what you think a rival will air from their hand. It lasts for the
  hour. Before you guess, and after a bare `guess Veronica`, the usual guess alternates their
  programmes with their advertisements, each in the order drafted, and skips any card that won't fit.
- `swap 7 4` exchanges two cards in your plan, or puts one that you hold in the place of one that's
  planned, and rehearses the new plan. Silence at the end stretches or shrinks to fill the hour, and
  other gaps keep their lengths.

### Talking
`say Good luck, all!` sends "Caroline says: Good luck, all!" to the connected players of your game,
you included. It works at any time aboard, from the gathering until after closedown. A remark is up to
120 characters of plain text, in any language. It isn't kept for anyone who joins or rejoins later,
and it gains no time on the clock. The computer neither talks nor listens.

A remark is sent as one line, but a long one can wrap on a narrow terminal, and its second row can
then look like someone else's line. If you doubt one, widen the window.

A station may make up to 10 remarks in any 30 seconds. One more is refused, reaches nobody and isn't
counted. Rejoining doesn't clear the count, and a station that joins starts with the remarks of any
that have left that game.

If you fall 128 KB behind in reading, you miss rivals' remarks until you catch up, and are told so.
You keep your connection, and you still get the game's news.

## What's proved, and what's only tested
`stet prove` proves the rules below. The proofs stop at one game, or at one player's queue of output.
They say nothing of when your line reaches the game, or its reply reaches you. They also assume that no
run-time check fails, such as that of an index. One that does ends a connection or a game, and not the
server.

- **Cards and schedules.** The draft loses no card and gives none to two stations, and each gets the
  card that it picked. Each airs its latest plan, or the mate's if it has none. That fills exactly the
  hour, in the order asked for, with its own cards and none twice.
- **Listeners and money.** Each listener hears at most one station, and stays and moves just as "How to
  play" says. Every move is recorded with a true reason. An advertisement pays for just the listeners
  who heard all of it, and the stations with the most money lead.
- **Rehearsals.** If the schedules that you rehearsed air, everyone moves and is paid as rehearsed.
  Guessing and rehearsing leave the game as it was. A swap exchanges just its two cards.
- **Secrecy.** Until the hour airs, what's in your plan and guesses makes no difference to anything
  that the game sends or refuses to anyone else. No rival can pick or plan for you.
- **The clock.** It runs exactly while a player is waiting, starts with one to five minutes, and isn't
  restarted while anyone still waits. If it's checked once it has run out, play moves on. Enter always
  gives you the controls, and only the clock hands them to the mate.
- **Getting aboard.** A join without a private game's whole code changes nothing, and always gets the
  same refusal from the game. Only a whole key matches a station, and news goes only to those aboard.
- **Talk.** A game refuses a well-formed remark just when its station's record has ten or more from the
  last 30 seconds. Any other goes to just its connected players, and changes no pick, plan or clock.
  What's queued as talk doesn't count toward the limits at which your lines wait or you're cut off.

These jobs are only tested, by `stet test --scripts`.

- **Reading your lines.** Tests check that the pick, plan or swap that the game acts on is the one that
  you typed, which lines are refused, and that any line takes the controls back.
- **Printing.** The report and your rows are compared with a separate model on random hours, and a
  rehearsal's text with the real report's.
- **The course of a game.** Tests cover the passing of crates, the three hours of ten picks, the exact
  times and warnings, and that the mate plans the same hour whatever a rival's plan holds.
- **Guesses and swaps.** Tests check which guesses a rehearsal uses, which guesses and swaps are
  refused, and that a rehearsal doesn't show whether a rival has planned yet.
- **The server around the games.** Tests check that it sends each line to the right connection, keeps
  plans, keys and codes secret, leaves private games off the list, and checks every clock each second.
- **Floods and slow readers.** Tests check that the right remarks are on a station's record and are
  queued as talk, that rivals can't flood you, delay your lines or get you cut off, and that a quiet
  caller is warned first.
- **Players who act at once.** Simulations vary their order, and a script plays 200 games at once on
  the built server.

NOTES.md has the rules that must always hold, and the finer ones. AGENTS.md says where the code is.

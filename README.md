# Don't Touch That Dial

A drafting game for two to four offshore radio stations, played over TCP with any line-by-line
client. Listeners stay until something annoys them, so your best moment is a rival's commercial break.

    stet build
    tmp/main --listen 127.0.0.1:9000

Then connect, as with `nc 127.0.0.1 9000`, and type this to play the computer:

    host Caroline
    bot
    start
    pick 1

Friends can `join 1 Veronica` before you start. `help` lists the commands, and `rules` explains the
game. Games are kept in memory, so they end when the server stops.

## The game
There are three hours of airtime, and the most money wins. Each hour goes like this.

1. **The forecast** shows twelve listeners, what each likes, their patience, and the minutes in
   which a swell will fade each ship's signal.
2. **Draft.** Everyone `pick`s a record, some chatter or an advertisement from a crate and passes it
   on, ten times. Picks are public.
3. **Plan,** in secret. `plan 7 23 -2 4` airs cards 7 and 23, two minutes of silence and then card 4.
   The rest of the hour is silence. `ready` locks it in.
4. **On the air.** A listener stays while they like what's on, and sits through as many other
   minutes in a row as their patience. One more bores them. Silence bores them at once, and a swell
   drives them off. They turn to the next station that's playing something they like, or switch off
   until one is. An advertisement pays its fee for each listener who heard all of it.

The report has a row for each minute, with each station's audience:

    min  Caroline       Neptune        Kraken
    :31   3 soul         3 chatter      5 ADVERT
           Kraken -> Neptune, bored by the Sudsy Soap Flakes advert: Len, Una
           Neptune -> (off), bored by "Requests from the Shore": Horace
           Kraken -> Caroline, bored by the Sudsy Soap Flakes advert: Reg
    :32   3 soul         5 chatter      3 ADVERT
           Kraken -> Neptune, bored by the Sudsy Soap Flakes advert: Wilf, Kitty
         $ Kraken earns $27 from Sudsy Soap Flakes (3 x $9): Thelma, Ivy, Yvonne

Once a rival is waiting, you have a minute to pick, or five for a plan or an hour's first pick.
After that the ship's mate plays for you until you press Enter. If you're cut off, connect again and
type the `rejoin` line that you were given at the start.

## What's proved, and what's tested
Proved:
- Every schedule fills exactly the hour. A plan that's accepted becomes those cards and gaps in that
  order and then silence, with each card from the given hand and none twice.
- A listener has one tuning for each minute, so they hear at most one station. They change it exactly
  when a move is recorded, and its reason (boredom, a fade, or switching back on) is true of what
  reached the shore.
- By the rule for one minute, a listener stays with what they like, never outlasts their patience,
  and moves to the next station that they like, or is off only if there's none.
- A station's takings for an hour are each advertisement's fee for each listener who heard every
  minute of it, and nothing else.

Only tested:
- That the schedules and swells become the right sounds, that boredom carries from minute to minute,
  and that the printed report shows every move and payment. Random hours are read back from the
  text and compared with a separate model.
- That valid plans are accepted, that the draft loses and repeats no card, and that the right hand,
  plan and takings go with each station.
- That plans and keys stay secret, the clock, rejoining, and players acting at the same time. A
  script plays 200 games at once on the built server.

Indexes and sums are checked at run time. A failed check ends one connection or one game, and not the
server.

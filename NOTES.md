# Notes

## Open questions
SPEC.md is a short brief, so these are decisions that its owner may want to change.
- **What does a listener do if no station is playing anything they like?** They switch off, and hear
  nothing until one is. The other reading is that they stay where they are, but then a bored
  listener would go on paying for advertisements.
- **Do players know when the swells will come?** Yes, to the minute. The only thing that a player
  has to guess is what the rivals will play, and when.
- **May a record run past the end of the hour?** No. A schedule that's too long is refused, not cut.

## Rules that must always hold
1. A listener hears at most one station at a time.
2. A listener moves only for a reason that the report shows, and that reason is true.
3. My advertisement pays for the listeners who heard all of it, and for nobody else.
4. My schedule fills exactly the hour: what I asked for, in my order, and then silence.
5. I can air only the cards that I drafted, once each, and nobody else has them.
6. No rival, human or computer, learns my schedule before it goes on the air.
7. A slow or vanished rival can't hold up my game for good.

# Notes

## Open questions
SPEC.md is a short brief, so these were decided here.
- **Is a cue's time the start of its dissolve, or the end?** The start. A cut is fully up at its time,
  and a dissolve is fully up when its length has passed.
- **May a lamp warm up while its tray moves?** No. The motor takes the lamp's supply, so changing a
  slide costs the afterglow, the travel and the warmup, one after the other.
- **May a tray go backward?** No. A picture that comes back after its tray has moved on needs a second
  copy, which the loading list shows.

## Rules that must always hold
1. A tray never moves while its lamp is visibly glowing.
2. Every cue shows the slides that I asked for, as bright as I asked, at the time that I wrote.
3. If my show doesn't fit, I'm told the first cue that's in trouble. No cue is moved to make it fit.
4. I'm never told that I have too few projectors when some other loading would have worked.
5. The loading lists fit my trays, and belong to the cue track that's beside them.
6. The preview shows what the cue track really does, with the lamps' light added together.

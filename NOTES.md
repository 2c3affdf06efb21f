# Notes

## Open questions for the owner
- **Which signs does "the next morning" need?** We take those of the moment when the night ends. A
  restriction that starts later that day has no sign until the night after, and none at all if it's
  over by then. So a night's list names each such restriction, for the controller to deal with.
  Should its warning go up the night before instead?
- **Are warnings the only signs?** We assume so. Nothing marks where a restriction starts or ends.
- **Is an issued list always carried out?** We assume so, in the order of issue. Crews don't report
  back, so "the previous signs" are those that the track's last list leaves standing.
- **How close is "crowded"?** The spec gives no number, so the controller sets one for each track.

## Rules that must always hold
1. The lowest applicable limit governs every meter of track.
2. Lifting one restriction never lifts another that overlaps it.
3. Every drop in speed has a warning, far enough ahead that a train can brake for it.
4. Applying a night's list of changes to the previous signs gives exactly the set required for the
   next morning, whatever was approved or lifted since the last list.
5. No warning that crowds another goes unflagged.
6. Only a controller puts a restriction in force, lifts it or sets the braking distances, and what
   was approved is never rewritten.

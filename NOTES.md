# Notes

## Open questions for the owner
- **Which signs does "the next morning" need?** We take those of the moment when the night ends. A
  restriction that starts later that day has no sign until the night after, and none at all if it's
  over by then. So a night's list names each one that's already approved, for the controller to deal
  with. Should its warning go up the night before instead?
- **Who is told of a restriction that's approved after one morning and over before the next?** Nobody
  is. One that's approved at noon for 22:00 to 05:00 is in force with no sign, and no list names it.
  Should tonight's list name it, or the approval say that it won't be signed?
- **May a warning stand before that of an earlier drop?** It may, and it's only flagged if they're
  also close. With drops from 160 to 100 at 5000 m and to 20 at 5100 m, a driver can pass the 20
  warning 700 m before the 100 one, and might take the second to replace it. Should that be flagged?
- **Are warnings the only signs?** We assume so. Nothing marks where a restriction starts or ends.
  When one is lifted or ends, a slower one inside it keeps its shorter warning until the next list,
  which is only enough if drivers still obey the sign of the one that's gone. Do they?
- **Is an issued list always carried out?** We assume so, in the order of issue. Crews don't report
  back, so "the previous signs" are those that the track's last list leaves standing. A crew
  that reads only a night's last list, or its preview after the issue, doesn't see the work that was
  issued before.
- **How close is "crowded"?** The spec gives no number, so the controller sets one for each track.
- **Is an admin trusted with every role?** We assume so. One can make a token for any account, and so
  propose and approve in others' names. No route lists the accounts, so ending a leaver's token
  takes their id.
- **Should an engineer have a share of a track's 2,000 places?** They don't, so one can take them all
  until a controller rejects some.

## Rules that must always hold
1. The lowest applicable limit governs every meter of track.
2. Lifting one restriction never lifts another that overlaps it.
3. Every drop in speed has a warning, far enough ahead that a train can brake for it. On the ground,
   that's as of each morning.
4. Applying a night's list of changes to the previous signs gives exactly the set required for the
   next morning, whatever was approved or lifted since the last list.
5. No warning that crowds another goes unflagged.
6. Only a controller puts a restriction in force, lifts it or sets the braking distances, and what
   was approved is never rewritten.
7. Only the newest of an account's tokens works.

## Other rules
- A restriction runs from `from_m` up to `to_m`, which is the higher post in either direction. It
  lies on its track, and is below the line speed. One for both directions is two restrictions.
- It's in force from `starts_at` or its approval, whichever is later, until just before `ends_at` or
  its lifting. With no `ends_at`, it lasts until it's lifted.
- Lifting takes effect at once, and cancels a restriction that hasn't started. Its sign stays until
  the next list.
- A restriction can't be edited. To change one, approve another and lift the first.
- One whose `ends_at` has passed can't be proposed, approved or lifted.
- A controller can't propose, and an engineer can't approve. An account's role never changes.
- A track has one line speed, and never changes. Trains are taken to arrive at that speed, so a
  restriction at its very start is a drop. A warning that falls past an end keeps its true post,
  which may be negative.
- Warnings crowd each other if they're under `sign_spacing_m` apart, which is 200 unless it's given.
  They're flagged, and never moved. Signs on different tracks, or for opposite directions, aren't
  compared.
- There's one braking table for all tracks. A row serves any drop that lies within its two speeds,
  and nothing is interpolated. It must have a row to 0 from each track's line speed or more, so it
  comes before the first track.
- A table is refused if it repeats a pair of speeds, or gives more braking less distance.
- Signs always go by the present table, even for a past moment. The issued lists are the record.
- A night is named by the date on which it begins. If the clocks repeat the morning's time, the
  first counts, and if they skip it, it comes late by as much as they jumped.
- A list is for one track. Nothing issues it but a controller, and only for the night that ends
  next. A missed night's work is in the next list.
- A night can be issued again, as after a late approval. Crews do both lists, in order, since the
  second only has what's left to do.
- A preview of a later night supposes that the night before will have been issued.
- A sign is known by its direction and its drop. It's a "change" if its speed or its post differs,
  and a removal and an installation if the drop itself moves.
- A track can have 2,000 restrictions that are proposed or approved and not yet over, and the table
  1,000 rows. Posts go from 0 to 20,000 km, speeds up to 600 km/h, and distances up to 50 km.

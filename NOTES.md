# Notes
There are no open questions about the spec. README.md explains the words that are used here.

## Rules that must always hold
1. The lowest applicable limit governs every meter of track.
2. A decision on one restriction never changes another. So lifting one never lifts another that overlaps
   it, nor its copy or its original.
3. Every drop in speed has a warning, far enough ahead that a train can brake for it. On the ground,
   once a night's list is issued, no moment of its day has an unwarned drop, short of a later
   approval, lifting or table, or a drop that a later night's list has freed.
4. Applying a night's list of changes to the previous signs gives exactly the set required for the
   next morning, whatever was approved or lifted since the last list. No sign of that set is slower or
   farther out than its day needs.
5. Among an answer's signs, no warning that crowds another goes unflagged, and one is flagged as out of
   order exactly when it's one of such a pair.
6. Only a controller puts a restriction in force, lifts it or sets the braking distances, and what
   was approved is never rewritten.
7. Only the newest of an account's tokens works.
8. A warning that a moment needs is either named as unwarned, or served by a sign that's sure to be on the
   ground if crews keep to their lists and holds. It's never both.
9. A crew that keeps to the newest list's holds never takes away a warning that's still needed before the
   morning, nor the only sign of a drop that still needs one, short of a later approval, lifting or table.
   That includes a shift that was extended after an earlier list removed its sign.
10. A repeat makes all of its copies or none, and leaves the original as it was.
11. A request with input that its route doesn't read changes nothing.

## Other rules
### Requests and accounts
- A query name that a route doesn't read is refused before an unknown id. A name that it does read may be
  empty, as in `at=`, which is like leaving it out.
- A write that reads no body takes `{}` with any spacing. A GET's body is ignored.
- A restriction that was stored with a time outside the years 0001 to 9999 keeps it.
- An admin is trusted with every role, since one can make a token for any account but the first.

### Restrictions
- A restriction runs from `from_m` up to `to_m`, which is the higher post in either direction. One for both
  directions is two restrictions.
- It's in force from `starts_at` or its approval, whichever is later, until just before `ends_at` or
  its lifting. With no `ends_at`, it lasts until it's lifted.
- Lifting cancels a restriction that hasn't started. A lifted restriction's sign stays until the next list.
- To change a restriction, approve another and lift the first.
- One whose `ends_at` has passed can't be proposed, approved or lifted, but can be rejected or withdrawn.
- A withdrawal is refused for `wrong_status` before it's refused for being another engineer's.
- Engineers have no shares of a track's 2,000 places, so one can take them all.

### Repeats
- A repeat's shifts may overlap. Its copies have rising ids, and the original's `proposed_by`, even if a
  controller repeats a proposal.
- A controller's copies of an approved restriction are approved by that controller, at the time of the
  repeat. Each names what's unwarned with all of the copies in place.
- A repeat is refused for the first of these: the caller's role (403), a query (400), an unknown id
  (404), another engineer's restriction (403), a body that can't be read (400, which covers the number
  of shifts and the years of their times), `wrong_status`, the first shift that has `no_duration` or is
  `already_over`, and `track_full`.

### Tracks, the table and signs
- A track has one line speed, and never changes. Trains are taken to arrive at that speed, so a
  restriction at its very start is a drop. A warning that falls past an end is `off_track`, and
  keeps its true post, which may be negative.
- There's one braking table for all tracks. A row covers any drop that lies within its two speeds,
  and nothing is interpolated. It must have a row to 0 from each track's line speed or more.
- A table is refused if it repeats a pair of speeds, or gives more braking less distance.
- Signs always go by the present table, even for a past moment. The issued lists are the record.
- Warnings are the only signs. Nothing marks where a restriction starts or ends.
- Warnings are crowded if they're under the track's `sign_spacing_m` apart, which is 200 unless it's given.
- Two warnings are out of order if a train passes one strictly before the other, but reaches its drop
  after the other's. So two at one post are crowded, and not out of order.
- Flagged warnings are never moved. Signs on different tracks, or for opposite directions, aren't
  compared.

### Nights and their lists
- If the clocks repeat the morning's time, the first counts. If they skip it, it comes late by as much as
  they jumped.
- A list is for one track, and is never issued automatically. Tonight is the night that ends next, and a
  missed night's work is in the next list.
- A preview of a later night supposes that the night before will have been issued, and so starts from
  that night's whole day's signs.
- A day's sign may take its speed from one moment and its post from another, and so ask for more braking
  than its distance allows. That isn't flagged, since trains still meet the limit in force.
- A plan's `flags` are about its signs as they stand together, even if they're needed at different hours.
- A sign is known by its drop. It's a "change" if its speed or its post differs, and a removal and an
  installation if the drop itself moves. Other reasons alone aren't a change.
- A restriction makes a sign's drop if, at some moment of the day, it's in force, a train enters it at the
  drop, and a warning is needed there at its speed. A reason has those in order of id.
- A hold's `until` and `caution_from` are given even if they've passed.
- A plan's own holds are in the order of the previous signs. After them, tonight's plan has those for the
  signs that the night's earlier lists removed or changed, worked out afresh. Older lists come first, each
  with its removals before its changes.
- An older build's list may only have its morning's signs, and the next list follows on from those.

### Signs on the ground
- Every issued list is taken to be carried out, in order, by its morning.
- The ground goes by the latest morning at or before the moment. If that morning is still to come and has no
  list, its signs are those of its preview. Otherwise they're those of the track's last list for that
  morning or an earlier one, or none without one.
- A list's morning is that of its night by the present `MORNING` and `TIME_ZONE`, even if it was
  issued under others. So nights can be issued out of order. A morning that has a list still never goes
  by its preview, and the last list is the one that was issued last.
- A list *frees* a drop if it or an earlier list of its night removes or changes a sign there. That's once
  it's issued and its holds there have ended, unless the night's next list was issued strictly before
  then. One from before `holds` frees its drops as it's issued.
- From then until just before the list's morning, a warning at that drop is also unwarned unless the list's
  `signs` serve it. No later list undoes that, even one that holds or installs the sign, or one for an
  earlier night that `MORNING` has brought back.
- An approval or a lifting is never refused on account of what it leaves unwarned.

# Notes

## Rules that must always hold
1. The lowest applicable limit governs every meter of track.
2. Lifting one restriction never lifts another that overlaps it.
3. Every drop in speed has a warning, far enough ahead that a train can brake for it. On the ground,
   once a night's list is issued, no moment of its day has an unwarned drop, short of a later
   approval, lifting or table.
4. Applying a night's list of changes to the previous signs gives exactly the set required for the
   next morning, whatever was approved or lifted since the last list.
5. No warning that crowds another goes unflagged.
6. Only a controller puts a restriction in force, lifts it or sets the braking distances, and what
   was approved is never rewritten.
7. Only the newest of an account's tokens works.
8. A warning that a moment needs is either served by a sign that's sure to be on the ground or named
   as unwarned, and never both.
9. A warning is flagged as out of order exactly when it's one of such a pair.
10. No sign of a plan is slower or farther out than its day needs.
11. A crew that keeps to `holds` never takes away a warning that's still needed before the morning,
    short of a later approval, lifting or table.
12. A repeat makes all of its copies or none, and leaves the original as it was.
13. A copy is a restriction like any other: a later decision on it or on the original never changes
    the other.
14. If a shift is extended after its sign's removal was issued, issuing that night again keeps the
    sign for as long as it's needed.
15. If crews keep to their lists and holds, every warning that they may have left without a sign that
    serves it is named as unwarned for that moment.
16. A crew that keeps to the newest list's holds never takes away the only sign of a drop that still
    needs a warning before the morning, short of a later approval, lifting or table.
17. A request with input that its route doesn't read changes nothing.

## Other rules
- A query name that a route doesn't read is refused just after the token and the role, so before an
  unknown id. A name that it does read may be empty, as in `at=`, which is like leaving it out.
- A write that reads no body takes `{}` with any spacing. A GET's body is ignored.
- A restriction runs from `from_m` up to `to_m`, which is the higher post in either direction. It
  lies on its track, and is below the line speed. One for both directions is two restrictions.
- It's in force from `starts_at` or its approval, whichever is later, until just before `ends_at` or
  its lifting. With no `ends_at`, it lasts until it's lifted.
- Lifting takes effect at once, and cancels a restriction that hasn't started. Its sign stays until
  the next list.
- A restriction can't be edited. To change one, approve another and lift the first.
- One whose `ends_at` has passed can't be proposed, approved or lifted.
- A time that's given has to be in the years 0001 to 9999 in UTC, or it gets 400. A restriction that
  was stored with another keeps it.
- A proposed or approved restriction can be repeated for 1 to 31 shifts, which may overlap, even if
  its own dates have passed. Each copy has a shift's times, and the original's other terms and
  `proposed_by`. They come in the order given, with rising ids.
- A controller's copies of an approved restriction are approved by that controller, at the time of the
  repeat. Each names what's unwarned as its approval would, with all of the copies in place. An
  engineer's copies are always proposals.
- A repeat is refused for the first of these: the caller's role (403), a query (400), an unknown id
  (404), another engineer's restriction (403), a body that can't be read (400, which covers the number
  of shifts and the years of their times), `wrong_status`, the first shift that has `no_duration` or is
  `already_over`, and `track_full`.
- A controller can't propose, except by repeating an engineer's proposal, and an engineer can't
  approve. An account's role never changes.
- An admin is trusted with every role, since one can make a token for any account but the first.
  Only an admin can list the accounts, and the list has nothing of their tokens.
- A track has one line speed, and never changes. Trains are taken to arrive at that speed, so a
  restriction at its very start is a drop. A warning that falls past an end keeps its true post,
  which may be negative.
- Warnings are the only signs. Nothing marks where a restriction starts or ends.
- Warnings crowd each other if they're under `sign_spacing_m` apart. The controller sets that for
  each track, and it's 200 unless it's given.
- Two warnings are out of order if a train passes one strictly before the other, but reaches its drop
  after the other's. So two at one post are crowded, and not out of order.
- Flagged warnings are never moved. Signs on different tracks, or for opposite directions, aren't
  compared.
- There's one braking table for all tracks. A row serves any drop that lies within its two speeds,
  and nothing is interpolated. It must have a row to 0 from each track's line speed or more, so it
  comes before the first track.
- A table is refused if it repeats a pair of speeds, or gives more braking less distance.
- Signs always go by the present table, even for a past moment. The issued lists are the record.
- A night is named by the date on which it begins. If the clocks repeat the morning's time, the
  first counts, and if they skip it, it comes late by as much as they jumped.
- A list is for one track. Nothing issues it but a controller, and only for the night that ends
  next. A missed night's work is in the next list.
- A night's day runs from its morning until just before the next. The set required for that morning
  has one sign for each direction and drop that any moment of the day needs a warning for. It shows
  the lowest speed of those warnings, and stands as far ahead as the farthest. So it may ask for more
  braking than its distance allows. That isn't flagged, since trains still meet the limit in force.
- A plan's `flags` are about its signs as they stand together, even if they're needed at different
  hours.
- A sign's reasons are the restrictions that make its drop at some moment of the day: one is in
  force, a train enters it at the drop, and that moment needs a warning there at its speed. They're in
  order of id, and their times are when they're in force, cut to the day.
- A sign that a plan removes or changes is held if some moment of the day before its morning needs a
  warning at its drop that the plan's signs don't serve, even one that it doesn't serve either. The hold
  is until the last such moment ends, even if that has passed. A sign whose replacement is at least as
  slow and as far out has none. Those holds are in the order of the previous signs, and a sign with none
  may be dealt with at any hour.
- A hold has `caution_from` if its sign is too close or too fast for any of those warnings. That's the
  first such moment of the day, even if it has passed. A list from before there was one doesn't get it.
- After its own, tonight's plan has holds for the signs that the night's earlier lists removed or
  changed, worked out afresh by the same rule. Older lists come first, each with its removals before its
  changes. No sign comes twice, but two for one drop that differ in speed or post each have their own.
- A list from before `reasons`, `holds` or `out_of_order` reads as it was issued, without them. It may
  only have its morning's signs, and the next list follows on from those.
- Every issued list is taken to be carried out, in order, by its morning.
- A night can be issued again, as after a late approval. A crew reads all of a night's lists, since
  each only has what's left to do. It does all of their work on a drop at once, when the newest list's
  holds on that drop have ended. If one lasts until the morning, the new sign goes up beforehand.
- A preview of a later night supposes that the night before will have been issued, and so starts from
  that night's whole day's signs.
- The signs on the ground at a moment go by the latest morning at or before it. If that morning is
  still to come and the track has no list for it yet, they're the signs of its preview, which serve
  every warning that day. Otherwise they're those of the track's last list for that morning or an
  earlier one, or none without one.
- A list's morning is that of its night by the present `MORNING` and `TIME_ZONE`, even if it was
  issued under others. So nights can be issued out of order. A morning that has a list still never goes
  by its preview, and the last list is the one that was issued last.
- A warning is unwarned unless a sign on the ground has the same direction and drop, shows that speed
  or a lower one, and stands at least as far ahead of the drop.
- A list frees a drop if it or an earlier list of its night removes or changes a sign there. That's
  once it's issued and its holds there have ended, unless the night's next list was issued strictly
  before then. One from before `holds` frees its drops as it's issued.
- From then until just before the list's morning, a warning at that drop is also unwarned unless the
  list's `signs` serve it. No later list undoes that, even one that holds or installs the sign, or one
  for an earlier night that `MORNING` has brought back.
- An approval names what's unwarned on its track when the restriction comes into force, and a lifting
  what's unwarned now. Neither is ever refused on that account.
- A sign is known by its direction and its drop. It's a "change" if its speed or its post differs,
  and a removal and an installation if the drop itself moves. Other reasons alone aren't a change.
- A track can have 2,000 restrictions that are proposed or approved and not yet over. Engineers have
  no shares of those places, so one can take them all.
- The table can have 1,000 rows. Posts go from 0 to 20,000 km, speeds up to 600 km/h, and distances
  up to 50 km.

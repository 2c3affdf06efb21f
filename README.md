# Temporary Speeds Along the Line

An HTTP service on Postgres that plans a railway's temporary speed restrictions. Engineers propose
them, and a controller approves them and supplies the braking distances. The service gives the speed
profile for any moment, places a warning ahead of every drop, flags warnings that crowd each other
or stand out of order, and produces each night's list of signs to install, change or remove. NOTES.md
has the open questions and the finer rules.

## Run it
It needs Postgres 14 or later, and creates its own tables. Several copies can share a database.

    stet release
    export ADMIN_TOKEN=$(openssl rand -hex 16)
    DATABASE_URL=postgres://localhost/speeds out/main &

| Setting | Default | Meaning |
|-|-|-|
| `ADMIN_TOKEN` | | The first account's token, of 16 bytes or more |
| `DATABASE_URL` | | The database |
| `HOST`, `PORT` | `127.0.0.1`, `8080` | Where to listen |
| `HOSTS` | | The names that it's called by, if it's deployed |
| `MORNING`, `TIME_ZONE` | `06:00`, `UTC` | When each night ends, in a zone such as `Europe/London` |

## Try it
Distances are in meters and speeds in km/h. This needs curl and jq.

```sh
call() { curl -s "127.0.0.1:8080$3" -X "$2" -H "Authorization: Bearer $1" ${4:+--json} ${4:+"$4"}; echo; }
account() {
  id=$(call $ADMIN_TOKEN POST /accounts "{\"name\": \"$1\", \"role\": \"$2\"}" | jq .id)
  call $ADMIN_TOKEN POST /accounts/$id/token | jq -r .token
}
cal=$(account Cal controller) eve=$(account Eve engineer)

call $cal PUT /braking-table '{"rows": [
  {"from_speed": 160, "to_speed": 60, "distance_m": 1700},
  {"from_speed": 160, "to_speed": 0, "distance_m": 2000}]}'
call $cal POST /tracks '{"name": "Main", "from_m": 0, "to_m": 20000, "line_speed": 160}'
call $eve POST /tracks/1/restrictions '{"direction": "increasing", "from_m": 5000, "to_m": 6000,
  "speed": 60, "starts_at": "2027-01-01T00:00:00Z", "job": "Renew cables"}'
call $cal POST /restrictions/1/approve

call $eve GET '/tracks/1/profile?direction=increasing'  # 160, then 60 from 5000 to 6000, then 160
call $eve GET /tracks/1/signs                           # a warning at 3300
tonight=$(jq -rn 'now - 6 * 3600 | strftime("%Y-%m-%d")')
call $cal POST /tracks/1/nights/$tonight/issue          # install that warning
```

## Routes
Each takes a bearer token. The roles are `admin`, `controller`, `engineer` and `crew`, and all of
them may read everything but the accounts. A list of items comes in pages, by `limit` and `after`. A
write that's sent again within a day with the same `Idempotency-Key` header is only done once, apart
from making a token. If its reply was over 1 MiB, as a very long list's or a repeat's can be, sending
it again gets 409 `already_done`, so read back what it made.

**Input that a route doesn't read gets 400, and changes nothing.** That's a query name, which the
answer's `field` gives, or a field of a body. A write that reads no body takes none or `{}`. A bad token
or the wrong role is refused first, and `/healthz` takes anything.

| Route | Who | What |
|-|-|-|
| `POST /accounts` | admin | Adds `{name, role}` |
| `GET /accounts` | admin | Lists each `{id, name, role}`, by id |
| `POST /accounts/:id/token` | admin | Gives a new token, and ends the last one. For account 1, change `ADMIN_TOKEN` instead |
| `PUT /braking-table` | controller | Replaces `{rows: [{from_speed, to_speed, distance_m}]}` |
| `GET /braking-table` | | |
| `POST /tracks` | controller | Adds `{name, from_m, to_m, line_speed, sign_spacing_m?}` |
| `GET /tracks`, `GET /tracks/:id` | | |
| `POST /tracks/:id/restrictions` | engineer | Proposes `{direction, from_m, to_m, speed, starts_at, ends_at?, job}` |
| `GET /tracks/:id/restrictions?status=&direction=`, `GET /restrictions/:id` | | |
| `POST /restrictions/:id/approve`, `/reject`, `/lift` | controller | Approving and lifting also say what's `unwarned` |
| `POST /restrictions/:id/withdraw` | its engineer | Takes back a proposal |
| `POST /restrictions/:id/repeat` | its engineer, or a controller | Copies it for each of `{shifts: [{starts_at, ends_at?}]}`, and gives those `{restrictions}` |
| `GET /tracks/:id/profile?direction=&at=` | | The speeds at a moment, which is now by default |
| `GET /tracks/:id/signs?at=` | | The warnings that a moment needs, their flags, and those that are `unwarned` |
| `GET /tracks/:id/nights/:date` | | Previews the list for tonight or a later night |
| `POST /tracks/:id/nights/:date/issue` | controller | Issues tonight's list, and keeps it |
| `GET /tracks/:id/lists?night=`, `GET /tracks/:id/lists/:number` | | The lists that were issued |
| `GET /healthz` | no token | Whether the server is up, even if its database isn't |

A repeat takes 1 to 31 shifts, and makes all of its copies or none. The original has to be proposed or
approved, though it may be over. If a controller repeats an approved one, the copies are approved at
once, and each has `unwarned` as its approval would. **An engineer's copies are always proposals,** since
only a controller puts a restriction in force.

A `direction` is `increasing` or `decreasing`, toward higher or lower meter posts. A warning stands
at `at_m`, and tells trains to be down to `speed` by `drop_m`. A night's `plan` has the `changes`,
the `signs` that they leave, and `flags` for those that are `crowded`, `off_track` or `out_of_order`.
Those signs protect the night's whole *day*, from its morning until just before the next. Each shows
the lowest speed that its drop needs that day, from the farthest post. A plan also has:
- `reasons`, a `{sign, restrictions}` for each sign. Those are the restrictions that make its drop, each
  as `{id, job, speed, from, until}`, with the times that it's in force that day.
- `holds`, a `{sign, until}` for each old sign that **a crew mustn't remove or change before `until`**,
  since its drop still needs a warning that the new signs don't serve. If the old sign is too close or too
  fast for such a warning, the hold also has `caution_from`, the first moment of the day when that's so.
  A sign whose replacement is at least as slow and as far out has no hold, and any work that has none
  may be done at any hour.
- `starting_that_day` and `ending_that_day`, the ids of the restrictions that start or end in the day.
  A start at a morning is in the day that it opens, and an end in the day that it closes.

A list that was issued before there were `reasons`, `holds`, `caution_from` or `out_of_order` doesn't
have them.

**If a night has several lists,** a crew has the `changes` of them all to make, and goes by the newest
one's `holds`. After its own, that has fresh holds for the signs that the earlier lists removed or
changed. So after an overrun, issue the night again. Do all of the lists' work on a drop at once, when
its last hold has ended:
- **If one list removes a sign and a later one installs that same sign, leave it standing.** The same
  goes for a sign that's changed and then changed back.
- If the later one installs another sign for that drop, treat the two as one change, and leave the old
  sign until the new one is up.

A list from a build that didn't renew holds only has its own. If that's a night's newest, keep to the
holds of all of its lists, or issue it again.

A warning is `unwarned` if no sign on the ground is sure to serve it at that moment, so drivers have to
be cautioned. The ground has the last morning's signs. A morning that's still to come and has no list
yet is taken to have its preview's, which serve its whole day.

**A sign that a crew may have taken down isn't counted on.** Where a night's lists remove or change a
sign, each list *frees* that drop once it's issued and its holds there have ended, unless the night's
next list was issued before then. From then until that morning, a warning there is also unwarned unless
that list's `signs` serve it. So for an overrun, issue the night again before the old hold ends.

## Limits
- **After a late approval, lifting or table, issue the night again.** The answers to approving and
  lifting name all that's unwarned on the track, but **they look at one moment alone**: when the
  restriction comes into force for an approval, and now for a lifting. A new table names nothing. A drop
  can still be unwarned later, so ask the signs route about any other moment.
- An engineer's copies are proposals, so their overrun isn't in force until a controller approves it.
- No sign comes twice in `holds`, but that means the exact sign. Two for one drop that differ in speed or
  post each have a hold.
- Held signs aren't compared for flags, so one can crowd a new sign with no flag.
- Whether a braking distance is believable is for the controller to judge. A table that has 160 to 100 in
  100 m is accepted, and signs are placed by it.
- If a hold lasts until the morning, the crew puts the new sign up beforehand, and takes the old one down
  afterward.
- On extreme tracks, a plan can run out of memory, be started again by other tracks' decisions until it
  fails, or make other requests fail. The next section says when.
- Decisions on one track take turns, since each reads the whole track. When it's full, each takes a few
  hundredths of a second. A repeat with 31 approved copies takes about 0.3 s, and starts again if a
  decision gets in first.
- Every `unwarned` also reads the lists that its moment's night already has. On a full track, each of
  those adds about 5 ms, or 10 ms to the largest repeat.

## How long a plan takes
A plan works out the warnings afresh each time that a restriction starts or ends, in its own day and
the one before. These times are for a day with 2,000 restrictions that all start and end at different
times, and a table of 1,000 rows:

| The restrictions are | A preview or a list takes |
|-|-|
| Spread along the track | 0.2 to 0.8 s |
| On top of each other | 0.2 to 2 s |
| End to end, and all within one braking distance, which is the slowest that we know of | 2 to 5 s |

**The limits are 30 s and 256 MiB,** past which the request fails. A full track stays well within that
time, even if both days are like the last row. But restrictions that have ended or been lifted don't
count toward the 2,000, and those of the day before still add to the work. So do the night's earlier
lists: after 120 that each moved 1,900 signs, a list took 0.6 s longer. Memory ran out when 1,025 shifts
covered and uncovered 970 drops on each of the two days.

While a plan is worked out, other requests on the same core wait, and after 3 s one that's partway
through a transaction may fail. Issuing starts again if a decision gets in first, even one on another
track, so it takes a few times as long while those keep coming. If the plan takes over 2 s, it may fail
unless they pause.

## What's proved
A proof can't see what a SQL statement does. So these hold of each successful answer, for whatever
track, restrictions, table and lists the route loaded. **That the right rows are loaded, that what's
stored is what was worked out, and that a valid request succeeds are only tested.**

A sign *serves* a warning if it has the same direction and drop, shows that speed or a lower one, and
stands at least as far ahead.
- **Profiles.** A profile covers the whole track, and gives each meter the lowest of the line speed
  and the restrictions in force there, at the moment and in the direction that were asked for.
- **Signs.** In both directions, each drop on the track has exactly one warning, which shows the
  lower speed, and there are no others. It stands at the shortest distance in the table that's enough
  to brake from the highest limit anywhere between the warning and the drop. If the table has a stop
  from line speed, there's always such a distance. These are the signs that a moment needs. A night's
  list has those of its whole day.
- **Flags.** A warning is flagged as crowded exactly when another for the same direction is closer
  than the track's spacing, and as off the track exactly when it's past an end. `out_of_order` has
  exactly the warnings of the pairs that a train passes in one order and whose drops it reaches in the
  other, each once and in the order of `signs`. Only an answer's own `signs` are compared, so an old sign
  that's still held can crowd a new one with no flag.
- **Unwarned drops.** `unwarned` has exactly those of the moment's warnings that the last morning's signs
  don't serve, or whose drop is freed by a list whose signs don't, in their order. So a warning is named
  if there's been any time when a crew could work to the night's newest list, keep to its holds, and leave
  the warning unserved. An approval looks at when the restriction comes into force, and a lifting at its
  own time, each after it's saved. The ground goes by a morning at or before the moment, and only freed
  drops are named if that morning is still to come and has no list. That it's the latest such morning,
  and finding whether it has a list, are only tested.
- **Loading.** A route asks for its own track's restrictions, for a span that includes the moment.
  Leaving out those that are never in force in that span changes no meter's limit.
- **Lifting.** The lift route saves one row, that of the approved restriction that it was asked
  about, and writes nothing else. That edit ends it at once, and changes no earlier moment. Every
  other restriction still holds on all of its meters, and no meter outside the lifted one changes
  speed. The proof trusts the library to save a row by its id.
- **Other decisions.** Approving, rejecting and withdrawing each save at most one row, which was a
  proposal, and the only other routes that can write restrictions propose or repeat them. That an
  approval counts from when it's made, and that an engineer withdraws only their own, are only tested.
- **Repeats.** Nothing is stored unless the original is proposed or approved, the caller is its engineer
  or a controller, and no shift is empty or over. A copy is worked out with a shift's times and the
  original's other terms. It's approved exactly when a controller repeats an approved original, and is
  never in force before the repeat. What's unwarned is looked up after the last copy is stored, for the
  moment that an approval would use. These are only tested:
  - The original is the one that was asked for, and is left as it was.
  - Those very copies are stored and returned, one for each shift and in order, all or none.
  - They count toward the track's 2,000.
- **A night's list.** The list that's issued is the one that's saved. It's for a morning that's still
  to come, its flags are those of its signs, and its changes lead to exactly those signs from the last
  list's. So do those of tonight's preview, and a later night's lead from the whole day's signs of the
  night before. No other route can add a list. When a morning falls, and that a list is for the very
  next one, are only tested.
- **Its items.** No drop has two items, so nothing is listed twice, and a sign that could be changed
  is never removed and installed. A change stays with its drop. A list takes down no sign that's
  absent or still right, and puts up none that's already there.
- **A day's signs.** A plan's signs serve every warning that any moment of its day needs, so none of
  those moments has an unwarned drop while the restrictions and the table stay as they were. Each sign's
  speed is one that some moment needs at its drop, and so is its post. Their order is only tested.
- **Reasons.** Each sign has one, in order, with exactly the restrictions that make its drop, and the
  part of the day that each is in force. That they come by id is only tested.
- **Starts and ends.** Of the restrictions that it loaded, a plan names exactly those whose `starts_at` is in
  its day, and those whose last moment before `ends_at` is.
- **Holds.** An old sign is one that a plan starts from, or that an earlier list of the night removed or
  changed. It's held exactly when no new sign serves it, and the day that ends at the plan's morning needs
  a warning at its drop that the new signs don't serve. The hold lasts until that need is over. It has
  `caution_from` exactly when the old sign doesn't serve one of those warnings, and that's the first such
  moment. So a crew that keeps to the newest list's holds, and does each drop's work at once, never leaves
  a warning unserved that was served before, and never takes away the only sign of a drop that needs one.
  That includes a shift that was extended before that list. **But a hold doesn't put back a sign that's
  already down.** That holds are in order, and each there once, is only tested.
- **Roles.** Only a caller who signed in as a controller passes the check that it takes to approve,
  reject, lift, issue, add a track or set the table, only an engineer the one to propose or withdraw,
  and only those two the one to repeat. Finding a token's account and role is only tested.
- **Proposals.** One is refused unless it lies on its track and is below the line speed.

## What's tested or checked
- **Checked by the database at each commit, whoever writes:**
  - A restriction's terms and decisions are never rewritten, and it's never deleted.
  - A track's lists are numbered in turn, each is in a controller's name, and its changes lead from
    the signs of the one before to its own. None is ever changed or deleted. The rest of a plan isn't
    checked, and a last list that the service can't read stops that track's lists. If it's the signs,
    changes or holds that can't be read, an answer whose `unwarned` goes by that list can fail too.
    Changes that can't be read in any of a night's lists stop that night's later ones.
  - The braking table can stop a train on every track.
  - Account 1 has no token but `ADMIN_TOKEN`.
  - An account's role, and a track's ends and line speed, never change.
- **Checked on every call:** that the table has that stop, that a plan has no two signs for one drop,
  and that the row which a decision is about has the id that was asked for.
- **Only tested:** what the queries return, the JSON of the replies, when a night ends, the other checks
  on input (such as the years of a given time), tokens, the list of accounts, what only an admin may do,
  and that old lists can be read.
  - A plain model (src/model.tests) follows two tracks through proposals, repeats, every decision, new
    tables, changes of `MORNING` and passing time. Their statuses, profiles, signs, flags, previews, lists,
    reasons and holds have to match it. So do hundreds of drawn days that are full of ties. What's unwarned
    has to be just what its crew could leave unserved, whenever it comes.
  - Every route is sent query names that it doesn't read, and every write such bodies. Each has to be
    refused, and leave the rows as they were.
  - The query for restrictions is tried on each order of a start, an end, an approval and a closing,
    a millisecond apart.
  - A simulated driver never breaks a limit, either with the signs that are needed, or with old ones
    and a caution for each that's unwarned.
  - There are also each role against every route, races, crashes and lost replies. test/largest.py
    fills a track through two real copies of the server, and checks that liftings which race each
    allow for those before them. It also makes the largest repeats. test/shifts.py plans a full day of
    shifts, and slow/heaped.py, which the gate doesn't run, plans the slowest one.

# Temporary Speeds Along the Line

Work on a railway imposes temporary speed limits, which overlap in distance and in time. This HTTP
service works out the speed that results on each meter of track, and where the warning signs have to
stand so that trains can brake in time. Engineers propose the restrictions, and a controller approves
them. Each night, a crew gets a list of the signs to install, change or remove.

Start with [the example](#from-a-proposal-to-tonights-list), or go to what you need:
[controllers](#what-a-controller-does), [crews](#what-a-crew-does), [routes](#routes),
[limits](#limits), [what is proved](#what-is-proved) and [what is only tested](#what-is-only-tested).
NOTES.md has the finer rules, and AGENTS.md has a map of the code.

## The words it uses
Distances are in meters, and speeds are in km/h. A place on a track is a meter *post*, and a train's
*direction* is `increasing` or `decreasing`, toward higher or lower posts.

- A **drop** is a post where the speed falls, for trains in one direction.
- A **warning** is a sign that stands at `at_m`, and tells trains to be down to `speed` by `drop_m`.
- A sign **serves** a needed warning if it's for the same drop, shows that speed or a lower one, and
  stands at least as far ahead.
- A warning is **unwarned** if no sign on the ground is sure to serve it. Drivers then have to be cautioned.
  The ground has the last morning's signs, but one that a crew may since have taken down isn't counted on.
- A **night** is named by the date on which it begins, and its work is due by its **morning**. Its signs
  protect its whole **day**, which runs from that morning until just before the next.
- A **hold** tells a crew to leave an old sign as it is until a given time.

## Run it
The service needs Postgres 14 or later, and creates its own tables in the database that you give it.
Several copies can share one database.

```sh
stet release
export ADMIN_TOKEN=$(openssl rand -hex 16)
DATABASE_URL=postgres://localhost/speeds out/main &
```

| Setting | Default | Meaning |
|-|-|-|
| `ADMIN_TOKEN` | | The first account's token, of 16 bytes or more |
| `DATABASE_URL` | | The database |
| `HOST`, `PORT` | `127.0.0.1`, `8080` | Where to listen |
| `HOSTS` | | The names that it's called by, if it's deployed |
| `MORNING`, `TIME_ZONE` | `06:00`, `UTC` | When each night ends, in a zone such as `Europe/London` |

## From a proposal to tonight's list
This example needs curl, jq, an empty database and the default settings. The comments show what comes
back. First the admin adds two accounts, and the controller sets the braking table and adds a track.

```sh
call() { curl -s "127.0.0.1:8080$3" -X "$2" -H "Authorization: Bearer $1" ${4:+--json} ${4:+"$4"}; }
account() {
  id=$(call $ADMIN_TOKEN POST /accounts "{\"name\": \"$1\", \"role\": \"$2\"}" | jq .id)
  call $ADMIN_TOKEN POST /accounts/$id/token | jq -r .token
}
cal=$(account Cal controller) eve=$(account Eve engineer)

call $cal PUT /braking-table '{"rows": [
  {"from_speed": 160, "to_speed": 60, "distance_m": 1700},
  {"from_speed": 160, "to_speed": 0, "distance_m": 2000}]}' | jq '.rows | length'
# 2
call $cal POST /tracks '{"name": "Main", "from_m": 0, "to_m": 20000, "line_speed": 160}' | jq -c .
# {"id":1,"name":"Main","from_m":0,"to_m":20000,"line_speed":160,"sign_spacing_m":200}
```

The engineer proposes a restriction, and the controller approves it. This one is in force at once and has
no sign yet, so the approval names its warning as unwarned.

```sh
call $eve POST /tracks/1/restrictions '{"direction": "increasing", "from_m": 5000, "to_m": 6000,
  "speed": 60, "starts_at": "2027-01-01T00:00:00Z", "job": "Renew cables"}' | jq -c '{id, status}'
# {"id":1,"status":"proposed"}
call $cal POST /restrictions/1/approve | jq -c '{status, unwarned}'
# {"status":"approved","unwarned":[{"direction":"increasing","at_m":3300,"drop_m":5000,"speed":60}]}
call $eve GET '/tracks/1/profile?direction=increasing' | jq -c '.stretches[]'
# {"from_m":0,"to_m":5000,"speed":160}
# {"from_m":5000,"to_m":6000,"speed":60}
# {"from_m":6000,"to_m":20000,"speed":160}
```

The controller issues tonight's list, which tells the crew to install that warning.

```sh
tonight=$(jq -rn 'now - 6 * 3600 | strftime("%Y-%m-%d")')
call $cal POST /tracks/1/nights/$tonight/issue | jq -c '{number}, .plan.changes, {holds: .plan.holds}'
# {"number":1}
# {"install":[{"direction":"increasing","at_m":3300,"drop_m":5000,"speed":60}],"change":[],"remove":[]}
# {"holds":[]}
```

## What a controller does
1. **Set the braking table, and then add the tracks.** It's for you to judge whether a distance is
   believable. A table that has 160 to 100 in 100 m is accepted, and signs are placed by it.
2. **Approve or reject each proposal,** and lift a restriction to end it early.
3. **Have drivers cautioned for whatever is `unwarned`.** The answers to approving and lifting name all
   that's unwarned on the track, but they look at one moment alone. An approval looks at when the
   restriction comes into force, and a lifting looks at now. A new table names nothing. A drop can still
   be unwarned later, so ask `GET /tracks/:id/signs?at=` about any other moment.
4. **Preview and issue each track's list every night.** Look at its `flags`, which name the signs that
   are `crowded`, `off_track` or `out_of_order`. Held signs aren't compared, so one can crowd a new sign
   with no flag.
5. **Issue the night again after a late approval, lifting or table.**
6. **If a shift overruns, repeat its restriction, and issue the night again before the old hold ends.**
   After that the sign may be down, and a new hold doesn't put it back.

Your copies of an approved restriction are approved at once, and each has `unwarned` as its approval
would. An engineer's copies are always proposals, so their overrun isn't in force until you approve it.

## What a crew does
1. **Read all of the night's lists.** `GET /tracks/:id/lists?night=` gives their numbers, newest first,
   and `GET /tracks/:id/lists/:number` gives each one.
2. **Make the `changes` of them all by the morning.** A later list only has what's left to do.
3. **Don't remove or change a sign in `holds` before its `until`.** Go by the newest list's holds, which
   cover the earlier lists' signs too. Work that has no hold may be done at any hour.
4. **Do all of the lists' work on a drop at once,** when its last hold has ended.
   - If one list removes a sign and a later one installs that same sign, leave it standing. The same goes
     for a sign that's changed and then changed back.
   - If the later list installs another sign for that drop, treat the two as one change, and leave the old
     sign until the new one is up.
   - If a hold lasts until the morning, put the new sign up beforehand, and take the old one down afterward.

A list from an older build, which didn't renew holds, only has its own. If that's a night's newest, keep to
the holds of all of the night's lists, or have a controller issue it again.

## Routes
Each route takes a bearer token. The roles are `admin`, `controller`, `engineer` and `crew`, and all of
them may read everything but the accounts. A list of items comes in pages, by `limit` and `after`.

| Route | Who | What it does |
|-|-|-|
| `POST /accounts` | admin | Adds `{name, role}` |
| `GET /accounts` | admin | Lists each `{id, name, role}`, by id |
| `POST /accounts/:id/token` | admin | Gives a new token, and ends the last one. For account 1, change `ADMIN_TOKEN` instead |
| `PUT /braking-table` | controller | Replaces `{rows: [{from_speed, to_speed, distance_m}]}` |
| `GET /braking-table` | | Gives the table |
| `POST /tracks` | controller | Adds `{name, from_m, to_m, line_speed, sign_spacing_m?}` |
| `GET /tracks`, `GET /tracks/:id` | | Gives the tracks, or one |
| `POST /tracks/:id/restrictions` | engineer | Proposes `{direction, from_m, to_m, speed, starts_at, ends_at?, job}` |
| `GET /tracks/:id/restrictions?status=&direction=`, `GET /restrictions/:id` | | Gives a track's restrictions, or one |
| `POST /restrictions/:id/approve`, `/reject`, `/lift` | controller | Decides on a restriction |
| `POST /restrictions/:id/withdraw` | its engineer | Takes back a proposal |
| `POST /restrictions/:id/repeat` | its engineer, or a controller | Copies a proposed or approved restriction, even one that's over, for each of `{shifts: [{starts_at, ends_at?}]}`, and gives those `{restrictions}` |
| `GET /tracks/:id/profile?direction=&at=` | | Gives the speeds at a moment, which is now by default |
| `GET /tracks/:id/signs?at=` | | Gives the warnings that a moment needs, their flags, and those that are `unwarned` |
| `GET /tracks/:id/nights/:date` | | Previews the list for tonight or a later night |
| `POST /tracks/:id/nights/:date/issue` | controller | Issues tonight's list, and keeps it |
| `GET /tracks/:id/lists?night=`, `GET /tracks/:id/lists/:number` | | Gives the lists that were issued, or one |
| `GET /healthz` | no token | Says that the server is up, even if its database isn't |

A write that's sent again within a day with the same `Idempotency-Key` header is only done once, apart
from making a token. If its reply was over 1 MiB, as a very long list's or a repeat's can be, sending it
again gets 409 `already_done`, so read back what it made.

Input that a route doesn't read gets 400, and changes nothing. That's a query name, which the answer's
`field` gives, or a field of a write's body. A write that reads no body takes none or `{}`. A bad token or
the wrong role is refused first, and `/healthz` takes anything.

### What a night's plan has
A preview and a list each have a `plan`, with its `morning` and these fields:
- `changes` has the signs to `install`, `change` and `remove`.
- `signs` has those that then stand. Each shows the lowest speed that its drop needs that day, from the
  farthest post.
- `flags` names those of them that are `crowded`, `off_track` or `out_of_order`.
- `reasons` has a `{sign, restrictions}` for each sign. Those are the restrictions that make its drop, each
  as `{id, job, speed, from, until}`, with the times that it's in force that day.
- `holds` has a `{sign, until}` for each old sign whose drop needs a warning, in the day before the
  morning, that the new signs don't serve. A sign whose replacement is at least as slow and as far out has
  none. If the old sign is too close or too fast for such a warning, `caution_from` is the first moment
  when that's so. No sign comes twice, but two for one drop that differ in speed or post each have a hold.
- `starting_that_day` and `ending_that_day` have the ids of the approved restrictions that start or end in
  the day. A start at a morning is in the day that it opens, and an end is in the day that it closes.

A list that was issued before there were `reasons`, `holds`, `caution_from` or `out_of_order` doesn't
have them.

## Limits
| What | Limit |
|-|-|
| The name of an account or a track | 1 to 100 characters |
| A job | 1 to 500 characters |
| A post | 0 to 20,000,000 m |
| A speed | 1 to 600 km/h, or 0 for a table's `to_speed` |
| A braking distance, or a track's spacing | 1 to 50,000 m |
| A given time | The years 0001 to 9999 in UTC |
| The braking table | 1,000 rows |
| A repeat | 1 to 31 shifts |
| A track's restrictions that are proposed or approved, and not yet over | 2,000 |
| Working out a plan | 30 s and 256 MiB, past which the request fails |

Decisions on one track take turns, since each reads the whole track. When it's full, each takes a few
hundredths of a second. A repeat with 31 approved copies takes about 0.3 s, and starts again if a decision
gets in first. Every `unwarned` also reads the lists that its moment's night already has. On a full track,
each of those adds about 5 ms, or 10 ms to the largest repeat.

A plan works out the warnings afresh each time that a restriction starts or ends, in its own day and the
one before. These times are for a day with 2,000 restrictions that all start and end at different times,
and a table of 1,000 rows:

| The restrictions are | A preview or a list takes |
|-|-|
| Spread along the track | 0.2 to 0.8 s |
| On top of each other | 0.2 to 2 s |
| End to end, and all within one braking distance, which is the slowest that we know of | 2 to 5 s |

A full track stays well within 30 s, even if both days are like the last row. But an extreme track can
still go wrong in three ways:
- **A plan can run out of memory.** Restrictions that have ended or been lifted don't count toward the
  2,000, yet those of the day before still add to the work. Memory ran out when 1,025 shifts covered and
  uncovered 970 drops on each of the two days. The night's earlier lists add work too: after 120 that each
  moved 1,900 signs, a list took 0.6 s longer.
- **Decisions can keep a list from being issued.** Issuing starts again if a decision gets in first, even
  one on another track, so it takes a few times as long while those keep coming. If the plan takes over
  2 s, it may fail unless they pause.
- **A plan can make other requests fail.** Those on the same core wait for it, and after 3 s one that's
  partway through a transaction may fail.

## What is proved
A proof can't see what a SQL statement does. So these hold of each successful answer, for whatever track,
restrictions, table and lists the route loaded. `stet prove --list-claims` gives them in full.

- **Speeds.** A profile gives each meter the lowest of the line speed and the restrictions in force there.
- **Warnings.** At any moment, each drop has exactly one warning, and there are no others. It stands at the
  shortest distance in the table that's enough to brake from the highest limit on the way to the drop.
- **Flags.** Exactly those of an answer's signs that are crowded, off the track or out of order are flagged.
- **Plans.** A plan's signs serve every warning of its day, and none is slower or farther out than some
  moment needs. Its reasons, holds, starts and ends are as described above.
- **Lists.** A list's changes lead from the last list's signs to exactly its own, with no needless item and
  at most one for each drop. The list that's given is the one that's saved, and its morning is still to come.
- **Holds.** A crew that keeps to the newest list's holds, and does each drop's work at once, never leaves
  a warning unserved that was served before, and never takes away the only sign of a drop that needs one.
- **What's unwarned.** A warning is named exactly when the last morning's signs don't serve it, or a crew
  could have followed a list and left it unserved since. A morning that's still to come and has no list is
  taken to have every sign that its day needs.
- **Decisions.** Each saves just the restriction that it was asked about. A lifting ends that one at once,
  changes no earlier moment, and leaves every other restriction as it was.
- **Proposals and repeats.** A proposal has to lie on its track and be below the line speed. A copy is
  worked out with its shift's times and the original's other terms, and as approved only if a controller
  repeats an approved original.
- **Roles.** Only a caller who signed in as a controller passes the check for a controller, and likewise
  for an engineer. An engineer can only repeat their own restrictions.

## What is checked as it runs
Whenever it uses them, the service checks that the table has a stop from line speed, that a plan has no
two signs for one drop, and that the row which a decision is about has the id that was asked for. The
database checks these at each commit, whoever writes:
- A restriction's terms and decisions are never rewritten, and it's never deleted.
- A track's lists are numbered in turn, each is in a controller's name, and its changes lead from the signs
  of the one before to its own. None is ever changed or deleted.
- The braking table can stop a train on every track.
- Account 1 has no token but `ADMIN_TOKEN`.
- An account's role, and a track's ends and line speed, never change.

It doesn't check the rest of a plan, and a last list that the service can't read stops that track's lists.
If it's the signs, changes or holds that can't be read, an answer whose `unwarned` goes by that list can
fail too. Changes that can't be read in any of a night's lists stop that night's later ones.

## What is only tested
- A valid request succeeds, the right rows are loaded, and what's stored is what was worked out. That
  includes saving a row by its id, finding whether a morning has a list, and leaving proposals and
  canceled restrictions out of a day's starts and ends.
- Mornings fall at the right times, a list is for the very next one, and the ground goes by the latest.
- An approval counts from when it's made, and an engineer withdraws only their own proposal.
- A repeat copies the restriction that was asked for, and leaves it as it was. Its copies are stored and
  returned in order, all or none, and count toward the track's 2,000.
- A plan's signs, its holds and each reason's restrictions are in order, and no hold comes twice.
- A token finds its own account and role, and only an admin manages accounts.
- Other bad input is refused, replies have the right JSON, and old lists can be read.

`stet test --scripts` runs the tests. They compare the service with a plain model through weeks of drawn
steps, and have a simulated driver go by the signs without breaking a limit. They also try each role and
unread input on every route, along with races, crashes and lost replies. The scripts in test/ use full
tracks on two real copies of the server, and need Python and psql. slow/heaped.py plans the slowest day, and
is run by hand.

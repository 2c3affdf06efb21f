# Reviews

## 2027-01-07, at 41c3012
Unless a case says otherwise, mornings are at 06:00 UTC, it starts on the 7th, and restrictions are
approved and for the increasing direction. The track runs from 0 to 20000 at 160. The table has 160 to
60 in 1700 m, 160 to 20 in 1800, 160 to 0 in 2000, and 60 to 20 in 500.

### Bugs, worst first
**1. Approvals on one track can stop another track's list from being issued.**
- Input: two copies of the built server on a new database, with the table `table(83)` from
  test/largest.py. Track A runs from 0 to 20,000,000 at 600. It has 500 on 0–200000 from tonight's
  morning, with no end. For each n from 0 to 1998, it also has 20 on the five meters from 100000 + 10n,
  from 40000 − n seconds after that morning until 40001 + n. Track B has 40 proposals. Approve one of
  B's every 2 s through one copy, and issue A's list through the other. Nothing else touches A.
- Right answer: 201, as it gives in 5.4 s when B is quiet. README.md says that a full track stays well
  within 30 s, and that issuing starts again for "a decision on its track".
- What it did: 503 `it can't be done now` after 33 s, and after 35 s on a second try, and issued no
  list. All of B's approvals succeeded. Lighter tracks got their lists, but took up to four or five times
  as long: 6.3 s against 1.6 s with n up to 1299. So I only saw the refusal on a full, heaped track.

**2. A start or an end exactly at the morning is in no night's `starting_that_day` or `ending_that_day`.**
- Input: X is 60 on 5000–6000, from 06:00 until 14:00 on the 8th. Y is 60 on 9000–9500, from 22:00 on
  the 8th until 06:00 on the 9th. Issue the night of the 7th, and preview those of the 8th and the 9th.
- Right answer: the night of the 7th has X and Y starting, and some night has Y ending. README.md says
  that these are "the restrictions that start or end in the day", and that a day runs "from its morning
  until just before the next".
- What it did: the night of the 7th has only Y starting and only X ending, and the later two have
  neither. X's reason in that same plan does start at 06:00. The signs are right.
- A test in src/nights.tests expects this, and the ticket that brought whole days kept both fields "as
  before". So it may be README.md that's wrong.

### For the owner to decide
I saw each of these. They follow the rules in NOTES.md, but could hurt someone.

1. **A sign that a crew may already have removed still counts as standing.** 60 on 5000–6000 runs from
   08:00 until 16:00 on the 8th, and is signed. At 17:00, that night's list removes 60 at 3300, with a hold
   until 16:00, so a crew may do it at once. At 23:00 a controller repeats it for 00:00 until 05:00. The
   copy's `unwarned` is empty, and so is that of the signs for 01:00. A second list holds the sign until
   05:00, but installs nothing. If the crew came at 20:00, trains have no sign and no caution. Should a
   sign stop counting once a list has allowed its removal?
2. **An overrun can lose its only sign, though the night is issued again.** 60 on 3000–7000 and 20 on
   5000–5500 both run from 22:00 on the 8th until 05:00, so the 20's sign is at 4500. After the list that
   removes both, a controller repeats the 20 alone, for 04:55 until 05:45, and issues again. From 05:00
   the 20 needs a warning at 3200, so two gaps meet:
   - The second list still only holds the sign at 4500 until 05:00, since it's too close to serve after
     that. Should a sign be held if it's too close or too fast, but is all that its drop has?
   - The copy's `unwarned` is empty, since it only looks at 04:55. Only the signs route names the
     warning, when it's asked about a later moment such as 05:10. A plain approval has the same gap.
     Should these answers cover the whole shift, as far as lists have been issued?
3. **A new sign can crowd a held one with no flag.** 60 on 5000–6000 runs from 22:00 on the 8th until
   05:00, and 60 on 5050–6000 from 08:00 until 12:00 on the 9th. The plan for the night of the 8th holds the
   sign at 3300 until 05:00, and installs one at 3350 at any hour. They may stand 50 m apart all night, and
   `crowded` is empty.
4. **An engineer's copies of an approved restriction are proposals,** though the ticket gives a copy the
   original's status. That's the open question in NOTES.md. An engineer who repeats for an overrun gets
   201, and nothing is in force until a controller approves it.

### Also tried, with nothing wrong
I read all of the service's code, and ran two copies of the built server on one database. The first two
questions above ran on the simulated clock.
- Repeating with no token, a wrong one, each role and another engineer.
- Empty, oversized and misspelled bodies, odd text, microseconds, a leap second, the years 0001 and 9999,
  odd ids and paging. Mornings that the clocks skip or repeat, in London and Nuuk.
- One `Idempotency-Key` sent eight times at once, and again by another caller and with another body.
- 80 repeats of 31 racing for a track's places, which left 1,985. A repeat racing a list 150 times, where
  the sign was always either listed or named as unwarned.
- Killing the server among 40 repeats, and sending them all again. Each was made whole, and once.
- Full tracks: 31 approved copies with the longest job text took 0.4 s, and a day on which 1,024 shifts
  cover and uncover 970 drops took 0.2 s.

### What's called proved
README.md said more of repeats than the claims do. In a scratch copy I had a repeat load the wrong
original, and store each copy at 1 km/h with no end, and all 115 claims were still proved. It also said
that the proof of holds "covers a shift that was extended", which the first two questions limit.

## 2027-01-07, a second review, at 45ecddc
The code is as it was for the review above, and I didn't try its cases again. The usual track and table
are the same too. Everything here ran on the built server, with the real clock.

### Bugs, worst first
**1. After `MORNING` is made later, a drop with no sign can be left out of `unwarned`.**
- Input, all at 21:31 on the 7th:
  1. With `MORNING=21:01`, issue the night of the 7th for the bare track.
  2. Restart with `MORNING=22:01`, so that tonight is the night of the 6th again.
  3. Approve 60 on 5000–6000, from 02:01 until 04:01 on the 9th. Its `unwarned` rightly has 60 at 3300,
     and so do the signs for 02:01 on the 9th.
  4. Issue the night of the 6th. That list has no signs either.
  5. Ask for the signs for 02:01 on the 9th again, and approve 60 on 9000–9500 for the same hours.
- Right answer: 60 at 3300 is still unwarned, and the approval names 60 at 7300 too. NOTES.md only lets
  a morning go by its preview if "the track has no list for it yet". This one has list 1, which counts
  "even if it was issued under" another `MORNING`, and neither list has a sign.
- What it did: both answers in step 5 had an empty `unwarned`, while `lists?night=2027-01-07` still
  showed that night as issued. It's rare, since step 4 has to fall between the old morning and the new.

**2. Two days of many shifts over many drops run out of memory, so the night's list can't be issued.**
- Input: a track from 0 to 2,000,000 at 160. For each n from 0 to 969, it has 20 on the 100 meters from
  10000 + 2000n, from now with no end. A controller repeats a brief 60 on the whole track for 1,025 shifts
  today, with gaps between them. Mine lasted 5 ms each, to save waiting. Once they're over, the
  controller repeats it for 1,025 more in tonight's day, of 30 s in each minute. The track then has
  1,995 open restrictions. Preview tonight, and issue it.
- Right answer: 200 and 201. The track is within its limits, and README.md gives time as the only limit
  on a plan, even if both of its days are full.
- What it did: the preview got 507 and issuing got 500, each in under half a second, with `this needs
  more than a request's memory limit of 268435456 bytes`. Three more tries after a restart got 500, and
  no list was issued. Previews with only one such day worked. Few real tracks would come near this.

### For the owner to decide
I saw each of these. They break no rule in README.md or NOTES.md, but could hurt someone.

1. **A lifting that's sent with a later time takes effect now.** `POST /restrictions/:id/lift` with
   `?at=2027-02-01T00:00:00Z`, or with that `at` in a body, got 200 and ended the restriction at once.
   Likewise, approving a 60 with the body `{"speed": 20}` approved the 60, and `signs?time=…` and
   `signs?at=` both answered for now. Should a route refuse input that it doesn't read?
2. **Canceling a coming restriction, or changing the table, can leave a drop unwarned and not say so.**
   60 on 3000–7000 and 20 on 5000–5500 both run from 08:00 until 16:00 on the 8th, and tonight's list has
   the 20's sign at 4500. Lifting the 60 on the 7th gives an empty `unwarned`, since it looks at now. But
   from 08:00, trains have 500 m to brake where they need 1800. And after a table that makes 160 to 60
   take 1750 m, a listed 60 at 3300 no longer serves, but the answer is just the table. Only the signs
   route names either. Should these answers say which tracks need their night issued again?
3. **A hold can leave a crew no time for its change.** The same 60 and 20 run from 22:00 on the 8th until
   06:00, and 100 on 5000–6000 starts then, with 160 to 100 in 1000 m. That night's plan changes 20 at
   4500 to 100 at 4000, which is due by 06:00, and holds the old sign until 06:00. README.md has a crew do
   a drop's work at once, when its hold has ended, so the new sign is late though it counts as standing.
   Should a crew put the new sign up first?
4. **Any account's previews can hold up approvals on other tracks.** On track A of the first review's
   bug 1, a preview took 8 to 10 s here, where README.md gives 2 to 5 s for its slowest. A crew's token kept
   eight going for 25 s, on one copy with four cores. Of 100 approvals on another track, 9 got 503, the
   slowest after 30 s, and 4 of the 15 previews got 504. One preview at a time did no harm. Should plans
   be limited to a few at once?
5. **A dropped digit in the table's gentlest row is accepted.** With 160 to 100 in 100 m for 1000, the
   table got 200, and the list put that warning 100 m from its drop with no flag. Should a distance that
   no train could meet be refused?

### Also tried, with nothing wrong
- Cutting the server's database connections again and again, during 200 rounds of proposing, approving
  and issuing, with retries under the same keys. Each was done once, and each list read back as given.
- Through two copies at once: 201 tracks' lists, 2,000 approvals across them, 200 tables, each of 200
  track names twice, and 32 new tokens for one account, of which one then worked.
- Upgrading from the build at 335d35d with both running, a dump and a restore, and a new `ADMIN_TOKEN`.
- Issuing without a pause as a real morning passed, a repeat whose body took 4.5 s to arrive, and a
  repeat after 45 lists of 1,800 signs, which took 0.4 s.
- Zones from 12 hours behind UTC to 14 ahead, Lord Howe's half-hour change, the first and last years in
  each, and bad settings. Odd dates in paths and filters, and odd job text in a stored list.
- Truncating tables and breaking the braking table by plain SQL, and README.md's "Try it" as written.

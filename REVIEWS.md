# Reviews

## 2027-01-07, at 41c3012
Unless a case says otherwise, mornings are at 06:00 UTC, it starts on the 7th, and restrictions are
approved and for the increasing direction. The track runs from 0 to 20000 at 160. The table has 160 to
60 in 1700 m, 160 to 20 in 1800, 160 to 0 in 2000, and 60 to 20 in 500.

### Bugs, worst first
**1. Approvals on one track can stop another track's list from being issued.**
- Input: two copies of the built server on a new database, with the table `table(83)` from
  test/largest.py. Track A runs from 0 to 20,000,000 at 600. It has 500 on 0–200000 from tonight's
  morning, with no end. For each n from 0 to 1998, it also has 20 on the five meters from 100000 + 10n,
  from 40000 − n seconds after that morning until 40001 + n. Track B has 40 proposals. Approve one of
  B's every 2 s through one copy, and issue A's list through the other. Nothing else touches A.
- Right answer: 201, as it gives in 5.4 s when B is quiet. README.md says that a full track stays well
  within 30 s, and that issuing starts again for "a decision on its track".
- What it did: 503 `it can't be done now` after 33 s, and after 35 s on a second try, and issued no
  list. All of B's approvals succeeded. Lighter tracks got their lists, but took up to four or five times
  as long: 6.3 s against 1.6 s with n up to 1299. So I only saw the refusal on a full, heaped track.

**2. A start or an end exactly at the morning is in no night's `starting_that_day` or `ending_that_day`.**
- Input: X is 60 on 5000–6000, from 06:00 until 14:00 on the 8th. Y is 60 on 9000–9500, from 22:00 on
  the 8th until 06:00 on the 9th. Issue the night of the 7th, and preview those of the 8th and the 9th.
- Right answer: the night of the 7th has X and Y starting, and some night has Y ending. README.md says
  that these are "the restrictions that start or end in the day", and that a day runs "from its morning
  until just before the next".
- What it did: the night of the 7th has only Y starting and only X ending, and the later two have
  neither. X's reason in that same plan does start at 06:00. The signs are right.
- A test in src/nights.tests expects this, and the ticket that brought whole days kept both fields "as
  before". So it may be README.md that's wrong.

### For the owner to decide
I saw each of these. They follow the rules in NOTES.md, but could hurt someone.

1. **A sign that a crew may already have removed still counts as standing.** 60 on 5000–6000 runs from
   08:00 until 16:00 on the 8th, and is signed. At 17:00, that night's list removes 60 at 3300, with a hold
   until 16:00, so a crew may do it at once. At 23:00 a controller repeats it for 00:00 until 05:00. The
   copy's `unwarned` is empty, and so is that of the signs for 01:00. A second list holds the sign until
   05:00, but installs nothing. If the crew came at 20:00, trains have no sign and no caution. Should a
   sign stop counting once a list has allowed its removal?
2. **An overrun can lose its only sign, though the night is issued again.** 60 on 3000–7000 and 20 on
   5000–5500 both run from 22:00 on the 8th until 05:00, so the 20's sign is at 4500. After the list that
   removes both, a controller repeats the 20 alone, for 04:55 until 05:45, and issues again. From 05:00
   the 20 needs a warning at 3200, so two gaps meet:
   - The second list still only holds the sign at 4500 until 05:00, since it's too close to serve after
     that. Should a sign be held if it's too close or too fast, but is all that its drop has?
   - The copy's `unwarned` is empty, since it only looks at 04:55. Only the signs route names the
     warning, when it's asked about a later moment such as 05:10. A plain approval has the same gap.
     Should these answers cover the whole shift, as far as lists have been issued?
3. **A new sign can crowd a held one with no flag.** 60 on 5000–6000 runs from 22:00 on the 8th until
   05:00, and 60 on 5050–6000 from 08:00 until 12:00 on the 9th. The plan for the night of the 8th holds the
   sign at 3300 until 05:00, and installs one at 3350 at any hour. They may stand 50 m apart all night, and
   `crowded` is empty.
4. **An engineer's copies of an approved restriction are proposals,** though the ticket gives a copy the
   original's status. That's the open question in NOTES.md. An engineer who repeats for an overrun gets
   201, and nothing is in force until a controller approves it.

### Also tried, with nothing wrong
I read all of the service's code, and ran two copies of the built server on one database. The first two
questions above ran on the simulated clock.
- Repeating with no token, a wrong one, each role and another engineer.
- Empty, oversized and misspelled bodies, odd text, microseconds, a leap second, the years 0001 and 9999,
  odd ids and paging. Mornings that the clocks skip or repeat, in London and Nuuk.
- One `Idempotency-Key` sent eight times at once, and again by another caller and with another body.
- 80 repeats of 31 racing for a track's places, which left 1,985. A repeat racing a list 150 times, where
  the sign was always either listed or named as unwarned.
- Killing the server among 40 repeats, and sending them all again. Each was made whole, and once.
- Full tracks: 31 approved copies with the longest job text took 0.4 s, and a day on which 1,024 shifts
  cover and uncover 970 drops took 0.2 s.

### What's called proved
README.md said more of repeats than the claims do. In a scratch copy I had a repeat load the wrong
original, and store each copy at 1 km/h with no end, and all 115 claims were still proved. It also said
that the proof of holds "covers a shift that was extended", which the first two questions limit.

// The lists that have been issued. Every statement that reads them is here, and only `nights.issue`
// adds one.
import error
import json { AsText, Json }
import settings
import sql { Row }
import time { Date }
import server/db { Page, Tx }
import server/http { SignedIn }
import server/owned
import ./access
import ./calendar { Calendar }
import ./changes { Changes }
import ./freed { PendingList }
import ./plans { Plan }
import ./routes
import ./signs { Signs, Warning }
import ./tracks { Track }

pub fn add_routes(edit router: http.Router<Text>) {
  routes.query(edit router, "GET /tracks/:id/lists", list_issued)
  routes.query(edit router, "GET /tracks/:id/lists/:number", show_issued)
}

// A track's lists are numbered from 1, and each starts from the one before it.
pub data Issued is Json, Row {
  track_id: Int,
  number: Int,
  night: Date,
  issued_by: Int,
  issued_at: Moment,
  plan: AsText<Plan>,
}

data Heading is Json, Row { number: Int, night: Date, issued_by: Int, issued_at: Moment }
data Filter is http.Query { night: Date? = none }

fn list_issued(
  _: SignedIn<Text>,
  edit tx: Tx,
  id: Int,
  filter: Filter,
  paging: owned.Wanted<100>,
) -> Page<Heading> {
  track = tracks.find(edit tx, id)
  var rows: sql.Rows<Heading> = """
    select number, night, issued_by, issued_at from {access.lists()} where track_id = {track.id}
    """
  if filter.night is some(night) { rows = rows.where("night = {night}") }
  tx.page<Heading>(rows, "number desc", paging.page())
}

fn show_issued(_: SignedIn<Text>, edit tx: Tx, id: Int, number: Int) -> Issued {
  error.found(
    tx.one<Issued>("select * from {access.lists()} where track_id = {id} and number = {number}")
  )
}

// ## What a plan starts from

// A list's number, and the signs that it leaves.
pub data LastList { number: Int, signs: Signs }

// A track starts bare, as if it had a list 0 with no signs.
pub fn last_issued(edit tx: Tx, track: Track) -> LastList {
  claim if succeeds {
    any Tx.one<Issued> returned row {
      match row {
        some(list) => result.number == list.number and result.signs == list.plan.value.signs
        none => result.number == 0 and result.signs.is_empty()
      }
    }
  }

  last = tx.one<Issued>(
    "select * from {access.lists()} where track_id = {track.id} order by number desc limit 1"
  ) else return LastList { number: 0, signs: [] }
  LastList { number: last.number, signs: last.plan.value.signs }
}

// Returns the changes of the lists that the track already has for a night, oldest first.
pub fn work_issued(edit tx: Tx, track: Track, night: Date) -> List<Changes> {
  lists = tx.all<AsText<Changes>>("""
    select plan -> 'changes' from {access.lists()}
    where track_id = {track.id} and night = {night} order by number
    """)
  lists.map(list => list.value)
}

// ## What's on the ground

pub data Listed is Row { night: Date, signs: AsText<List<Warning>> }

// Returns what the track's last list for this night or an earlier one leaves standing. Days are
// compared by number, since the night may be in the year 0, which Postgres doesn't have.
pub fn last_list_by(edit tx: Tx, track: Track, night: Date) -> Listed? {
  tx.one<Listed>("""
    select night, plan -> 'signs' as signs from {access.lists()}
    where track_id = {track.id} and night - date '1970-01-01' <= {night.day_number()}
    order by number desc limit 1
    """)
}

// A night's list needn't be that last one, since a change of MORNING can bring an earlier night
// back.
pub fn has_list(edit tx: Tx, track: Track, night: Date) -> Bool {
  tx.one<Int>(
    "select number from {access.lists()} where track_id = {track.id} and night = {night} limit 1"
  ) is not none
}

// Returns the track's lists that are issued by the last of some moments and not yet due at the
// first, oldest first. They can be for several nights even at one moment, if MORNING has been made
// later.
pub fn pending(edit tx: Tx, track: Track, moments: [Moment]) -> List<PendingList> {
  (first, last) = (moments.min() else return [], moments.max() else never)
  (ended, _) = settings.Given<Calendar>.get().last_night(first) else return []

  // That night may be in the year 0, which Postgres can't be sent as a date.
  tx.all<PendingList>("""
    select night, issued_at, plan - array['reasons', 'flags'] as orders from {access.lists()}
    where track_id = {track.id} and issued_at <= {last}
      and night > date '1970-01-01' + {ended.day_number()}::int
    order by number
    """)
}

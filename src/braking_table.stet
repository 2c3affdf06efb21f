// The railway's one table of braking distances, which a controller supplies.
import error
import json { Json }
import sql { Row }
import server/db { Tx }
import server/http { SignedIn }
import ./access { Controller }
import ./units { Distance, Speed, top_speed }
import ./routes

pub fn add_routes(edit router: http.Router<Text>) {
  routes.query(edit router, "GET /braking-table", show_table)
  router.with(http.Options { max_body: 200_000 }, group => {
    routes.change(edit group, "PUT /braking-table", replace_table)
  })
}

type SpeedOrStop = Int where 0 <= it <= top_speed

// A train at `from_speed` or less can slow to `to_speed` or more within this distance.
pub data Braking is Json, Row { from_speed: Speed, to_speed: SpeedOrStop, distance_m: Distance }
  where to_speed < from_speed, "to_speed must be below from_speed"

pub fn load(edit tx: Tx) -> List<Braking> {
  tx.all<Braking>("select * from {access.braking()} order by from_speed, to_speed")
}

// Such a pair is nearly always a typing mistake, and the shorter distance would be the one used.
fn gives_more_braking_less_room(row: Braking, other: Braking) -> Bool {
  row.from_speed >= other.from_speed
    and row.to_speed <= other.to_speed
    and row.distance_m < other.distance_m
}

type Rows = List<Braking> where it.size <= 1000, "can have at most 1000 rows"
data Table is Json { rows: Rows }

fn show_table(_: SignedIn<Text>, edit tx: Tx) -> Table { Table { rows: load(edit tx) } }

// The database refuses a table that can't stop a train on some track.
fn replace_table(controller: Controller, edit tx: Tx, new: Table) -> Table {
  for at, row in new.rows {
    if new.rows[..at].any(
      other => other.from_speed == row.from_speed and other.to_speed == row.to_speed
    ) {
      fail error.bad_request("rows[{at}] repeats an earlier row's speeds", code: "repeated_row")
    }

    if new.rows.find_where(other => gives_more_braking_less_room(row, other)) is some(longer) {
      fail error.bad_request(
        "rows[{at}] brakes more than rows[{longer}] in less distance",
        code: "inconsistent_rows",
      )
    }
  }

  rows = access.braking_to_change(controller)
  tx.execute("delete from {rows}")
  _ = tx.insert_all(rows, new.rows)
  Table { rows: load(edit tx) }
}

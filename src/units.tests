import time
import server/scenarios
import ./scenes { Terms, new_track, put_table, send_proposal, with_railway }

with scenarios

type OffsetMinutes = Int where -1439 <= it <= 1439
type Nudge = Int where -2 <= it <= 2

// A time that's a few hours and milliseconds from the start of the year 1, or the end of 9999.
data NearEdge { is_late: Bool, hours: Nudge, ms: Nudge, offset: OffsetMinutes }

fn NearEdge.past_edge(self) -> Duration { 1h * @hours + 1ms * @ms }

fn NearEdge.moment(self) -> Moment {
  Moment.from_seconds(if @is_late { 253_402_300_800 } else { -62_135_596_800 }) + @past_edge()
}

// Returns the time as a clock at its offset shows it, with a + escaped if it's for a query.
fn NearEdge.written(self, plus: Str = "+") -> Text {
  local = "{@moment() + 1m * @offset}"
  (hours, minutes) = (@offset.abs() / 60, @offset.abs() % 60)
  sign = if @offset < 0 { "-" } else { plus }
  "{local.trim_suffix("Z").replace("+", plus)}{sign}{hours.zero_pad(2)}:{minutes.zero_pad(2)}"
}

test "a given time is taken exactly when it's in the years 0001 to 9999, and then reads back" (
  given: NearEdge,
) {
  set_time_limit(120s)
  with_railway((_, eve) => {
    is_in_range = given.is_late == (given.past_edge() < 0s)
    (sent, asked) = (given.written(), given.written(plus: "%2B"))
    for (reply, field, is_taken) in [
      (send_proposal(eve, Terms { starts_at: sent }), "starts_at", is_in_range),
      (send_proposal(eve, Terms { ends_at: sent }), "ends_at", is_in_range and given.is_late),
      (eve.get("/tracks/1/profile?direction=increasing&at={asked}"), "at", is_in_range),
      (eve.get("/tracks/1/signs?at={asked}"), "at", is_in_range),
    ] {
      if is_taken {
        expect time.parse(reply.text_at(field)) == given.moment()
      } else {
        expect reply.status() == 400
      }
    }
  })
}

test "a speed, a distance, a post and a job are each taken up to their limit, and no further" {
  with_railway((cal, eve) => {
    for row in [(601, 0, 50_000), (600, 0, 50_001)] { expect put_table(cal, [row]).status() == 400 }
    expect put_table(cal, [(600, 0, 50_000)]).status() == 200
    expect new_track(cal, "Long", to_m: 20_000_001, speed: 600).status() == 400
    expect new_track(cal, "Long", to_m: 20_000_000, speed: 600).status() == 201
    for (length, status) in [(0, 400), (501, 400), (500, 201)] {
      expect send_proposal(eve, Terms { job: "é".repeat(length) }).status() == status
    }
  })
}

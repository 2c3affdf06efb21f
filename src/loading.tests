import server/scenarios
import server/test_db
import ./scenes { execute, new_track, with_railway }

with scenarios

// Gives tracks 1 and 2 a restriction for each way that a start, an end, an approval and a closing
// can fall on three milliseconds, or not come at all. Its post's digits say which.
fn store_every_history() {
  execute("""
    insert into restriction
      (track_id, direction, from_m, to_m, speed, starts_at, ends_at, job, proposed_by)
    select track, 'increasing', starts * 1000 + ends * 100 + approval * 10 + closing, 9999, 40,
      'epoch'::timestamptz + starts * interval '1 ms',
      'epoch'::timestamptz + nullif(ends, 4) * interval '1 ms', 'Job', 3
    from generate_series(1, 2) track, generate_series(0, 3) starts, generate_series(1, 4) ends,
      generate_series(1, 4) approval, generate_series(1, 4) closing
    where starts < ends
    """)
  execute("""
    update restriction set status = 'approved', approved_by = 2,
      approved_at = 'epoch'::timestamptz + from_m / 10 % 10 * interval '1 ms'
    where from_m / 10 % 10 < 4
    """)
  execute("""
    update restriction set status = case status when 'approved' then 'lifted' else 'rejected' end,
      closed_by = 2, closed_at = 'epoch'::timestamptz + from_m % 10 * interval '1 ms'
    where from_m % 10 < 4
    """)
}

test "the rows that are loaded for a span are those that the proof supposes, to the millisecond" {
  with_railway((cal, _) => {
    _ = new_track(cal, "Loop")
    store_every_history()
    with db.Pool = db.new_pool(), db.Db = test_db.of_scene() {
      stored = db.all<Restriction>("select * from {access.restrictions()} order by id")
      expect stored.size == 320
      for id in [1, 2] {
        for from in 0..=4 {
          for to in from..=4 {
            (first, last) = (Moment.from_ms(from), Moment.from_ms(to))
            loaded =
              db.snapshot(tx => restrictions_during(edit tx, tracks.find(edit tx, id), first, last))
            expect loaded
              == stored.filter(one => one.track_id == id and one.is_loaded_for(first, last))
          }
        }
      }
    }
  })
}

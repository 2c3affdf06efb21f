fn calendar(zone_name: Str, morning: Str) -> Calendar {
  Calendar {
    zone: tzdata.load(zone_name) else panic("no such zone"),
    morning: TimeOfDay.parse(morning) else panic("not a time"),
  }
}

fn Calendar.end_of(self, night: Str) -> Text? {
  @morning_after(Date.parse(night) else panic("not a date"))
    .map(morning => "{time.Timestamp.of(morning)}")
}

fn Calendar.night_at(self, now: Str) -> Text {
  "{@tonight(time.parse(now) else panic("not a time"))}"
}

test "a night lasts until the next day's morning" {
  utc = calendar("UTC", "06:00")
  expect utc.end_of("2027-02-28") == "2027-03-01T06:00:00Z" and utc.end_of("9999-12-31") is none
  expect utc.night_at("2027-03-01T05:59:59.999Z") == "2027-02-28"
  expect utc.night_at("2027-03-01T06:00:00Z") == "2027-03-01"
}

test "the morning follows the local clocks" {
  expect calendar("Europe/London", "06:00").end_of("2027-03-26") == "2027-03-27T06:00:00Z"
  expect calendar("Europe/London", "06:00").end_of("2027-03-27") == "2027-03-28T05:00:00Z"
  expect calendar("Pacific/Auckland", "06:00").night_at("2027-03-01T17:00:00Z") == "2027-03-02"
}

test "a morning that the clocks skip or repeat still comes once" {
  london = calendar("Europe/London", "01:30")
  expect london.end_of("2027-03-27") == "2027-03-28T01:30:00Z"
  expect london.end_of("2027-10-30") == "2027-10-31T00:30:00Z"
  expect london.night_at("2027-10-31T01:15:00Z") == "2027-10-31"
}

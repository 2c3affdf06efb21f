fn calendar(zone_name: Str, morning: Str) -> Calendar {
  Calendar {
    zone: tzdata.load(zone_name) else panic("no such zone"),
    morning: TimeOfDay.parse(morning) else panic("not a time"),
  }
}

fn Calendar.end_of(self, night: Str) -> Text? {
  @morning_after(Date.parse(night) else panic("not a date"))
    .map(morning => "{time.Timestamp.of(morning)}")
}

fn Calendar.night_at(self, now: Str) -> Text {
  "{@tonight(time.parse(now) else panic("not a time"))}"
}

test "a night lasts until the next day's morning" {
  utc = calendar("UTC", "06:00")
  expect utc.end_of("2027-02-28") == "2027-03-01T06:00:00Z" and utc.end_of("9999-12-31") is none
  expect utc.night_at("2027-03-01T05:59:59.999Z") == "2027-02-28"
  expect utc.night_at("2027-03-01T06:00:00Z") == "2027-03-01"
}

test "a moment before the first morning has no last night, and one after the last has that" {
  utc = calendar("UTC", "06:00")
  expect utc.last_night(Moment.from_seconds(-100_000_000_000)) is none
  expect utc.last_night(Moment.from_seconds(300_000_000_000))?.0 == Date.of(9999, 12, 30)
}

test "the morning follows the local clocks" {
  expect calendar("Europe/London", "06:00").end_of("2027-03-26") == "2027-03-27T06:00:00Z"
  expect calendar("Europe/London", "06:00").end_of("2027-03-27") == "2027-03-28T05:00:00Z"
  expect calendar("Pacific/Auckland", "06:00").night_at("2027-03-01T17:00:00Z") == "2027-03-02"
}

test "a morning that the clocks skip or repeat still comes once" {
  london = calendar("Europe/London", "01:30")
  expect london.end_of("2027-03-27") == "2027-03-28T01:30:00Z"
  expect london.end_of("2027-10-30") == "2027-10-31T00:30:00Z"
  expect london.night_at("2027-10-31T01:15:00Z") == "2027-10-31"
}

test "clocks that jump over midnight can make tonight neither yesterday's night nor today's" {
  // It's 00:15 on the 28th there.
  expect calendar("America/Nuuk", "23:30").night_at("2027-03-28T01:15:00Z") == "2027-03-26"

  // It's 23:15 on the 6th there, for the second time.
  expect calendar("America/St_Johns", "00:00").night_at("2010-11-07T02:45:00Z") == "2010-11-07"
}

// Among these are a jump of half an hour, one at midnight, one back over midnight, and the day that
// Samoa left out.
test "at each hour around a change of the clocks, tonight is the first night that's still to end" {
  (zone_name, date) = each(
    ("Europe/London", "2027-03-28"),
    ("Europe/London", "2027-10-31"),
    ("Australia/Lord_Howe", "2027-10-03"),
    ("America/Santiago", "2027-04-04"),
    ("America/Nuuk", "2027-03-28"),
    ("America/St_Johns", "2010-11-07"),
    ("Pacific/Apia", "2011-12-30"),
  )

  local = calendar(zone_name, each("00:00", "01:30", "02:15", "06:00", "23:30"))
  for hours in -72..72 {
    now = time.parse("{date}T00:00:00Z").map(start => start + 1h * hours) else panic("not a date")
    night = local.tonight(now)
    expect local.morning_before(night) <= now
    expect local.morning_after(night) is some(morning) and now < morning
    expect local.last_night(now) is some((ended, at))
      and ended.plus_days(1) == night
      and local.morning_after(ended) == at
  }
}

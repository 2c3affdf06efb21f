// When each night's work has to be done. A night is named by the date on which it begins.
import settings
import time { Date, TimeOfDay }
import tzdata
import zone { LocalTime, Zone }

pub type Calendar { zone: Zone, morning: TimeOfDay }

pub fn from_settings() -> Calendar {
  Calendar {
    zone: settings.parsed("TIME_ZONE", tzdata.load, "a time zone such as Europe/London")
      else Zone.new_utc(),
    morning: settings.parsed(
      "MORNING",
      text => TimeOfDay.parse(text),
      "a time of day such as 06:00",
    ) else TimeOfDay { hour: 6, minute: 0, second: 0, ms: 0 },
  }
}

// Returns the morning of the date on which a night begins, which is when the night before it ends.
fn Calendar.morning_before(self, night: Date) -> Moment {
  match @zone.to_moment(LocalTime { date: night, time: @morning }) {
    :unique(moment) => moment
    :ambiguous(first, _) => first
    :skipped(_, after_jump) => after_jump
  }
}

// Returns when a night ends, or none past the year 9999.
fn Calendar.morning_after(self, night: Date) -> Moment? { @morning_before(try night.plus_days(1)) }

// A night's own morning, and those a day earlier and a day later.
pub data Mornings { previous: Moment, own: Moment, next: Moment }

// Returns none if any of them is past the year 9999.
pub fn Calendar.mornings_around(self, night: Date) -> Mornings? {
  claim if result is some(mornings) {
    mornings.previous == @morning_before(night)
      and @morning_after(night) == mornings.own
      and night.plus_days(1) is some(next_night)
      and @morning_after(next_night) == mornings.next
  }

  Mornings {
    previous: @morning_before(night),
    own: try @morning_after(night),
    next: try @morning_after(try night.plus_days(1)),
  }
}

// Returns the night that ends next, which in the small hours is the one that began yesterday.
pub fn Calendar.tonight(self, now: Moment) -> Date {
  // So no list is issued for a morning that has passed.
  claim @morning_after(result) is some(morning) and now < morning

  // That's nearly always yesterday's night or today's. But clocks that jump forward over midnight
  // can put yesterday's morning off until today, and ones that go back over it can show today again
  // after tomorrow's morning. So this tries one more night on each side.
  today = @zone.to_local(now).date
  [-2, -1, 0, 1]
      .filter_map(days => today.plus_days(days))
      .first_where(night => @morning_after(night) is some(morning) and now < morning)
    else panic("the clock is past the year 9999")
}

// Returns the last night to end at or before a moment, and its morning. The moment may be in any
// year, but only the years 0 to 9999 have mornings.
pub fn Calendar.last_night(self, at: Moment) -> (Date, Moment)? {
  // So no sign is counted on before its night's work is done.
  claim if result is some((night, morning)) { @morning_after(night) == morning and morning <= at }

  // It's the night before the one that ends next, so these are the days that `tonight` tries, less
  // one.
  today = @zone.to_local(at).date
  for days in [0, -1, -2, -3] {
    night = today.plus_days(days) else continue
    if @morning_after(night) is some(morning) and morning <= at { return (night, morning) }
  }

  none
}

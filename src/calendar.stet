// When each night's work has to be done. A night is named by the date on which it begins.
import settings
import time { Date, TimeOfDay }
import tzdata
import zone { LocalTime, Zone }

pub type Calendar { zone: Zone, morning: TimeOfDay }

pub fn from_settings() -> Calendar {
  Calendar {
    zone: settings.parsed("TIME_ZONE", tzdata.load, "a time zone such as Europe/London")
      else Zone.new_utc(),
    morning: settings.parsed(
      "MORNING",
      text => TimeOfDay.parse(text),
      "a time of day such as 06:00",
    ) else TimeOfDay { hour: 6, minute: 0, second: 0, ms: 0 },
  }
}

// Returns when the night ends that's `later` nights after this one, or none past the year 9999.
pub fn Calendar.morning_after(self, night: Date, later: Int = 0) -> Moment? {
  match @zone.to_moment(LocalTime { date: try night.plus_days(later + 1), time: @morning }) {
    :unique(moment) => moment
    :ambiguous(first, _) => first
    :skipped(_, after_jump) => after_jump
  }
}

// Returns the night that ends next, which in the small hours is the one that began yesterday.
pub fn Calendar.tonight(self, now: Moment) -> Date {
  // So no list is issued for a morning that has passed.
  claim @morning_after(result) is some(morning) and now < morning

  today = @zone.to_local(now).date
  [-2, -1, 0, 1]
      .filter_map(days => today.plus_days(days))
      .first_where(night => @morning_after(night) is some(morning) and now < morning)
    else panic("the clock is past the year 9999")
}

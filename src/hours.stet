// Converts between clock times and the whole hours that the quay is planned in.
import time
import ./stay { Hour }

// Singapore has no daylight saving, and its hours begin with UTC's.
const singapore_offset_minutes = 480

pub fn containing(moment: Moment) -> Hour {
  claim result * 3_600_000_000 <= moment.micros() < (result + 1) * 3_600_000_000

  moment.micros().floor_div(3_600_000_000)
}

// The first hour that hasn't begun before this moment.
pub fn next_from(moment: Moment) -> Hour {
  claim (result - 1) * 3_600_000_000 < moment.micros() <= result * 3_600_000_000

  moment.micros().ceil_div(3_600_000_000)
}

pub fn start(hour: Int) -> Moment { Moment.from_seconds(hour * 3_600) }

pub fn local_time(moment: Moment) -> Text {
  time.Timestamp.of(moment).format_with_offset(singapore_offset_minutes)
}

pub fn local_start(hour: Int) -> Text { local_time(start(hour)) }

expect next_from(start(5)) == 5 and next_from(start(5) + 1us) == 6
expect containing(start(5)) == 5 and containing(start(5) - 1us) == 4
expect local_start(17) == "1970-01-02T01:00:00+08:00"

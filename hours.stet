// When a plan may send, by the clock in any time zone.

import tzdata
import zone { Zone }

// One day's opening and closing, as the clock shows them: 08:30 is `8h + 30m`.
pub data Window { opens: Duration, closes: Duration }

// A day that has no window is closed.
pub data Hours {
  // The home time zone, such as America/New_York, for the subjects that have none of their own.
  zone: Text,
  monday: Window? = none,
  tuesday: Window? = none,
  wednesday: Window? = none,
  thursday: Window? = none,
  friday: Window? = none,
  saturday: Window? = none,
  sunday: Window? = none,
}

// Every zone is parsed as the package is built, so a subject only has to keep a name.
const zones: Map<Text, Zone> =
  Map.of(tzdata.names(), name => (name, tzdata.load(name) else panic("tzdata lists this zone")))

pub fn is_zone(name: Str) -> Bool { zones.has(name) }

// Arithmetic on Moments stops at these. The last counts as open, so there's always a next opening.
const start_of_time = Moment.epoch() - Duration.from_seconds(Int.max_value())
const end_of_time = Moment.epoch() + Duration.from_seconds(Int.max_value())

// The windows from Monday to Sunday.
internal fn Hours.week(self) -> [Window?; 7] {
  [@monday, @tuesday, @wednesday, @thursday, @friday, @saturday, @sunday]
}

// Whether the zone's clock shows a time from that day's opening up to, but not including, its
// closing.
internal fn Hours.is_open(self, zone: Str, time: Moment) -> Bool {
  require is_zone(zone)

  time == end_of_time or @read_clock(zones[zone], time).is_open()
}

// The first moment from `time` on at which it's open.
internal fn Hours.next_opening(self, zone: Str, time: Moment) -> Moment {
  require is_zone(zone)

  claim time <= result and @is_open(zone, result)
  claim every other: Moment {
    if time <= other < result { not @is_open(zone, other) }
  }

  rules = zones[zone]
  var next = time
  while next < end_of_time {
    invariant every other: Moment {
      if time <= other < next { not @is_open(zone, other) }
    }

    decreases end_of_time.micros() - next.micros()

    reading = @read_clock(rules, next)
    if reading.is_open() { break }

    // The clock has to be read again if it changes on the way.
    later = next + reading.closed_for()
    next = min(later, rules.next_change(next) else later)
  }

  next
}

// If it's closed at `time`, the moment since which it has been.
internal fn Hours.last_closing(self, zone: Str, time: Moment) -> Moment {
  require is_zone(zone)

  claim result <= time and (result == start_of_time or @is_open(zone, result - 1us))
  claim every other: Moment {
    if result <= other < time { not @is_open(zone, other) }
  }

  rules = zones[zone]
  var closing = time
  while closing > start_of_time {
    invariant every other: Moment {
      if closing <= other < time { not @is_open(zone, other) }
    }

    decreases closing.micros() - start_of_time.micros()

    before = closing - 1us
    reading = @read_clock(rules, before)
    if reading.is_open() { break }
    closing = steady_since(rules, before - reading.closed_since(), before)
  }

  closing
}

// The earliest moment from `start` on after which the clocks don't change, up to `end`.
fn steady_since(rules: Zone, start: Moment, end: Moment) -> Moment {
  require start <= end

  claim start <= result <= end
  claim every other: Moment {
    if result <= other <= end { rules.offset_at(other) == rules.offset_at(end) }
  }

  var since = start
  while rules.next_change(since) is some(change) and change <= end {
    decreases end.micros() - since.micros()

    since = change
  }

  since
}

// What a clock shows, with that day's window.
data Reading { time: Duration, window: Window? }

fn Hours.read_clock(self, rules: Zone, time: Moment) -> Reading {
  day = Duration.micros(24h)
  shown = time.micros() + 1_000_000 * rules.offset_at(time).seconds

  // 1970 began on a Thursday.
  weekday = (shown.floor_div(day) + 3).floor_mod(7)
  Reading { time: 1us * shown.floor_mod(day), window: @week()[weekday] }
}

fn Reading.is_open(self) -> Bool {
  @window is some(window) and window.opens <= @time < window.closes
}

// If it's closed, how long the clock has to run to the day's opening, or else to midnight.
fn Reading.closed_for(self) -> Duration {
  if @window is some(window) and @time < window.opens < 24h {
    window.opens - @time
  } else {
    24h - @time
  }
}

// If it's closed, how long the clock has run from the day's closing, or else from midnight.
fn Reading.closed_since(self) -> Duration {
  if @window is some(window) and 0s < window.closes <= @time {
    @time - window.closes
  } else {
    @time
  }
}

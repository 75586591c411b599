import ./helpers { march, weekdays }

const new_york: Str = "America/New_York"

expect "{march(1, 9h)}" == "2027-03-01T14:00:00.000Z"

expect is_zone(each(new_york, "Asia/Kolkata", "UTC"))
expect not is_zone(each("Mars/Olympus", "america/new_york", ""))

test "it's open from the opening up to, but not including, the closing" {
  office = weekdays(8h, 20h)
  expect office.is_open(new_york, march(each(1, 5), each(8h, 20h - 1us)))
  expect not office.is_open(new_york, march(each(1, 5), each(8h - 1us, 20h)))
  expect not office.is_open(new_york, march(each(6, 7), 12h))
}

test "the next opening is by the zone's own clock, even if that changes first" {
  office = weekdays(8h, 20h)
  expect office.next_opening(new_york, march(1, 9h)) == march(1, 9h)
  expect office.next_opening(new_york, march(1, 20h)) == march(2, 8h)
  expect office.next_opening(new_york, march(12, 20h)) == march(15, 12h, "UTC")
  expect office.next_opening("Asia/Kolkata", march(12, 20h)) == march(15, 2h + 30m, "UTC")
}

fn sundays(opens: Duration, closes: Duration) -> Hours {
  Hours { zone: new_york, sunday: Window { opens, closes } }
}

test "an opening that the clocks skip comes at the jump, or next week if its closing is skipped" {
  expect sundays(2h + 30m, 4h).next_opening(new_york, march(13, 0h)) == march(14, 3h)
  expect sundays(2h, 3h).next_opening(new_york, march(13, 0h)) == march(21, 2h)
}

test "a stretch that the clocks repeat is open both times" {
  // On 7 November, they go back from 02:00 to 01:00 at 06:00 UTC.
  midnight = march(7, 0h, "UTC") + 24h * 245
  brief = sundays(1h, 1h + 30m)
  expect brief.next_opening(new_york, midnight) == midnight + 5h
  expect brief.next_opening(new_york, midnight + 5h + 30m) == midnight + 6h
}

test "a closing that the clocks skip comes at the jump" {
  expect sundays(1h, 2h + 30m).last_closing(new_york, march(16, 0h)) == march(14, 3h)
}

test "there's an opening after any time, however far off" {
  office = weekdays(8h, 20h)
  time = each(start_of_time, end_of_time - 1us, end_of_time)
  expect time <= office.next_opening(new_york, time) <= time + 60h
}

// These change their clocks at midnight, by half an hour, or by a whole day (Apia, late in 2011).
const odd_zones: List<Text> = [
  new_york,
  "America/Havana",
  "America/Santiago",
  "Australia/Lord_Howe",
  "Pacific/Apia",
  "Africa/Cairo",
]

type Quarter = Int where 0 <= it <= 96

fn window_of(quarters: (Quarter, Quarter)?) -> Window? {
  (a, b) = try quarters
  if a == b { none } else { Window { opens: 15m * min(a, b), closes: 15m * max(a, b) } }
}

// Every quarter of an hour in the nine days on each side of a clock change, and whether lib/zone's
// own date and time are then within the hours.
fn calendar(hours: Hours, changes: Int) -> List<(Moment, Bool)> {
  rules = tzdata.load(hours.zone) else panic("no such zone")
  var change = Moment.epoch() + 24h * 365 * 41
  for _ in 0..=changes {
    change = rules.next_change(change) else panic("its clocks never change")
  }

  List.filled_by(18 * 96, quarter => {
    time = change.round_down(15m) - 24h * 9 + 15m * quarter
    wall = rules.to_local(time)
    shown = 1ms * wall.time.ms_since_midnight()
    window = hours.week()[wall.date.weekday() - 1]
    (time, window is some(open) and open.opens <= shown < open.closes)
  })
}

test "the hours agree with a calendar across a clock change" (
  days: [(Quarter, Quarter)?; 7],
  place: u8,
  changes: u8,
) {
  [monday, tuesday, wednesday, thursday, friday, saturday, sunday] =
    days.map(window_of) else panic("a week has seven days")
  zone = odd_zones[place % odd_zones.size]
  hours = Hours { zone, monday, tuesday, wednesday, thursday, friday, saturday, sunday }
  quarters = calendar(hours, changes % 20)
  var opening: Moment? = none, closing: Moment? = none
  for (time, is_open) in quarters {
    if closing is not none { expect hours.last_closing(zone, time) == closing }
    if is_open { closing = time + 15m }
  }

  for (time, is_open) in reverse quarters {
    expect hours.is_open(zone, time) == is_open
    if is_open { opening = time }
    if opening is not none { expect hours.next_opening(zone, time) == opening }
  }
}

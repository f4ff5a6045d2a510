// The usual way to learn a pace, from the days on which a member recited. The steps are those of
// README.md's "Going by days". Each `daily` has what was recited on each day, going back from one
// that has a recitation.
import ./fractions { Fractions, per_week }
import ./work { Work }

pub const days_remembered = 8 * 7

// Just enough for eight weekly recitations, and too few for a ninth however the weekday wanders.
const days_averaged = 7 * 7 + 1

// `latest` is the day of the latest work in the log.
pub fn pace(log: [Work], latest: Int) -> Int {
  var daily = List.filled(days_remembered, Fractions())
  for work in log {
    if latest - work.day < days_remembered { daily[latest - work.day].extend(work.in_all()) }
  }

  pace_of_days(daily)
}

pub fn pace_of_days(daily: [Fractions]) -> Int {
  days_running = daily.find_where(recited => recited.is_empty()) else daily.size
  if days_running >= 7 { return per_week(daily[..7], 7) }

  // Taking the best day of the run means that keeping it up never lowers the pace.
  averages = List.filled_by(
    days_running,
    ago => weekly_average(daily[ago..min(ago + days_averaged, daily.size)]),
  )

  averages.max() else panic("it starts at a recitation")
}

// Steps 2 to 4. Each day of reciting stands for one usual interval, so the time runs on for one
// interval past the latest.
fn weekly_average(daily: [Fractions]) -> Int {
  times = daily.count(recited => not recited.is_empty())
  if times == 1 { return per_week(daily, 7) }
  interval = span(daily) / (times - 1)
  weeks = nearest_week(interval)
  time = if weeks == 0 { span(daily) + interval } else { times * weeks * 7 }
  per_week(daily, time.clamp(7, days_remembered))
}

// The days from the first recitation to the last.
pub fn span(daily: [Fractions]) -> Int {
  daily.find_last_where(recited => not recited.is_empty()) else panic("it starts at a recitation")
}

// Someone who recites weekly is seldom on the same weekday, so six days are a week too.
fn nearest_week(days: Int) -> Int { (days + 3) / 7 }

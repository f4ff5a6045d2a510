// How the days up to a due day are counted, both in a share and in a pace.
import time { Date }

// The days that there are to recite in. Both today and `due` count, unless they're whole weeks
// apart, or else a weekly gathering's day would be counted in two weeks.
pub fn days_to_recite(today: Date, due: Date) -> Int {
  spec apart = time.days_between(today, due)
  claim result == apart + 1 - Int(apart >= 7 and apart / 7 * 7 == apart)

  away = time.days_between(today, due)
  if away > 0 and away % 7 == 0 { away } else { away + 1 }
}

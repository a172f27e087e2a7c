// The player's best times, which are kept in the browser.
import json { Json }

// Days are counted from 0, and one that hasn't been won has no entry.
pub data Records { best_seconds: Map<Int, Int> = Map() }
pub Records is Json

pub fn Records.add_win(edit self, day: Int, seconds: Int) {
  claim @best_seconds.get(day) is some(best) and best <= seconds

  // No record is ever lost or made worse.
  claim every won, was in old @best_seconds { @best_seconds.get(won) is some(best) and best <= was }

  // Nor is one made up.
  claim every won, best in @best_seconds {
    (won == day and best == seconds) or (old @best_seconds).get(won) == best
  }

  @best_seconds[day] = min(seconds, @best_seconds.get(day) else seconds)
}

// The first day that hasn't been won, or the last day if all have.
pub fn Records.next_day(self, days: Int) -> Int {
  claim if days > 0 { 0 <= result < days }

  for day in 0..days {
    if not @best_seconds.has(day) { return day }
  }

  days - 1
}

test "only a faster win replaces a record, and the next day is the first without one" {
  var records = Records {}
  for (day, seconds) in [(0, 50), (0, 40), (0, 45), (2, 70)] { records.add_win(day, seconds) }
  expect records.best_seconds.get(0) == 40 and records.best_seconds.get(2) == 70
  expect records.next_day(3) == 1
  records.add_win(1, 60)
  expect records.next_day(3) == 2
}

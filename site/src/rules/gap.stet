// How much each quarter is needed.
import time { Date }
import ./lodge { Lodge }
import ./readings { Readings }

// `first_open` is the first reading in which a quarter is neither recited nor pledged, and
// `uncovered` is how many readings an open goal still needs it for.
pub data Gap { first_open: Size, uncovered: Size = 0 }

// How long the quarter can wait, once it's been proposed `taken` times. The lowest is the most
// needed. It's below zero while it's uncovered, and the more so the earlier that reading is.
pub fn Gap.rank(self, taken: Int) -> Int {
  if taken < @uncovered { taken - @uncovered } else { taken + @first_open }
}

// The gap of each quarter, for a pledge that would be due on `due`. One that's due after the goal's
// day would cover nothing.
pub fn gaps_for(lodge: Lodge, readings: Readings, due: Date, today: Date) -> List<Gap> {
  claim result.size == readings.numbering.quarters()
  claim every quarter, gap in result {
    gap.first_open == readings.first_open()[quarter] and match lodge.open_goal(today) {
      some(goal) if due <= goal.day => gap.uncovered == goal.uncovered(lodge.record)[quarter]
      else => gap.uncovered == 0
    }
  }

  first_open = readings.first_open()
  var uncovered = List.filled(first_open.size, Size(0))
  if lodge.open_goal(today) is some(goal) and due <= goal.day {
    uncovered = goal.uncovered(lodge.record)
  }

  List.filled_by(first_open.size, it => Gap {
    first_open: first_open[it],
    uncovered: uncovered[it],
  })
}

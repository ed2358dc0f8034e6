// Words the replies that have several lines. The trainee counts bins and stops from 1.
import ./plan { Plan }
import ./refusal { Refusal }
import ./routes { Routes }
import ./sorter { Misplaced, Sorter, Tray }

pub fn assignments(routes: Routes, plan: Plan) -> Text {
  var reply = ""
  for stop in 0..plan.stops {
    bins = "first-bin {plan.bin(:first, stop) + 1} second-bin {plan.bin(:second, stop) + 1}"
    reply.add("{bins} {routes.describe(stop)}\n")
  }

  reply + "OK stops {plan.stops} of {plan.bins * plan.bins}\n"
}

pub fn tray_line(tray: Tray) -> Text {
  "tray {tray.number} bin {tray.bin + 1} letters {tray.letters.size}\n"
}

pub fn misplaced_line(misplaced: Misplaced) -> Text {
  "misplaced tray {misplaced.tray} ahead-of {misplaced.due}\n"
}

// The finished mail, in the order that it came out.
pub fn result(routes: Routes, sorter: Sorter) -> Text {
  if not sorter.is_finished() { fail Refusal.unfinished }

  var reply = ""
  letters = sorter.output()
  for letter in letters {
    reply.add("letter {letter.id} {routes.describe(letter.stop)}\n")
  }

  reply + "OK letters {letters.size}\n"
}

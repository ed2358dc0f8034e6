// Words the replies that have several lines. The trainee counts bins and stops from 1.
import ./batch
import ./mail { Letter }
import ./plan { Plan }
import ./routes { Routes }
import ./sorter { Misplaced, Tray }

pub fn assignments(routes: Routes, plan: Plan) -> Text {
  var reply = ""
  for stop in 0..plan.stops {
    bins = "first-bin {plan.bin(:first, stop) + 1} second-bin {plan.bin(:second, stop) + 1}"
    reply.add("{bins} {routes.describe(stop)}\n")
  }

  reply + "OK stops {plan.stops} of {plan.bins * plan.bins}\n"
}

pub fn tray_line(tray: Tray) -> Text {
  "tray {tray.number} bin {tray.bin + 1} letters {tray.letters.size}\n"
}

pub fn misplaced_line(misplaced: Misplaced) -> Text {
  "misplaced tray {misplaced.tray} ahead-of {misplaced.due}\n"
}

pub fn verdict(mail: [Letter]) -> Text { "letters {mail.size} batch {batch.pull(mail).batch.size}" }

// The finished mail, in the order that it came out.
pub fn result(routes: Routes, mail: [Letter]) -> Text {
  var reply = ""
  for place, letter in mail { reply.add(place_line(routes, place, letter)) }
  reply + "OK {verdict(mail)}\n"
}

// The lines of `result` for the letters that have to be run again.
pub fn batch_to_rerun(routes: Routes, mail: [Letter]) -> Text {
  var reply = ""
  for place, kept in batch.pull(mail).kept {
    if kept is none { reply.add(place_line(routes, place, mail[place])) }
  }

  reply + "OK {verdict(mail)}\n"
}

fn place_line(routes: Routes, place: Size, letter: Letter) -> Text {
  "place {place + 1} letter {letter.id} {routes.describe(letter.stop)}\n"
}

// Words the replies that have several lines. The trainee counts bins and stops from 1.
import ./account { Sighting }
import ./batch
import ./job { Job }
import ./mail { Letter }
import ./plan { Plan }
import ./routes { Routes }
import ./sorter { Misplaced, Reject, Tray }

pub fn assignments(routes: Routes, plan: Plan) -> Text {
  proved require plan.stops <= routes.stops.size

  var reply = ""
  for stop in 0..plan.stops {
    bins = "first-bin {plan.bin(:first, stop) + 1} second-bin {plan.bin(:second, stop) + 1}"
    reply.add("{bins} {routes.describe(stop)}\n")
  }

  reply + "OK stops {plan.stops} of {plan.bins * plan.bins}\n"
}

pub fn tray_line(tray: Tray) -> Text {
  "tray {tray.number} bin {tray.bin + 1} letters {tray.letters.size}\n"
}

pub spec fn misplaced_text(reports: [Misplaced]) -> [u8] {
  reports.flat_map(report => "misplaced tray {report.tray} ahead-of {report.due}\n".bytes)
}

pub fn misplaced_lines(reports: [Misplaced]) -> Text {
  claim result.bytes == misplaced_text(reports)

  var lines = ""
  for report in reports {
    lines.add("misplaced tray {report.tray} ahead-of {report.due}\n")
  }

  lines
}

// What's in the machine, and how many letters are in each kind of place.
pub fn status(job: Job) -> Text {
  sorter = job.sorter
  var reply = ""
  for bin, letters in sorter.bins {
    reply.add(
      "bin {bin + 1} letters {letters.size}{if sorter.is_full(bin) { " full" } else { "" }}\n"
    )
  }

  for tray in sorter.rack { reply.add(tray_line(tray)) }
  reply.add(misplaced_lines(sorter.misplaced))

  stage = if sorter.is_finished() { "finished" } else { "{sorter.pass.name}-pass" }
  reply + "OK {stage} reruns {job.reruns} {tally(account.find_letters(job))}\n"
}

fn tally(sightings: [Sighting]) -> Text {
  var feeder = 0, jam = 0, bins = 0, trays = 0, shelves = 0, rejects = 0
  for sighting in sightings {
    match sighting.location {
      :feeder => feeder += 1
      :jam => jam += 1
      :bin(_) => bins += 1
      :tray(_) => trays += 1
      :shelf | :shelf_by_hand => shelves += 1
      :reject(_) => rejects += 1
    }
  }

  "feeder {feeder} jam {jam} bins {bins} trays {trays} shelves {shelves} rejects {rejects}"
}

pub fn letters(routes: Routes, sightings: [Sighting]) -> Text {
  proved require every sighting in sightings { sighting.letter.stop < routes.stops.size }

  var reply = ""
  for Sighting { letter, location } in sightings {
    at: Text = match location {
      :feeder => "feeder"
      :jam => "jam"
      :bin(bin) => "bin-{bin + 1}"
      :tray(number) => "tray-{number}"
      :shelf => "shelf"
      :shelf_by_hand => "shelf-by-hand"
      :reject(mishap) => "reject-{mishap.name}"
    }

    reply.add("letter {letter.id} at {at} {routes.describe(letter.stop)}\n")
  }

  reply + "OK letters {sightings.size}\n"
}

pub fn rejects(routes: Routes, current: [Reject]) -> Text {
  proved require every reject in current { reject.letter.stop < routes.stops.size }

  var reply = ""
  for Reject { letter, mishap, .. } in current.sorted_by(reject => reject.letter.id) {
    reply.add("letter {letter.id} {mishap.name} {routes.describe(letter.stop)}\n")
  }

  reply + "OK rejects {current.size}\n"
}

// Where the filed letters stand now, but for this many that were filed earlier.
pub fn filed(job: Job, already_filed: Size) -> Text {
  proved require job.sorter.is_finished(), already_filed <= job.sorter.filed.size

  mail = job.finished_mail()
  var places = Map<Size, Size>()
  for place, letter in mail { places[letter.id] = place }

  var reply = ""
  for letter in job.sorter.filed[already_filed..] {
    reply.add("filed letter {letter.id} place {places[letter.id] + 1}\n")
  }

  reply + "OK letters {mail.size} rejects {job.sorter.rejects.size}\n"
}

pub fn verdict(mail: [Letter]) -> Text { "letters {mail.size} batch {batch.pull(mail).batch.size}" }

// The finished mail, in the order that it came out.
pub fn result(routes: Routes, mail: [Letter]) -> Text {
  proved require every letter in mail { letter.stop < routes.stops.size }

  var reply = ""
  for place, letter in mail { reply.add(place_line(routes, place, letter)) }
  reply + "OK {verdict(mail)}\n"
}

// The lines of `result` for the letters that have to be run again.
pub fn batch_to_rerun(routes: Routes, mail: [Letter]) -> Text {
  proved require every letter in mail { letter.stop < routes.stops.size }

  var reply = ""
  for place, kept in batch.pull(mail).kept {
    if kept is none { reply.add(place_line(routes, place, mail[place])) }
  }

  reply + "OK {verdict(mail)}\n"
}

fn place_line(routes: Routes, place: Size, letter: Letter) -> Text {
  proved require letter.stop < routes.stops.size

  "place {place + 1} letter {letter.id} {routes.describe(letter.stop)}\n"
}

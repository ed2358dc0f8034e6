// A console sends commands at random, and every reply has to be the one that model.tests gives.
import random { Rng }
import ./model { Command, Load, Model, Work }
import ./protocol { Line }
import ./session { Session }

fn spaced(numbers: [Int]) -> Text { numbers.map(number => "{number}").join(" ") }

fn line_for(command: Command) -> Text {
  match command {
    :load(:setup(bins, capacity)) => "SETUP {bins} {capacity}"
    :load(:route(name)) => "ROUTE {name}"
    :load(:stop(address)) => "STOP {address}"
    :load(:letter(address)) => "LETTER {address}"
    :load(:flaw(id, kind)) => "FLAW {id} {kind}"
    :work(:start) => "START"
    :work(:sweep(bin)) => "SWEEP {bin}"
    :work(:sweep_all) => "SWEEP"
    :work(:clear) => "CLEAR"
    :work(:feed(trays)) => "FEED {spaced(trays)}"
    :work(:unfeed(trays)) => "UNFEED {spaced(trays)}"
    :work(:rerun) => "RERUN"
    :refeed(ids) => "REFEED {spaced(ids)}"
    :key(id, address) => "KEY {id} {address}"
    :file(ids) => "FILE {spaced(ids)}"
    :plan => "PLAN"
    :status => "STATUS"
    :letters => "LETTERS"
    :rejects => "REJECTS"
    :result => "RESULT"
    :batch => "BATCH"
    :reset => "RESET"
  }
}

// The same line, with invisible characters anywhere in it, and with more spaces between its words.
fn pasted(edit rng: Rng, line: Str) -> Text {
  invisible = ['\u{ad}', '\u{200b}', '\u{200e}', '\u{200f}', '\u{2060}', '\u{feff}']
  var text = ""
  for c in " {line} ".chars {
    for _ in 0..if c == ' ' { 1 + rng.below(2) } else { 1 } {
      if rng.below(6) == 0 { text.push_char(invisible[rng.below(invisible.size)]) }
      text.push_char(c)
    }
  }

  text.trim()
}

type Comparison {
  paste_rng: Rng,
  session: Session = Session.new(),
  model: Model = Model.new(),
  transcript: Text = "",
}

// Of a refusal, only the code is compared. It has to leave the session as it was, except that a
// ROUTE while loading closes the open route, as one with no name does.
fn Comparison.compare(edit self, command: Command, line: Str) -> Text {
  var if_refused = copy @session
  if command is :load(:route(_)) and @model.pass == 0 {
    expect if_refused.respond(Line("ROUTE")) fails :usage(_)
  }

  reply = @session.respond(Line(line)) catch refusal {
    expect @session == if_refused
    refusal.reply().words().list()[..2].join(" ") + "\n"
  }

  wanted = (@model.respond(command).join("\n") + "\n") catch refused { "ERR {refused.code}\n" }
  expect (line, reply) == (line, wanted)
  reply
}

// After each command, every letter and every total has to be where the model has it.
fn Comparison.send(edit self, command: Command) {
  reply = @compare(command, pasted(edit @paste_rng, line_for(command)))
  @transcript.add("> {line_for(command)}\n{reply}")
  for question in [Command.status, :letters, :rejects, :result, :batch] {
    _ = @compare(question, line_for(question))
  }
}

const flaws: List<Text> = ["unreadable", "double1", "double2", "jam1", "jam2"]

const apostrophes: List<Text> = ["'", "\u{2018}", "\u{2019}"]

// There are few names, in either case and with any apostrophe, so that one often comes up again.
fn random_name(edit rng: Rng, word: Str, count: Size) -> Text {
  name = "{word}{rng.below(count)}{apostrophes[rng.below(apostrophes.size)]}s"
  if rng.below(2) == 0 { name } else { name.upper_ascii() }
}

fn random_flaw(edit rng: Rng) -> Load { :flaw(rng.below(12), flaws[rng.below(flaws.size)]) }

fn random_load(edit rng: Rng, model: Model, houses: Size) -> Load {
  // A closed route is soon carried on, or the exercises would have few stops.
  if model.open_route is none and model.routes.last() is some(latest) and rng.below(2) == 0 {
    return :route(latest)
  }

  match rng.below(16) {
    0 => :setup(1 + rng.below(4), rng.below(5))
    1..=2 => :route(random_name(edit rng, if rng.below(6) == 0 { "long walk" } else { "walk" }, 4))
    3..=6 => :stop(random_name(edit rng, "house ", houses))
    7..=13 => :letter(random_name(edit rng, "house ", houses))
    else => random_flaw(edit rng)
  }
}

// Some of these numbers in any order, now and then with one that's repeated or isn't there.
fn random_numbers(edit rng: Rng, take numbers: List<Int>) -> List<Int> {
  rng.shuffle(edit numbers)
  numbers.truncate(1 + rng.below(6))
  if numbers.is_empty() or rng.below(4) == 0 {
    numbers.insert(rng.below(numbers.size + 1), rng.below(6))
  }

  numbers
}

fn random_work(edit rng: Rng, model: Model) -> Work {
  match rng.below(13) {
    0..=3 => :start
    4..=6 => :sweep_all
    7 => :sweep(1 + rng.below(5))
    8..=9 => :clear
    10..=11 => :feed(random_numbers(edit rng, model.rack.map(tray => tray.number)))
    else => :rerun
  }
}

// The trays that were fed last are the likeliest to be whole.
fn random_unfeed(edit rng: Rng, model: Model) -> Work {
  latest = model.fed.last_items(1 + rng.below(4))
  :unfeed(random_numbers(edit rng, latest.map(fed => fed.tray.number)))
}

fn random_recovery(edit rng: Rng, model: Model) -> Command {
  ids = random_numbers(edit rng, model.rejects().map(piece => piece.id))
  match rng.below(14) {
    0..=4 => :refeed(ids)
    5..=7 => :file(ids)
    8 => :file([])
    9..=10 => :key(ids[0], random_name(edit rng, "house ", 12))
    else => {
      piece = model.rejects().first_where(piece => piece.id == ids[0]) else return :refeed(ids)
      :key(piece.id, model.stops[piece.stop - 1].address.upper_ascii())
    }
  }
}

// Returns the commands and their replies. A trainee who has doubts keeps taking trays back, and so
// seldom gets as far as a rerun.
fn compare_exercise(seed: Int, has_doubts: Bool) -> Text {
  var rng = random.new(seed), comparison = Comparison { paste_rng: random.new(seed) }
  houses = 2 + rng.below(10)
  eagerness = rng.below(4)  // An eager trainee makes more rejects, and tries more with them.
  for _ in 0..rng.below(80) {
    comparison.send(:load(random_load(edit rng, comparison.model, houses)))
  }

  for _ in 0..3 * eagerness { comparison.send(:load(random_flaw(edit rng))) }
  for _ in 0..100 {
    comparison.send(match rng.below(20) {
      0 => :load(random_load(edit rng, comparison.model, houses))
      1 => :plan
      else => :work(random_work(edit rng, comparison.model))
    })

    if has_doubts and rng.below(if comparison.model.fed.is_empty() { 20 } else { 3 }) == 0 {
      comparison.send(:work(random_unfeed(edit rng, comparison.model)))
    }

    for _ in 0..eagerness {
      if rng.below(4) == 0 { comparison.send(random_recovery(edit rng, comparison.model)) }
    }
  }

  comparison.send(:reset)
  comparison.transcript
}

test "every reply is the model's, and a refusal changes only the open route" (seed: Int) {
  _ = compare_exercise(seed, has_doubts: false)
}

test "the same holds when trays are taken back" (seed: Int) {
  _ = compare_exercise(seed, has_doubts: true)
}

// How a command begins, and some text that its reply has to have at least once.
const outcomes: List<(Text, Text)> = [
  // Loading
  ("ROUTE", "ERR usage"),
  ("ROUTE", "ERR duplicate"),
  ("ROUTE WALK", "OK route walk"),
  ("STOP", "ERR no-route"),
  ("LETTER", "ERR unknown-address"),
  ("FLAW", "ERR no-such-letter"),
  ("PLAN", "ERR too-many-stops"),
  ("STOP", "ERR started"),

  // The passes
  ("START", "ERR too-many-stops"),
  ("START", "ERR no-mail"),
  ("START", "unreadable\nrejected"),
  ("START", "doubled\n"),
  ("START", "OK bin-full"),
  ("SWEEP", "ERR no-such-bin"),
  ("SWEEP", "ERR empty-bin"),
  ("CLEAR", "jammed\n"),
  ("CLEAR", "ERR no-jam"),
  ("RERUN", "\nOK"),
  ("RERUN", "ERR in-order"),

  // Trays
  ("FEED", "\nmisplaced tray"),
  ("FEED", "ahead-of 1\nmisplaced tray"),  // Two reports in one reply.
  ("FEED", "ERR no-such-tray"),
  ("FEED", "ERR duplicate"),
  ("UNFEED", "\nOK"),
  ("UNFEED", "\nmisplaced"),
  ("UNFEED", "ERR not-started"),
  ("UNFEED", "ERR first-pass"),
  ("UNFEED", "ERR finished"),
  ("UNFEED", "ERR not-fed"),
  ("UNFEED", "ERR tray-begun"),
  ("UNFEED", "ERR duplicate"),

  // Rejects
  ("REFEED", "\nOK"),
  ("REFEED", "ERR too-late"),
  ("REFEED", "ERR duplicate"),
  ("REFEED", "ERR wrong-kind"),
  ("KEY", "\nOK"),
  ("KEY", "ERR wrong-kind"),
  ("KEY", "ERR wrong-address"),
  ("FILE \n", "filed"),  // A plain FILE.
  ("FILE", "ERR unfinished"),
  ("FILE", "ERR out-of-order"),
  ("FILE", "ERR not-reject"),
  ("FILE", "ERR duplicate"),
  ("FILE", "ERR no-rejects"),
]

// Without this, a change to the odds above could leave the comparison with little to compare.
test "the random exercises meet every kind of event and refusal" {
  transcripts = List.filled_by(300, seed => compare_exercise(seed, has_doubts: false))
    + List.filled_by(40, seed => compare_exercise(seed, has_doubts: true))
  exchanges = transcripts.join("").split_text("> ").map(exchange => copy exchange)
  missing = outcomes.filter(((command, reply)) => {
    not exchanges.any(exchange => exchange.starts_with(command) and exchange.contains(reply))
  })

  expect missing == []

  // These take several commands of one exercise.
  with_rerun = transcripts.filter(transcript => transcript.contains("RERUN\nOK"))
  expect with_rerun.any(transcript => transcript.count("RERUN\nOK") >= 2)
  expect with_rerun.any(transcript => transcript.contains("filed"))
}

// A clumsy trainee does things at random, and then finishes with care. The rules in NOTES.md are
// checked from the replies alone, as a console would see them.
import ./exercise { Exercise }
import ./mail { Flaw }
import ./protocol { Line }
import ./session { Session }

type House = Int where 1 <= it <= 9
type Small = Int where 1 <= it <= 4
type TrayChoice = Int where 0 <= it <= 5
type Way = refeed | key | file

type Step =
  | start
  | sweep(Small)
  | sweep_all
  | clear
  | run_pass
  | feed(TrayChoice)
  | unfeed(TrayChoice)
  | rerun
  | recover(Way, Small)

data TestLetter { house: House, flaw: Flaw? }

// STATUS's line for a tray, and the letters that were in it, just before it was fed.
data FedTray { line: Text, ids: List<Int> }

type Trainee {
  session: Session,
  letters: List<TestLetter>,
  capacity: Small,
  fed: List<FedTray> = [],  // In the current run.
  blamed: List<Int> = [],   // The trays that were reported in this run, and not taken back since.
  rejects: List<Int> = [],  // Those that were last listed, and haven't been recovered since.
  recovered: List<(Int, Way)> = [],
}

// Three bins, and three routes of three houses each, which are walked from house 1 to house 9.
fn Trainee.new(letters: [TestLetter], capacity: Small) -> Trainee {
  var exercise = Exercise.new()
  exercise.tell(["SETUP 3 {capacity}"])
  for house in 1..=9 {
    if house % 3 == 1 { exercise.tell(["ROUTE from-{house}"]) }
    exercise.tell(["STOP house {house}"])
  }

  for at, letter in letters {
    exercise.tell(["LETTER house {letter.house}"])
    if letter.flaw is some(flaw) { exercise.tell(["FLAW {at + 1} {flaw.name}"]) }
  }

  exercise.tell(["START"])
  Trainee { session: exercise.session, letters: copy letters, capacity }
}

fn Trainee.ask(edit self, line: Str) -> Text {
  before = copy @session
  @session.respond(Line(line)) catch refusal {
    expect @session == before
    refusal.reply()
  }
}

// Returns the lines of a reply that begin with this word.
fn Trainee.lines(edit self, command: Str, word: Str) -> List<Text> {
  @ask(command).lines().filter(line => line.starts_with("{word} ")).map(line => copy line)
}

// Returns the number that follows a word in a line.
fn number(line: Str, word: Str) -> Int {
  words = line.words().list()
  words[(words.find(word) else panic("no {word} in {line}")) + 1].to_int() else panic("no number")
}

fn Trainee.check_account(edit self) {
  ids = @lines("LETTERS", "letter").map(line => number(line, "letter"))
  expect ids == List.filled_by(@letters.size, i => i + 1)

  rejects = @lines("REJECTS", "letter").map(line => number(line, "letter"))
  expect @rejects.all(id => rejects.has(id))
  @rejects = rejects

  for line in @lines("STATUS", "bin") {
    expect number(line, "letters") <= @capacity
    expect line.ends_with(" full") == (number(line, "letters") == @capacity)
  }
}

fn Trainee.run_pass(edit self) {
  loop {
    reply = @ask("START")
    if reply.contains("OK jam") { _ = @ask("CLEAR") } else { _ = @ask("SWEEP") }
    if not reply.contains("OK jam") and not reply.contains("OK bin-full") { return }
  }
}

fn Trainee.feed(edit self, tray: Str) {
  is_early = @lines("STATUS", "tray").any(other => number(other, "bin") < number(tray, "bin"))
  ids = @letters_at("tray-{number(tray, "tray")}")
  reply = @ask("FEED {number(tray, "tray")}")
  if reply.starts_with("ERR first-pass") { return }
  expect reply.starts_with("misplaced tray {number(tray, "tray")} ") == is_early
  if is_early { @blamed.push(number(tray, "tray")) }
  @fed.push(FedTray { line: tray, ids })
}

fn Trainee.letters_at(edit self, place: Str) -> List<Int> {
  @lines("LETTERS", "letter")
    .filter(line => line.contains(" at {place} "))
    .map(line => number(line, "letter"))
}

fn Trainee.unfeed(edit self, tray: FedTray) {
  name = number(tray.line, "tray")
  on_feeder = @letters_at("feeder")
  before = @lines("LETTERS", "letter")
  reply = @ask("UNFEED {name}")
  expect reply.starts_with("{tray.line}\n") == tray.ids.all(id => on_feeder.has(id))
  if reply.starts_with("ERR") { return }

  // The tray has its own letters again, and no other letter has moved.
  expect @lines("LETTERS", "letter") == before.map(line => {
    if tray.ids.has(number(line, "letter")) { line.replace("feeder", "tray-{name}") } else { line }
  })

  @fed.retain(other => other != tray)
  @blamed.retain(other => other != name)
  @blamed += reply.lines()
    .filter(line => line.starts_with("misplaced "))
    .map(line => number(line, "tray"))
}

// The trainee has been told of just the trays that go ahead of one from a lower bin, once each.
fn Trainee.check_blame(edit self) {
  sequence = @fed.map(tray => tray.line) + @lines("STATUS", "tray")
  var early = List<Int>()
  for at, tray in @fed {
    if sequence[at..].any(later => number(later, "bin") < number(tray.line, "bin")) {
      early.push(number(tray.line, "tray"))
    }
  }

  expect @blamed.sorted() == early.sorted()
  expect @lines("STATUS", "misplaced").map(line => number(line, "tray")) == @blamed
}

fn Trainee.rerun(edit self) -> Bool {
  if @ask("RERUN").starts_with("ERR") { return false }
  @fed.clear()
  @blamed.clear()
  true
}

fn Trainee.recover(edit self, id: Int, way: Way) {
  address: Text = if way is :key { "house {@letters[id - 1].house}" } else { "" }
  if @ask("{way.name} {id} {address}").starts_with("ERR") { return }
  @rejects.retain(other => other != id)
  @recovered.push((id, way))
}

fn Trainee.take_step(edit self, step: Step) {
  match step {
    :start => _ = @ask("START")
    :sweep(bin) => _ = @ask("SWEEP {bin}")
    :sweep_all => _ = @ask("SWEEP")
    :clear => _ = @ask("CLEAR")
    :run_pass => @run_pass()
    :feed(choice) => {
      trays = @lines("STATUS", "tray")
      if not trays.is_empty() { @feed(trays[choice % trays.size]) }
    }
    :unfeed(choice) => if not @fed.is_empty() { @unfeed(copy @fed[choice % @fed.size]) }
    :rerun => _ = @rerun()
    :recover(way, choice) => if not @rejects.is_empty() {
      @recover(@rejects[choice % @rejects.size], way)
    }
  }

  @check_account()
  @check_blame()
}

// Finishes the run with the remaining trays in order, and returns the houses as they came out.
fn Trainee.finish(edit self) -> List<Int> {
  @run_pass()
  for tray in @lines("STATUS", "tray").sorted_by(line => number(line, "bin")) { @feed(tray) }
  @run_pass()
  @check_account()

  expect @ask("STATUS").contains("OK finished")
  ids = @lines("RESULT", "place").map(line => number(line, "letter"))
  for id in ids.filter(id => not @recovered.has((id, :file))) {
    flaw = @letters[id - 1].flaw
    expect flaw is not some(:jam2)
    if flaw is some(:jam1) { expect @recovered.has((id, :refeed)) }
    if flaw is some(:unreadable) { expect @recovered.has((id, :key)) }
  }

  sorted = ids.map(id => @letters[id - 1])

  // Only a flaw costs a letter its place, and it takes at most one other with it.
  expect sorted.size >= @letters.size - 2 * @letters.count(letter => letter.flaw is not none)
  sorted.map(letter => Int(letter.house))
}

fn check_exercise(letters: [TestLetter], capacity: Small, steps: [Step]) {
  var trainee = Trainee(letters, capacity)
  trainee.check_account()
  for step in steps { trainee.take_step(step) }

  houses = trainee.finish()
  if trainee.blamed.is_empty() { expect houses.is_sorted() }

  needs_rerun = trainee.rerun()
  expect needs_rerun == not houses.is_sorted()
  expect trainee.finish() == houses.sorted()

  _ = trainee.ask("FILE")
  ids = trainee.lines("RESULT", "place").map(line => number(line, "letter"))
  expect ids.sorted() == List.filled_by(letters.size, i => i + 1)
  expect ids.map(id => letters[id - 1].house).is_sorted()
}

test "no fumbling loses a letter, and one careful rerun and FILE deliver them all in order" (
  first: TestLetter,
  rest: List<TestLetter>,
  capacity: Small,
  steps: List<Step>,
) {
  check_exercise([first] + rest, capacity, steps)
}

// Random steps seldom get as far as a second rerun.
test "the same holds when trays are fed at random in three runs" (
  rest: List<TestLetter>,
  capacity: Small,
  choices: [[TrayChoice; 4]; 3],
) {
  var steps = List<Step>()
  for run in choices {
    steps += [:rerun, :run_pass]
    for choice in run { steps.push(:feed(choice)) }
    steps.push(:run_pass)
  }

  every_house = List.filled_by(9, i => TestLetter { house: 9 - i, flaw: none })
  check_exercise(every_house + rest, capacity, steps)
}

// Random steps seldom find a reject before the first pass is over.
test "the same holds when rejects go round again and again" (
  letters: [TestLetter; 8],
  choices: [[Small; 3]; 4],
  later: List<Step>,
) {
  var steps = List<Step>()
  for round in choices {
    steps.push(:clear)
    for choice in round { steps += [:recover(:refeed, choice), :recover(:key, choice)] }
    steps.push(:start)
  }

  check_exercise(letters, 4, steps + later)
}

// Random steps seldom take a tray from among others, or while the feeder is stopped.
test "the same holds when trays are fed and taken back again and again" (
  letters: [TestLetter; 6],
  capacity: Small,
  rounds: [([TrayChoice; 3], Step, TrayChoice); 4],
) {
  var steps: List<Step> = [:run_pass]
  for (trays, between, taken) in rounds {
    for choice in trays { steps.push(:feed(choice)) }
    steps += [between, :unfeed(taken)]
  }

  every_house = List.filled_by(9, i => TestLetter { house: 9 - i, flaw: none })
  check_exercise(every_house + letters, capacity, steps)
}

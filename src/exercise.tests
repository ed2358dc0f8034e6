// Helpers for the tests that send commands to a session, and the exercises that they begin with.
import ./protocol { Line }
import ./session { Session }

pub data Exercise { session: Session = Session.new() }

pub fn Exercise.new() -> Exercise { Exercise {} }

// Returns the reply as a console sees it, without the last newline.
pub fn Exercise.ask(edit self, line: [u8]) -> Text {
  reply = @session.respond(Line(line)) catch refusal { refusal.reply() }
  reply.trim_end()
}

// Sends commands that have to be accepted.
pub fn Exercise.tell(edit self, lines: [Str]) {
  for line in lines { _ = @session.respond(Line(line)) }
}

// Sends a command that has to be refused with an explanation, and returns the word after ERR.
pub fn Exercise.refusal(edit self, line: Str) -> Text {
  reply = @ask(line)
  words = reply.words().list()
  expect reply.starts_with("ERR ") and words.size > 2
  words[1]
}

// A line that begins with "> " is a command, and the lines up to the next one are its reply.
pub fn Exercise.play(edit self, transcript: Str) {
  for exchange in "\n{transcript}".split_text("\n> ").list()[1..] {
    (command, reply) = exchange.cut('\n')
    expect @ask(command) == (reply else "")
  }
}

// The letters that RESULT lists.
pub fn Exercise.finished_ids(edit self) -> List<Int> {
  @ask("RESULT")
    .lines()
    .filter(line => line.starts_with("place "))
    .map(line => line.words().list()[3].to_int() else panic("no number"))
}

// Runs both passes of mail that makes two trays, and feeds those in order.
pub fn Exercise.finish(edit self) { @tell(["START", "SWEEP", "FEED 1 2", "START", "SWEEP"]) }

// One route, whose stops are 1 Elm St, 2 Elm St and so on.
pub fn elm_street(stops: Size) -> Exercise {
  var exercise = Exercise.new()
  exercise.tell(["ROUTE elm"])
  for number in 1..=stops { exercise.tell(["STOP {number} Elm St"]) }
  exercise
}

// Two bins of this capacity, four stops, and a letter for each of these house numbers.
pub fn elm_street_mail(capacity: Int, numbers: [Int]) -> Exercise {
  var exercise = elm_street(4)
  exercise.tell(["SETUP 2 {capacity}"])
  for number in numbers { exercise.tell(["LETTER {number} Elm St"]) }
  exercise
}

// Two bins of this capacity, the stops A, B and C, and letters for C, B, A and B.
pub fn abc_exercise(flaws: [Str] = [], capacity: Int = 9) -> Exercise {
  var exercise = Exercise.new()
  exercise.tell(["SETUP 2 {capacity}", "ROUTE elm", "STOP A", "STOP B", "STOP C"])
  exercise.tell(["LETTER C", "LETTER B", "LETTER A", "LETTER B"])
  for flaw in flaws { exercise.tell(["FLAW {flaw}"]) }
  exercise
}

// Trays 1, 2 and 3 wait from bins 1, 2 and 3, and tray 4 is also from bin 1.
pub fn four_waiting_trays() -> Exercise {
  var exercise = elm_street_mail(1, [1, 2, 3, 4])
  exercise.tell(["SETUP 3 1", "START", "SWEEP", "START", "SWEEP"])
  exercise
}

// These come with text that's pasted from a web page, or typed on a Japanese keyboard.
pub fn each_space() -> Text { each<Text>("\t", "\u{a0}", "\u{202f}", "\u{3000}") }

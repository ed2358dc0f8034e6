// Which spellings of a name or an address are the same.
import ./exercise { Exercise, each_space, elm_street }

test "a route or an address can't be given twice, however it's capitalized" {
  var exercise = Exercise.new()
  for line in ["ROUTE north", "STOP 2 Église", "ROUTE south"] { _ = exercise.ask(line) }
  expect exercise.ask("STOP 2 éGLISE") == "ERR duplicate that address is already a stop"
  expect exercise.ask("ROUTE North") == "ERR duplicate there's already a route with that name"
}

test "an accent matches whether or not it's typed as a character of its own" {
  var exercise = Exercise.new()
  exercise.tell(["ROUTE a", "STOP 2 \u{c9}glise"])
  expect exercise.refusal("STOP 2 E\u{301}glise") == "duplicate"
  expect exercise.ask("LETTER 2 e\u{301}glise")
    == "OK letter 1 stop 1 route a address 2 \u{c9}glise"
}

test "an address is the same stop, whatever kind of space it's typed with" {
  var exercise = elm_street(1)
  space = each_space()
  for address in ["1{space}Elm St", "1 {space}Elm{space}{space}St{space}"] {
    expect exercise.ask("STOP {address}") == "ERR duplicate that address is already a stop"
    expect exercise.ask("LETTER{space}{address}").ends_with(" stop 1 route elm address 1 Elm St")
  }
}

test "no kind of space makes a name or an address, or joins two words into one" {
  var exercise = elm_street(1)
  space = each_space()
  for line in ["STOP {space}", "ROUTE {space}", "ROUTE oak{space}lane"] {
    expect exercise.refusal(line) == "usage"
  }
}

test "a line is read as if it didn't have its invisible characters" {
  var exercise = elm_street(1)
  exercise.play("""
    > STOP 1 Elm St\u{200b}
    ERR duplicate that address is already a stop
    > LETTER \u{200e}1 E\u{2060}lm St\u{200f}
    OK letter 1 stop 1 route elm address 1 Elm St
    > STOP 2 Linden\u{ad}weg
    OK stop 2 route elm address 2 Lindenweg
    > STOP \u{200b}
    ERR usage STOP address (up to 100 bytes)
    > ROUTE \u{200b}
    ERR usage ROUTE name (one word, up to 32 bytes)
    """)
}

test "curly apostrophes match a plain one, and replies keep the one that was loaded" {
  var exercise = elm_street(0)
  exercise.play("""
    > STOP 3 O\u{2019}Neil Rd
    OK stop 1 route elm address 3 O\u{2019}Neil Rd
    > STOP 3 O'Neil Rd
    ERR duplicate that address is already a stop
    > LETTER 3 o'neil rd
    OK letter 1 stop 1 route elm address 3 O\u{2019}Neil Rd
    > LETTER 3 ONeil Rd
    ERR unknown-address that address isn't a stop on any route
    """)
  exercise.tell(["FLAW 1 unreadable", "LETTER 3 O'Neil Rd", "START"])
  expect exercise.ask("KEY 1 3 O\u{2018}Neil Rd") == "OK feeder 1"
}

test "the longest address is found with curly apostrophes, though they take more bytes" {
  var exercise = elm_street(0)
  (plain, curly) = ("o'".repeat(50), "o\u{2019}".repeat(50))
  expect exercise.refusal("STOP {curly}") == "usage"
  exercise.tell(["STOP {plain}", "LETTER {curly}", "LETTER {curly}", "FLAW 1 unreadable", "START"])
  expect exercise.ask("KEY 1 {curly}") == "OK feeder 1"
}

test "other look-alikes stay distinct" {
  var exercise = elm_street(0)
  exercise.tell(["STOP O'Neil", "STOP ONeil"])
  mark = each("`", "\u{b4}", "\u{2bc}", "\u{201b}", "\u{2032}", "\u{200c}", "\u{200d}")
  expect exercise.ask("STOP O{mark}Neil") == "OK stop 3 route elm address O{mark}Neil"
}

// Returns the reply as a console sees it, without the last newline.
fn Session.ask(edit self, line: Str) -> Text {
  reply = @respond(line) catch refusal { refusal.reply() }
  reply.trim_end()
}

test "stops are numbered straight on from one route to the next" {
  var session = Session.new()
  expect session.ask("STOP 1 Elm St") == "ERR no-route begin a ROUTE first"
  expect session.ask("ROUTE north") == "OK route north"
  expect session.ask("stop  1 Elm   St ") == "OK stop 1 route north address 1 Elm St"
  expect session.ask("ROUTE south") == "OK route south"
  expect session.ask("STOP 2 Église") == "OK stop 2 route south address 2 Église"
}

test "a route or an address can't be given twice, however it's capitalized" {
  var session = Session.new()
  for line in ["ROUTE north", "STOP 2 Église", "ROUTE south"] { _ = session.ask(line) }
  expect session.ask("ROUTE North") == "ERR duplicate there's already a route with that name"
  expect session.ask("STOP 2 éGLISE") == "ERR duplicate that address is already a stop"
}

test "a malformed command is answered with its usage" {
  var session = Session.new()
  expect session.ask(each("ROUTE", "ROUTE a b"))
    == "ERR usage ROUTE name (one word, up to 32 bytes)"
  address = each<Text>("", "x".repeat(101), "1 Elm\u{1b}[2J")
  expect session.ask("STOP {address}") == "ERR usage STOP address (up to 100 bytes)"
}

// Sends commands that have to be accepted.
fn Session.tell(edit self, lines: [Str]) {
  for line in lines { _ = @respond(line) }
}

// One route, whose stops are 1 Elm St, 2 Elm St and so on.
fn session_with_stops(count: Size) -> Session {
  var session = Session.new()
  session.tell(["ROUTE elm"])
  for number in 1..=count { session.tell(["STOP {number} Elm St"]) }
  session
}

test "a plan gives each stop a bin for each pass" {
  var session = session_with_stops(3)
  expect session.ask("SETUP 2 5") == "OK bins 2 capacity 5"
  expect session.ask("PLAN") == """
    first-bin 1 second-bin 1 stop 1 route elm address 1 Elm St
    first-bin 2 second-bin 1 stop 2 route elm address 2 Elm St
    first-bin 1 second-bin 2 stop 3 route elm address 3 Elm St
    OK stops 3 of 4
    """
}

test "the stops of all the routes count against the bins, and more bins mend that" {
  var session = session_with_stops(16)
  expect session.ask("PLAN").ends_with("OK stops 16 of 16")
  session.tell(["ROUTE oak", "STOP 1 Oak St"])
  expect session.ask("PLAN")
    == "ERR too-many-stops 4 bins can tell 16 stops apart, and there are 17"
  session.tell(["SETUP 5 10"])
  expect session.ask("PLAN").ends_with("OK stops 17 of 25")
}

test "a setup has to be in range" {
  var session = Session.new()
  numbers = each("1 5", "101 5", "4 0", "4 50001", "-4 5", "4", "4 99999999999999999999")
  expect session.ask("SETUP {numbers}").starts_with("ERR usage SETUP")
}

test "a letter has to be for a stop" {
  var empty = Session.new()
  expect empty.ask("MAIL 3 1") == "ERR no-stops add a STOP first"
  var session = session_with_stops(3)
  expect session.ask("LETTER 2 elm  st") == "OK letter 1 stop 2 route elm address 2 Elm St"
  expect session.ask("LETTER 4 Elm St").starts_with("ERR unknown-address")
  expect session.ask("MAIL 5 1") == "OK letters 6"
}

test "mail that would go over the quota is refused whole" {
  var session = session_with_stops(3)
  refusal = "ERR quota an exercise can have at most 50000 letters"
  expect session.ask("MAIL 49999 1") == "OK letters 49999"
  expect session.ask("MAIL 2 1") == refusal
  expect session.ask("LETTER 1 Elm St").starts_with("OK letter 50000 ")
  expect session.ask("LETTER 1 Elm St") == refusal
}

// Returns the reply as a console sees it, without the last newline.
fn Session.ask(edit self, line: Str) -> Text {
  reply = @respond(line) catch refusal { refusal.reply() }
  reply.trim_end()
}

test "stops are numbered straight on from one route to the next" {
  var session = Session.new()
  expect session.ask("STOP 1 Elm St") == "ERR no-route begin a ROUTE first"
  expect session.ask("ROUTE north") == "OK route north"
  expect session.ask("stop  1 Elm   St ") == "OK stop 1 route north address 1 Elm St"
  expect session.ask("ROUTE south") == "OK route south"
  expect session.ask("STOP 2 Église") == "OK stop 2 route south address 2 Église"
}

test "a route or an address can't be given twice, however it's capitalized" {
  var session = Session.new()
  for line in ["ROUTE north", "STOP 2 Église", "ROUTE south"] { _ = session.ask(line) }
  expect session.ask("ROUTE North") == "ERR duplicate there's already a route with that name"
  expect session.ask("STOP 2 éGLISE") == "ERR duplicate that address is already a stop"
}

test "a malformed command is answered with its usage" {
  var session = Session.new()
  expect session.ask(each("ROUTE", "ROUTE a b"))
    == "ERR usage ROUTE name (one word, up to 32 bytes)"
  address = each<Text>("", "x".repeat(101), "1 Elm\u{1b}[2J")
  expect session.ask("STOP {address}") == "ERR usage STOP address (up to 100 bytes)"
}

// Which lines are commands, and what a console is told of those that aren't.
import ./exercise { Exercise, elm_street }

test "HELP lists the commands" {
  var exercise = Exercise.new()
  help = exercise.ask("help")
  expect help.contains("\nusage FEED tray [tray ...]\n") and help.ends_with("\nOK")
  expect help.contains("\nusage UNFEED tray [tray ...]\n")
  usage = each("REJECTS", "REFEED letter [letter ...]", "KEY letter address", "FILE [letter ...]")
  expect help.contains("\nusage {usage}\n")
}

test "a malformed command is answered with its usage" {
  var exercise = Exercise.new()
  expect exercise.ask(each("ROUTE", "ROUTE a b"))
    == "ERR usage ROUTE name (one word, up to 32 bytes)"
  address = each<Text>("", "x".repeat(101), "1 Elm\u{1b}[2J")
  expect exercise.ask("STOP {address}") == "ERR usage STOP address (up to 100 bytes)"
}

test "a setup has to be in range" {
  var exercise = Exercise.new()
  numbers = each("1 5", "101 5", "4 0", "4 50001", "-4 5", "4", "4 99999999999999999999")
  expect exercise.ask("SETUP {numbers}")
    == "ERR usage SETUP bins (2 to 100) letters-per-bin (1 to 50000)"
}

test "the longest name and address, and the largest setup, are accepted" {
  var exercise = Exercise.new()
  (name, address) = ("é".repeat(16), "é".repeat(50))
  expect exercise.refusal("ROUTE {name}x") == "usage"
  expect exercise.ask("ROUTE {name}") == "OK route {name}"
  expect exercise.ask("STOP {address}") == "OK stop 1 route {name} address {address}"
  expect exercise.ask("SETUP 100 50000") == "OK bins 100 capacity 50000"
}

test "a line that isn't UTF-8 is told so, and is a refused ROUTE if that's its first word" (
  before: List<u8>,
  after: List<u8>,
) {
  (start, is_route) = each(
    ("ROUTE ", true),
    ("\u{feff} ro\u{ad}ute\u{a0}", true),
    ("ROUTEx", false),
    ("STOP ROUTE ", false),
    ("?", false),
  )

  var exercise = elm_street(1)
  line = concat([start, before, [0xfc], after])
  expect exercise.ask(line) == "ERR encoding a line has to be in UTF-8"
  if is_route {
    expect exercise.refusal("STOP A") == "no-route"
  } else {
    expect exercise.ask("STOP A") == "OK stop 2 route elm address A"
  }
}

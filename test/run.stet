// Runs the built server, for what a simulation can't show: real sockets, speed and memory.
import exec
import net
import settings
import tasks
import unix
import server/listener { Connection }

// Returns the lines of the reply.
fn ask(edit console: Connection, command: Str) -> List<Text> {
  console.send("{command}\n")
  read_reply(edit console)
}

fn read_reply(edit console: Connection) -> List<Text> {
  var lines = List<Text>()
  loop {
    line = console.read_line(1_024).utf8_lossy()
    lines.push(line)
    if line.starts_with("OK") or line.starts_with("ERR") { return lines }
  }
}

// Returns the lines of a reply, whose last line has to begin in this way.
fn demand(edit console: Connection, command: Str, ending: Str = "OK") -> List<Text> {
  var lines = ask(edit console, command)
  last = lines.pop() else panic("no reply")
  if not last.starts_with(ending) { panic("{command} was answered with {last}") }
  lines
}

// Returns the number that follows a word in a line.
fn number(line: Str, word: Str) -> Int {
  words = line.words().list()
  words[(words.find(word) else panic("no {word} in {line}")) + 1].to_int() else panic("no number")
}

// Names and addresses are as long as they may be.
fn load_routes(edit console: Connection, routes: Size, stops_each: Size) {
  for route in 0..routes {
    _ = demand(edit console, "ROUTE {route.zero_pad(32)}")
    for stop in 0..stops_each {
      _ = demand(edit console, "STOP {(route * stops_each + stop).zero_pad(100)}")
    }
  }
}

fn run_pass(edit console: Connection) {
  loop {
    halt = ask(edit console, "START").last() else panic("no reply")
    _ = ask(edit console, if halt.starts_with("OK jam") { "CLEAR" } else { "SWEEP" })
    if not halt.starts_with("OK jam") and not halt.starts_with("OK bin-full") { return }
  }
}

// Feeds or takes back the trays with these lines, and returns the lines of the replies.
fn move_trays(edit console: Connection, verb: Str, trays: [Text]) -> List<Text> {
  var lines = List<Text>()
  for some_trays in trays.chunks(150) {
    numbers = some_trays.map(line => "{number(line, "tray")}").join(" ")
    lines += demand(edit console, "{verb} {numbers}")
  }

  lines
}

// Returns the stops of the finished mail.
fn run_both_passes(edit console: Connection, is_backward: Bool) -> List<Int> {
  run_pass(edit console)
  var trays = demand(edit console, "STATUS", "OK second-pass")
    .filter(line => line.starts_with("tray"))
    .sorted_by(line => number(line, "bin"))
  if is_backward { trays.reverse() }
  _ = move_trays(edit console, "FEED", trays)

  run_pass(edit console)
  demand(edit console, "RESULT").map(line => number(line, "stop"))
}

// The trays go back in the wrong order, and then a rerun has to mend that.
fn run_exercise(edit console: Connection, bins: Size, capacity: Size, letters: Size, seed: Int) {
  load_routes(edit console, bins * bins / 10, 10)
  _ = demand(edit console, "SETUP {bins} {capacity}")
  _ = demand(edit console, "MAIL {letters} {seed} 5")
  _ = demand(edit console, "PLAN")

  spoiled = run_both_passes(edit console, true)
  _ = demand(edit console, "BATCH")
  _ = demand(edit console, "RERUN")
  if run_both_passes(edit console, false) != spoiled.sorted() { panic("the mail is out of order") }

  account = demand(edit console, "LETTERS")
  ids = account.map(line => number(line, "letter"))
  rejects = account.count(line => line.contains("at reject"))
  if ids != List.filled_by(letters, i => i + 1) or spoiled.size + rejects != letters {
    panic("the letters don't add up")
  }

  file_the_rest(edit console, letters)
}

fn file_the_rest(edit console: Connection, letters: Size) {
  filed = demand(edit console, "FILE", "OK letters {letters} rejects 0")
  mail = demand(edit console, "RESULT")
  ids = mail.map(line => number(line, "letter"))
  if ids.sorted() != List.filled_by(letters, i => i + 1) { panic("a letter wasn't delivered") }
  if not mail.map(line => number(line, "stop")).is_sorted() { panic("filing spoiled the order") }
  if filed.any(line => ids[number(line, "place") - 1] != number(line, "letter")) {
    panic("a letter isn't where it was filed")
  }
}

// Every letter is rejected, and they're all filed at once.
fn file_everything(edit console: Connection) {
  load_routes(edit console, 1_000, 10)
  for command in ["SETUP 100 50000", "MAIL 50000 1"] { _ = demand(edit console, command) }
  for id in 1..=50_000 { _ = demand(edit console, "FLAW {id} double1") }
  _ = demand(edit console, "START", "OK feeder-empty")
  _ = demand(edit console, "REJECTS", "OK rejects 50000")
  file_the_rest(edit console, 50_000)
}

// Letter 1 stays in its bin, so that the first pass goes on while the others are sent back.
fn send_everything_back(edit console: Connection) {
  load_routes(edit console, 1, 10)
  _ = demand(edit console, "SETUP 4 50000")
  _ = demand(edit console, "LETTER {0.zero_pad(100)}")
  _ = demand(edit console, "MAIL 49999 1 100")
  loop {
    while ask(edit console, "START").any(line => line.starts_with("OK jam")) {
      _ = demand(edit console, "CLEAR")
    }

    rejects = demand(edit console, "REJECTS")
    if rejects.is_empty() { break }
    for line in rejects.filter(line => line.contains("unreadable")) {
      _ = demand(
        edit console,
        "KEY {number(line, "letter")} {number(line, "address").zero_pad(100)}",
      )
    }

    for lines in rejects.filter(line => not line.contains("unreadable")).chunks(169) {
      _ = demand(edit console, "REFEED {lines.map(line => "{number(line, "letter")}").join(" ")}")
    }
  }

  if not run_both_passes(edit console, false).is_sorted() { panic("refeeding spoiled the order") }
  file_the_rest(edit console, 50_000)
}

// Each letter has a tray to itself. They're all fed in order, and taken back from the front.
fn take_everything_back(edit console: Connection) {
  load_routes(edit console, 1_000, 10)
  for command in ["SETUP 100 1", "MAIL 50000 1"] { _ = demand(edit console, command) }
  run_pass(edit console)
  waiting = demand(edit console, "STATUS", "OK second-pass")
  trays = waiting.filter(line => line.starts_with("tray")).sorted_by(line => number(line, "bin"))
  _ = move_trays(edit console, "FEED", trays)

  replies = move_trays(edit console, "UNFEED", trays)
  if replies.filter(line => line.starts_with("tray")) != trays { panic("a tray has changed") }
  if replies.size - trays.size != trays.count(line => number(line, "bin") > 1) {
    panic("the trays that were left ahead of bin 1's weren't each reported once")
  }

  if demand(edit console, "STATUS") != waiting { panic("the trays aren't back as they were") }
}

fn fill_quotas(edit console: Connection) {
  load_routes(edit console, 1_000, 20)
  _ = demand(edit console, "MAIL 50000 1 100")
  for command in ["STOP more", "ROUTE more", "MAIL 1 1"] {
    _ = demand(edit console, command, "ERR quota")
  }

  _ = demand(edit console, "LETTERS", "OK letters 50000")
  _ = demand(edit console, "SETUP 100 1")
  _ = demand(edit console, "START", "ERR too-many-stops")
}

// The console closes its sending side after a line with no ending, whose reply is the longest.
fn end_like_a_file(edit console: Connection, socket: net.Conn) {
  console.send("LETTERS")
  console.flush()
  Net.shutdown(socket)
  if read_reply(edit console).size != 50_001 { panic("the last command's reply was cut short") }
}

fn main() {
  program = Env.get("PROGRAM") else panic("PROGRAM isn't set")
  port = settings.port("PORT") else panic("PORT isn't set")
  command = exec.any_program(program, ["--listen", "127.0.0.1:{port}"])
  :started(server) = exec.start(command, exec.Start { output: :pipe, error: :inherit })
    else panic("the server didn't start")
  if Exec.stream(server, :output)?.next() is none { panic("the server didn't start") }

  // A class works at once, while five consoles try the largest sizes.
  _ = tasks.map_index(13, i => {
    socket = net.connect("127.0.0.1", port)
    var console = listener.wrap_outgoing(socket.id(), 60s)
    match i {
      0 => {
        fill_quotas(edit console)
        end_like_a_file(edit console, socket)
      }
      1 => run_exercise(edit console, 100, 1, 50_000, i)
      2 => file_everything(edit console)
      3 => send_everything_back(edit console)
      4 => take_everything_back(edit console)
      else => run_exercise(edit console, 10, 20, 500, i)
    }
  })

  // On Windows, :term is a kill.
  stopped = exec.stop(server, :term, 10s)
  if stopped is not :exited(0) and Process.system() is not :windows {
    panic("the server didn't stop cleanly")
  }
}

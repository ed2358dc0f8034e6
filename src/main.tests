// These tests run the real main on a simulated network and clock.
import net
import tasks
import server/listener
import server/scenarios { checkpoint, send_sigterm, wait, write_bytes }

// The replies that several tests expect.
const route_a = "OK route a\n"
const stop_a = "OK stop 1 route a address A\n"
const stop_elm = "OK stop 1 route a address 1 Elm St\n"
const too_long = "ERR too-long a line can have at most 1024 bytes\n"
const silent = "BYE the console was silent for too long\n"
const server_full = "BYE every sorter is in use\n"

fn with_server(scenario: fn()) {
  scenarios.run(main, settings: ["--listen", "127.0.0.1:8090"], scenario)
}

// This is main with room for one console, so that a test can fill it.
fn serve_one_console() -> u8 {
  _ = listener.serve(
    "127.0.0.1",
    8090,
    listener.Options { ..talk.options, max_connections: 1 },
    port => Console.line("listening on 127.0.0.1:{port}"),
    connection => talk.handle_connection(edit connection),
    talk.send_goodbye,
  )
  0
}

// Sends bytes on the named connection, which stays open, and returns what arrives within a second.
fn send(connection: Str, bytes: [u8]) -> Text {
  write_bytes(connection, bytes, 1s).bytes().utf8_lossy()
}

// Does the same, and expects the server to close the connection.
fn last_words(connection: Str, bytes: [u8]) -> Text {
  reply = write_bytes(connection, bytes, 1s)
  expect reply.is_closed()
  reply.bytes().utf8_lossy()
}

// Sends bytes on a new connection and closes its sending side, as a pipe does. Returns all that
// arrives before the server closes the connection.
fn pipe(bytes: [u8]) -> Text {
  socket = net.connect("127.0.0.1", 8090)
  expect Net.write(socket, bytes) is :sent
  Net.shutdown(socket)
  var replies = List<u8>()
  loop {
    outcome = net.read_or_idle(socket, edit replies, 4_096, 5s)
    if outcome is :closed { return replies.utf8_lossy() }
    expect outcome is :ok(_)
  }
}

test "consoles that work at once each have their own routes" with scenarios {
  with_server(() => {
    replies = simulate(only: [], () => tasks.map_index(3, i => send("c{i}", "ROUTE a\r\n")))
    expect replies == [route_a, route_a, route_a]
  })
}

test "a shutdown doesn't wait for an idle console" with scenarios {
  with_server(() => {
    expect send("a", "ROUTE a\n") == route_a
    since = checkpoint()
    send_sigterm()
    expect since.exit_codes() == [0]
    elapsed_ms = checkpoint().at - since.at
    expect elapsed_ms < 1000
    expect send("a", "") == "BYE the server is stopping\n"
  })
}

// Blank lines and bad ones

test "a line of spaces of any kind is blank" with scenarios {
  with_server(() => {
    expect send("a", " \t\u{a0}\u{3000}\nROUTE a\n\u{a0}\n") == route_a
  })
}

test "a line of invisible characters is blank" with scenarios {
  with_server(() => {
    expect send("a", "\u{200b}\nROUTE a\n\u{200b}\n\u{feff} \u{ad}\n") == route_a
  })
}

test "a file can begin with a byte order mark" with scenarios {
  with_server(() => {
    expect send("a", "\u{feff}SETUP 2 9\n") == "OK bins 2 capacity 9\n"
  })
}

test "a stranger's first line closes the connection, but a later slip doesn't" with scenarios {
  with_server(() => {
    unknown = "ERR unknown-command HELP lists the commands\n"
    expect last_words("stranger", "EHLO there\nROUTE a\n") == unknown

    replies = send("trainee", "\nROUTE a\nRUOTE b\nROUTE b\n")
    expect replies == "{route_a}{unknown}OK route b\n"
  })
}

test "a line in Latin-1 is refused for its encoding, and its ROUTE counts" with scenarios {
  not_utf8 = "ERR encoding a line has to be in UTF-8\n"
  stop = concat(["STOP 2 Gro", [0xdf], "e\n"])
  route = concat(["ROUTE m", [0xfc], "hle\n"])
  with_server(() => {
    replies = send("a", concat(["ROUTE a\n", stop, "STOP A\n", route]))
    expect replies == "{route_a}{not_utf8}{stop_a}{not_utf8}"
    expect send("a", "STOP B\n") == "ERR no-route begin a ROUTE first\n"

    expect last_words("b", route) == not_utf8
  })
}

type Repeats = Int where 0 <= it <= 3_000

// Nothing that begins in these ways can be accepted before START. The line ends with a command, in
// case its end is taken for a line of its own.
test "no bad line costs a trainee the exercise" (filler: List<u8>, repeats: Repeats)
    with scenarios {
  var line = copy each("?", "FEED ", "GET / HTTP/1.1 ").bytes
  for _ in 0..repeats { line += filler.filter(byte => byte != '\n') }
  line.extend(" RESET\n")

  with_server(() => {
    _ = send("a", "ROUTE a\nSTOP 1 Elm St\nMAIL 3 1\n")
    reply = send("a", line)
    expect reply.starts_with("ERR ") and reply.count("\n") == 1
    expect send("a", "STATUS\n") == "OK loading stops 1 letters 3\n"
  })
}

// Long lines

test "a line can have 1,024 bytes" with scenarios {
  ending = each("\n", "\r\n")
  with_server(() => {
    expect send("a", "{"ROUTE a".pad_end(1_024)}{ending}") == route_a
  })
}

test "invisible characters count toward a line's 1,024 bytes, and no other limit" with scenarios {
  with_server(() => {
    line = "ROUTE a{"\u{200b}".repeat(339)}"
    expect send("a", "{line}\n{line}\u{ad}\n") == "{route_a}{too_long}"
  })
}

test "a first line that's too long closes the connection" with scenarios {
  with_server(() => {
    line = "STOP {"x".repeat(1_020)}\n"
    expect last_words("a", line) == "BYE a line can have at most 1024 bytes\n"
  })
}

test "a FEED that's too long is refused, and its trays can still be fed" with scenarios {
  with_server(() => {
    sweeps = "START\nSWEEP\n".repeat(300)
    first_pass = send("a", "SETUP 2 1\nROUTE a\nSTOP 1 Elm St\nMAIL 300 1\n{sweeps}")
    expect first_pass.contains("second-pass trays 300\n")

    trays = List.filled_by(300, at => "{at + 1}")
    expect send("a", "FEED {trays.join(" ")}\n") == too_long
    expect send("a", "FEED {trays[..150].join(" ")}\n") == "OK feeder 150\n"
    expect send("a", "FEED {trays[150..].join(" ")}\n") == "OK feeder 300\n"
  })
}

test "a line that's too long doesn't count as a ROUTE" with scenarios {
  with_server(() => {
    expect send("a", "ROUTE a\nROUTE {"b".repeat(1_024)}\n").contains("ERR too-long ")
    expect send("a", "STOP A\n") == stop_a
  })
}

test "a line that's too long can't stall for an hour" with scenarios {
  with_server(() => {
    expect send("a", "ROUTE a\n{"x".repeat(2_000)}") == route_a
    wait(59m)
    expect send("a", "x".repeat(2_000)) == ""
    wait(61m)
    expect write_bytes("a", "", 1s).is_closed()
  })
}

// A last line with no ending

test "a file's last command is answered without a line ending" with scenarios {
  with_server(() => {
    loaded = "{route_a}{stop_a}"
    expect pipe("ROUTE a\nSTOP A\nLETTER A") == "{loaded}OK letter 1 stop 1 route a address A\n"
    expect pipe("ROUTE a\nSTOP A\n ") == loaded
  })
}

// The last line is good, bad or blank, is short or about as long as a line can be, and may be
// first.
test "a file gets the same replies with or without its last line ending" (tail: List<u8>)
    with scenarios {
  start = each("", "ROUTE a\n")
  last = each("", "STATUS", "STOP A").pad_end(each(0, 1_023, 1_024, 1_025, 3_000))
  file = concat([start, last, tail.filter(byte => byte != '\n'), each("", "\r")])
  with_server(() => { expect pipe(file) == pipe(concat([file, "\n"])) })
}

// The listener reports these as a closed connection too.
test "what a browser sends isn't taken for a last line" with scenarios {
  request = each(
    concat(["POST / HTTP/1.1\r\nHost: sorter\r\n\r\nROUTE a\nSTATUS"]),
    concat([[0x16, 3, 1, 2, 0, 1, 0, 1, 0xfc, 3, 3], "hello".repeat(8)]),
  )
  with_server(() => { expect pipe(request) == "" })
}

// Pauses, and a full server

test "a first line can come late and in pieces, but can't take a minute" with scenarios {
  blank = each("", "\n")
  with_server(() => {
    expect send("a", blank) == ""
    wait(59m)
    expect send("a", "ROU") == ""
    wait(55s)
    expect send("a", "TE a\n") == route_a

    expect send("b", "{blank}ROUTE so") == ""
    wait(40s)
    expect send("b", "u") == ""
    wait(21s)
    expect last_words("b", "") == silent
  })
}

test "an exercise survives a break, but not an hour of silence" with scenarios {
  with_server(() => {
    expect send("a", "ROUTE a\n") == route_a
    wait(59m)
    expect send("a", "STOP 1 Elm St\n") == stop_elm
    wait(61m)
    expect send("a", "") == silent
  })
}

test "a pause within a line gets the same hour, once a command has been sent" with scenarios {
  with_server(() => {
    expect send("a", "ROUTE a\nSTOP 1 El") == route_a
    wait(5m)
    expect send("a", "m St\n ") == stop_elm
    wait(59m)
    expect send("a", "STATUS\n ") == "OK loading stops 1 letters 0\n"
    wait(61m)
    expect send("a", "") == silent

    expect send("b", "STA") == ""
    wait(2m)
    expect write_bytes("b", "", 1s).is_closed()
  })
}

type Keys = Int where 1 <= it <= 12
type Seconds = Int where 0 <= it <= 3_590
type Burst { keys: Keys, pause: Seconds }
type Bursts = List<Burst> where it.size <= 12

// The last 40 bytes are typed in bursts. After each pause, another console asks for the sorter.
test "no pause of under an hour changes a reply, even on a full server" (bursts: Bursts)
    with scenarios {
  (typed, wanted) = each(
    ("STOP 1 Elm St\r\n \nMAIL 3 1\n", "{stop_elm}OK letters 3\n"),
    ("{"x".repeat(2_000)}\n", too_long),
  )

  scenarios.run(serve_one_console, () => {
    expect send("a", "ROUTE a\n") == route_a
    var at = max(typed.size - 40, 0), replies = send("a", typed[..at])
    for number, burst in bursts {
      end = min(at + burst.keys, typed.size)
      replies += send("a", if at < end { typed[at..end] } else { " " })
      at = end
      wait(Duration.from_seconds(burst.pause))
      expect send("other {number}", "") == server_full
    }

    expect replies + send("a", typed[at..]) == wanted
  })
}

test "a trainee who takes over an hour on one line keeps the sorter" with scenarios {
  scenarios.run(serve_one_console, () => {
    expect send("a", "ROUTE a\nSTO") == route_a
    wait(40m)
    expect send("a", "P") == ""
    wait(40m)
    expect send("b", "") == server_full
    expect send("a", " A\n") == stop_a
  })
}

test "a client that hasn't finished a first line gives way on a full server" with scenarios {
  begun = each("", "STA")
  scenarios.run(serve_one_console, () => {
    expect send("stranger", begun) == ""
    wait(10s)
    expect send("a", "ROUTE a\n") == route_a
    expect write_bytes("stranger", "", 1s).is_closed()
  })
}

// Loading an exercise. What comes after is in operations.tests, unfeed.tests and recovery.tests.
import ./exercise { Exercise, elm_street, elm_street_mail }

// Routes and stops

test "stops are numbered straight on from one route to the next" {
  var exercise = Exercise.new()
  expect exercise.ask("STOP 1 Elm St") == "ERR no-route begin a ROUTE first"
  expect exercise.ask("ROUTE north") == "OK route north"
  expect exercise.ask("stop  1 Elm   St ") == "OK stop 1 route north address 1 Elm St"
  expect exercise.ask("ROUTE south") == "OK route south"
  expect exercise.ask("STOP 2 Église") == "OK stop 2 route south address 2 Église"
}

test "stops behind a refused ROUTE are refused, and those before it still take letters" {
  var exercise = Exercise.new()
  exercise.tell(["ROUTE oak", "STOP 1 Oak St"])
  exercise.play("""
    > ROUTE elm street
    ERR usage ROUTE name (one word, up to 32 bytes)
    > STOP 1 Elm St
    ERR no-route begin a ROUTE first
    > LETTER 1 Oak St
    OK letter 1 stop 1 route oak address 1 Oak St
    > ROUTE elm
    OK route elm
    > STOP 1 Elm St
    OK stop 2 route elm address 1 Elm St
    """)
}

test "the latest route can be carried on, and an earlier one can't" {
  var exercise = Exercise.new()
  exercise.tell(["ROUTE oak", "STOP A", "ROUTE elm", "STOP B"])
  exercise.play("""
    > ROUTE oak
    ERR duplicate there's already a route with that name
    > STOP C
    ERR no-route begin a ROUTE first
    > ROUTE ELM
    OK route elm
    > ROUTE elm
    OK route elm
    > ROUT ash
    ERR unknown-command HELP lists the commands
    > STOP C
    OK stop 3 route elm address C
    """)
}

test "a ROUTE that's over the quota takes no stops, and the last route can still be carried on" {
  var exercise = Exercise.new()
  for number in 1..=1_000 { exercise.tell(["ROUTE walk{number}"]) }
  exercise.play("""
    > ROUTE more
    ERR quota an exercise can have at most 1000 routes
    > STOP A
    ERR no-route begin a ROUTE first
    > ROUTE WALK1000
    OK route walk1000
    > STOP A
    OK stop 1 route walk1000 address A
    """)
}

test "the latest route can't be carried on under too long a spelling, or once sorting has begun" {
  var exercise = Exercise.new()
  name = "w".repeat(31)
  expect exercise.ask("ROUTE {name}'") == "OK route {name}'"
  expect exercise.refusal("ROUTE {name}\u{2019}") == "usage"
  expect exercise.refusal("STOP A") == "no-route"
  exercise.tell(["ROUTE b", "STOP A", "LETTER A", "START"])
  expect exercise.refusal("ROUTE b") == "started"
}

// Mail

test "a letter has to be for a stop" {
  var empty = Exercise.new()
  expect empty.ask("MAIL 3 1") == "ERR no-stops add a STOP first"
  var exercise = elm_street(3)
  expect exercise.ask("LETTER 2 elm  st") == "OK letter 1 stop 2 route elm address 2 Elm St"
  expect exercise.refusal("LETTER 4 Elm St") == "unknown-address"
  expect exercise.ask("MAIL 5 1") == "OK letters 6"
}

test "MAIL makes its letters from all the stops, its seed and its share of flaws" {
  var exercise = elm_street(3), wanted = Mail.new()
  exercise.tell(["MAIL 30 7 50", "MAIL 200 8"])
  wanted.make_up(count: 30, stops: 3, seed: 7, flawed: 50)
  wanted.make_up(count: 200, stops: 3, seed: 8, flawed: 0)
  expect exercise.session.mail == wanted
}

test "mail that would go over the quota is refused whole" {
  var exercise = elm_street(3)
  refusal = "ERR quota an exercise can have at most 50000 letters"
  expect exercise.ask("MAIL 49999 1") == "OK letters 49999"
  expect exercise.ask("MAIL 2 1") == refusal
  expect exercise.ask("LETTER 1 Elm St").starts_with("OK letter 50000 ")
  expect exercise.ask("LETTER 1 Elm St") == refusal
}

test "a flaw needs a letter and a kind" {
  var exercise = elm_street_mail(9, [1])
  expect exercise.refusal(each("FLAW 0 jam1", "FLAW 2 jam1")) == "no-such-letter"
  expect exercise.refusal(each("FLAW 1 wet", "MAIL 1 1 101")) == "usage"
}

// The plan, and the end of loading

test "a plan gives each stop a bin for each pass" {
  var exercise = elm_street(3)
  expect exercise.ask("SETUP 2 5") == "OK bins 2 capacity 5"
  expect exercise.ask("PLAN") == """
    first-bin 1 second-bin 1 stop 1 route elm address 1 Elm St
    first-bin 2 second-bin 1 stop 2 route elm address 2 Elm St
    first-bin 1 second-bin 2 stop 3 route elm address 3 Elm St
    OK stops 3 of 4
    """
}

test "the stops of all the routes count against the bins, and more bins mend that" {
  var exercise = elm_street(16)
  expect exercise.ask("PLAN").ends_with("OK stops 16 of 16")
  exercise.tell(["ROUTE oak", "STOP 1 Oak St"])
  expect exercise.ask("PLAN")
    == "ERR too-many-stops 4 bins can tell 16 stops apart, and there are 17"
  exercise.tell(["SETUP 5 10"])
  expect exercise.ask("PLAN").ends_with("OK stops 17 of 25")
}

test "the feeder won't start on a plan that has too many stops" {
  var exercise = elm_street_mail(9, [1])
  exercise.tell(["STOP 5 Elm St"])
  exercise.play("""
    > START
    ERR too-many-stops 2 bins can tell 4 stops apart, and there are 5
    > SWEEP
    ERR not-started START the feeder first
    > SETUP 3 9
    OK bins 3 capacity 9
    > START
    OK feeder-empty
    """)
}

test "nothing can be loaded once sorting has begun, until a reset" {
  var exercise = elm_street_mail(9, [1])
  exercise.tell(["START"])
  line = each("ROUTE oak", "STOP 5 Elm St", "SETUP 3 3", "LETTER 1 Elm St", "MAIL 1 1")
  expect exercise.refusal(line) == "started"
  expect exercise.ask("RESET") == "OK reset"
  expect exercise.ask("START") == "ERR no-mail load some letters first"
}

test "a reset brings back 4 bins of 10" {
  var exercise = Exercise.new()
  exercise.tell(["SETUP 2 1", "RESET", "ROUTE a", "STOP A"])
  expect exercise.ask("PLAN").ends_with("\nOK stops 1 of 16")
  exercise.tell(["MAIL 11 1"])
  expect exercise.ask("START") == "full bin 1\nOK bin-full bin 1 feeder 1"
}

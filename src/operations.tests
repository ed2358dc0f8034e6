// Taking the mail through both passes, as a console sees it.
import ./exercise { Exercise, elm_street_mail }

test "two passes, with a bin that fills in the first" {
  var exercise = elm_street_mail(2, [4, 2, 3, 4, 1])
  exercise.play("""
    > START
    full bin 2
    OK bin-full bin 2 feeder 2
    > SWEEP 2
    tray 1 bin 2 letters 2
    OK swept 1
    > START
    full bin 1
    OK feeder-empty
    > SWEEP
    tray 2 bin 1 letters 2
    tray 3 bin 2 letters 1
    second-pass trays 3
    OK swept 2
    > FEED 2 1 3
    OK feeder 5
    > START
    full bin 1
    full bin 2
    OK bin-full bin 2 feeder 1
    > SWEEP
    shelf bin 1 letters 2
    shelf bin 2 letters 2
    OK swept 2
    > START
    OK feeder-empty
    > RESULT
    ERR unfinished both passes have to be run and swept first
    > SWEEP 2
    shelf bin 2 letters 3
    finished letters 5 batch 0
    OK swept 1
    > RESULT
    place 1 letter 5 stop 1 route elm address 1 Elm St
    place 2 letter 2 stop 2 route elm address 2 Elm St
    place 3 letter 3 stop 3 route elm address 3 Elm St
    place 4 letter 1 stop 4 route elm address 4 Elm St
    place 5 letter 4 stop 4 route elm address 4 Elm St
    OK letters 5 batch 0
    > START
    ERR finished both passes are over
    """)
}

test "a sweep needs a bin with letters in it" {
  var exercise = elm_street_mail(9, [1])
  exercise.tell(["START"])
  expect exercise.ask("SWEEP 0") == "ERR usage SWEEP [bin]"
  expect exercise.refusal("SWEEP 2") == "empty-bin"
  expect exercise.refusal("SWEEP 3") == "no-such-bin"
}

// Flaws

test "an unreadable letter is diverted, and so are both letters of a double" {
  var exercise = elm_street_mail(9, [1, 2, 3, 4, 1])
  exercise.tell(["FLAW 1 unreadable", "FLAW 2 double1", "FLAW 3 jam1", "FLAW 5 double2"])
  exercise.play("""
    > START
    rejected letter 1 unreadable
    rejected letter 2 doubled
    rejected letter 3 doubled
    OK feeder-empty
    > SWEEP
    tray 1 bin 1 letters 1
    tray 2 bin 2 letters 1
    second-pass trays 2
    OK swept 2
    > FEED 1 2
    OK feeder 2
    > START
    rejected letter 5 doubled
    rejected letter 4 doubled
    finished letters 0 batch 0
    OK feeder-empty
    """)
}

test "a letter can't be doubled if there's none behind it" {
  var exercise = elm_street_mail(9, [1])
  expect exercise.ask("FLAW 1 double1") == "OK letter 1 flaw double1"
  expect exercise.ask("START") == "OK feeder-empty"
}

test "a tray's last letter doubles with the next tray's first, if that's on the feeder" {
  var together = elm_street_mail(9, [1, 2])
  together.tell(["FLAW 1 double2", "START", "SWEEP", "FEED 1"])
  var apart = copy together
  expect apart.ask("START") == "OK feeder-empty"

  together.play("""
    > FEED 2
    OK feeder 2
    > START
    rejected letter 1 doubled
    rejected letter 2 doubled
    finished letters 0 batch 0
    OK feeder-empty
    """)
}

test "a jam holds up the feeder and the end of the pass until it's cleared" {
  var exercise = elm_street_mail(9, [1, 2, 3])
  exercise.tell(["FLAW 2 jam1", "FLAW 3 jam2"])
  exercise.play("""
    > START
    OK jam letter 2 feeder 1
    > START
    OK jam letter 2 feeder 1
    > CLEAR
    rejected letter 2 jammed
    OK cleared
    > CLEAR
    ERR no-jam there's nothing to clear
    """)
  exercise.tell(["START", "SWEEP", "FEED 1"])
  exercise.play("""
    > START
    OK jam letter 3 feeder 0
    > SWEEP
    shelf bin 1 letters 1
    OK swept 1
    > CLEAR
    rejected letter 3 jammed
    finished letters 1 batch 0
    OK cleared
    """)
}

test "clearing a jam can end the first pass" {
  var exercise = elm_street_mail(9, [1, 2])
  exercise.tell(["FLAW 2 jam1", "START", "SWEEP"])
  exercise.play("""
    > CLEAR
    rejected letter 2 jammed
    second-pass trays 1
    OK cleared
    > FEED 1
    OK feeder 1
    """)
}

// Trays and reruns

test "a FEED that names a wrong tray feeds none" {
  var exercise = elm_street_mail(9, [1, 2])
  exercise.tell(["START", "SWEEP"])
  expect exercise.ask("FEED 1 3") == "ERR no-such-tray tray 3 isn't on the rack"
  expect exercise.ask("FEED 1 2 1") == "ERR duplicate tray 1 can only be fed once"
  expect exercise.ask(each("FEED", "FEED 1 two")) == "ERR usage FEED tray [tray ...]"
  expect exercise.ask("FEED 1 2") == "OK feeder 2"
}

test "a misplaced tray is reported as it's fed, and spoils the order" {
  var exercise = elm_street_mail(9, [1, 2, 3])
  exercise.tell(["START", "SWEEP"])
  exercise.play("""
    > FEED 2
    misplaced tray 2 ahead-of 1
    OK feeder 1
    > FEED 1
    OK feeder 3
    """)
  exercise.tell(["START", "SWEEP"])
  exercise.play("""
    > RESULT
    place 1 letter 2 stop 2 route elm address 2 Elm St
    place 2 letter 1 stop 1 route elm address 1 Elm St
    place 3 letter 3 stop 3 route elm address 3 Elm St
    OK letters 3 batch 2
    """)
}

test "a misplaced tray that did no harm needs no rerun" {
  var exercise = elm_street_mail(9, [1, 4])
  exercise.tell(["START", "SWEEP", "FEED 2 1", "START", "SWEEP"])
  expect exercise.ask("BATCH") == "OK letters 2 batch 0"
}

test "routes that come out in the wrong order make a batch" {
  var exercise = Exercise.new()
  exercise.tell(["ROUTE a", "STOP A", "ROUTE b", "STOP B", "LETTER A", "LETTER B"])
  exercise.tell(["START", "SWEEP", "FEED 2 1", "START"])
  exercise.play("""
    > SWEEP
    shelf bin 1 letters 2
    finished letters 2 batch 2
    OK swept 1
    > BATCH
    place 1 letter 2 stop 2 route b address B
    place 2 letter 1 stop 1 route a address A
    OK letters 2 batch 2
    """)
}

test "the batch is run again, as often as it takes, and goes back into its gaps" {
  var exercise = elm_street_mail(9, [1, 2, 3, 4])
  exercise.tell(["FLAW 4 unreadable", "START"])
  expect exercise.refusal(each("BATCH", "RERUN")) == "unfinished"
  exercise.tell(["SWEEP", "FEED 2 1", "START", "SWEEP"])
  exercise.play("""
    > BATCH
    place 1 letter 2 stop 2 route elm address 2 Elm St
    place 2 letter 1 stop 1 route elm address 1 Elm St
    OK letters 3 batch 2
    > RERUN
    OK feeder 2
    """)
  exercise.tell(["START", "SWEEP", "FEED 2 1", "START"])
  expect exercise.ask("SWEEP").contains("finished letters 3 batch 2")

  exercise.tell(["RERUN", "START", "SWEEP", "FEED 1 2", "START", "SWEEP"])
  exercise.play("""
    > RESULT
    place 1 letter 1 stop 1 route elm address 1 Elm St
    place 2 letter 2 stop 2 route elm address 2 Elm St
    place 3 letter 3 stop 3 route elm address 3 Elm St
    OK letters 3 batch 0
    > RERUN
    ERR in-order there's nothing to run again
    """)
}

// Accounting for the letters

test "every letter is accounted for, wherever it is" {
  var exercise = elm_street_mail(1, [1, 2, 3, 4, 1])
  exercise.tell(["FLAW 3 unreadable", "FLAW 4 jam1"])
  expect exercise.ask("STATUS") == "OK loading stops 4 letters 5"
  expect exercise.ask("LETTERS").count("at feeder") == 5

  exercise.tell(["START", "SWEEP 1"])
  exercise.play("""
    > STATUS
    bin 1 letters 0
    bin 2 letters 1 full
    tray 1 bin 1 letters 1
    OK first-pass reruns 0 feeder 1 jam 1 bins 1 trays 1 shelves 0 rejects 1
    > LETTERS
    letter 1 at tray-1 stop 1 route elm address 1 Elm St
    letter 2 at bin-2 stop 2 route elm address 2 Elm St
    letter 3 at reject-unreadable stop 3 route elm address 3 Elm St
    letter 4 at jam stop 4 route elm address 4 Elm St
    letter 5 at feeder stop 1 route elm address 1 Elm St
    OK letters 5
    """)
}

test "the status recalls misplaced trays, and counts kept letters and rejects during a rerun" {
  var exercise = elm_street_mail(9, [1, 2, 3, 4])
  exercise.tell(["FLAW 4 unreadable", "START", "SWEEP", "FEED 2 1", "START", "SWEEP"])
  exercise.play("""
    > STATUS
    bin 1 letters 0
    bin 2 letters 0
    misplaced tray 2 ahead-of 1
    OK finished reruns 0 feeder 0 jam 0 bins 0 trays 0 shelves 3 rejects 1
    > RERUN
    OK feeder 2
    > STATUS
    bin 1 letters 0
    bin 2 letters 0
    OK first-pass reruns 1 feeder 2 jam 0 bins 0 trays 0 shelves 1 rejects 1
    """)
}

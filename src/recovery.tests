// Listing the rejects, and getting them to their carriers.
import ./exercise { Exercise, abc_exercise, each_space, elm_street_mail }

test "REJECTS lists the rejects by letter number at any time, and not a letter that's still jammed" {
  var exercise = elm_street_mail(9, [1, 2, 3, 4])
  exercise.tell(["FLAW 1 jam2", "FLAW 4 unreadable"])
  expect exercise.ask("REJECTS") == "OK rejects 0"
  exercise.tell(["START", "SWEEP", "FEED 2 1", "START"])
  expect exercise.ask("REJECTS").ends_with("OK rejects 1")

  exercise.tell(["CLEAR", "START", "SWEEP"])
  exercise.play("""
    > REJECTS
    letter 1 jammed stop 1 route elm address 1 Elm St
    letter 4 unreadable stop 4 route elm address 4 Elm St
    OK rejects 2
    """)
}

// REFEED and KEY

test "both letters of a double are refed, in the order named" {
  var exercise = abc_exercise()
  expect exercise.ask("REJECTS") == "OK rejects 0"
  expect exercise.refusal(each("REFEED 1", "FILE", "FILE 1")) == "not-started"
  exercise.tell(["FLAW 1 double1", "START"])
  exercise.play("""
    > REJECTS
    letter 1 doubled stop 3 route elm address C
    letter 2 doubled stop 2 route elm address B
    OK rejects 2
    > REFEED 2 1
    OK feeder 2
    """)
  exercise.finish()
  expect exercise.finished_ids() == [3, 4, 2, 1]
  expect exercise.ask("RESULT").ends_with("\nOK letters 4 batch 0")
}

test "a jammed letter is refed once it's cleared, and a refused REFEED feeds none" {
  var exercise = abc_exercise(flaws: ["1 jam1"])
  expect exercise.ask("START") == "OK jam letter 1 feeder 3"
  expect exercise.refusal("REFEED 1") == "not-reject"
  exercise.tell(["CLEAR"])
  expect exercise.refusal("REFEED 1 1") == "duplicate"
  expect exercise.refusal("REFEED 1 9") == "not-reject"
  expect exercise.refusal("FILE") == "unfinished"
  exercise.play("""
    > REFEED 1
    OK feeder 4
    > START
    OK feeder-empty
    > REJECTS
    OK rejects 0
    """)
}

test "REFEED's letters are checked in the order named" {
  var exercise = abc_exercise(flaws: ["1 unreadable"])
  exercise.tell(["START"])
  expect exercise.refusal(each("REFEED 1 9", "REFEED 1 1")) == "wrong-kind"
  expect exercise.refusal(each("REFEED 9 1", "REFEED 0 0")) == "not-reject"
  expect exercise.refusal(each("REFEED", "REFEED 1 two")) == "usage"
}

test "a letter can be refed while a jam or a full bin has stopped the feeder" {
  var jammed = abc_exercise(flaws: ["1 double1", "3 jam1"])
  expect jammed.ask("START").ends_with("OK jam letter 3 feeder 1")
  expect jammed.ask("REFEED 1") == "OK feeder 2"

  var full = abc_exercise(flaws: ["1 jam1"], capacity: 1)
  full.tell(["START", "CLEAR"])
  expect full.ask("START").ends_with("OK bin-full bin 2 feeder 1")
  expect full.ask("REFEED 1") == "OK feeder 2"
}

test "a letter that was carried off keeps its own flaw, even if that's to double" {
  var exercise = abc_exercise(flaws: ["1 double1", "2 double1"])
  exercise.tell(["START", "REFEED 2 1"])
  exercise.play("""
    > START
    rejected letter 2 doubled
    rejected letter 1 doubled
    OK feeder-empty
    > REFEED 1 2
    OK feeder 2
    > START
    OK feeder-empty
    """)
}

test "an unreadable letter that a double carried off is refed, rejected again and then keyed" {
  var exercise = abc_exercise(flaws: ["2 double1", "3 unreadable"])
  expect exercise.ask("START")
    == "rejected letter 2 doubled\nrejected letter 3 doubled\nOK feeder-empty"
  expect exercise.refusal("KEY 3 A") == "wrong-kind"
  exercise.play("""
    > REFEED 3 2
    OK feeder 2
    > START
    rejected letter 3 unreadable
    OK feeder-empty
    > REJECTS
    letter 3 unreadable stop 1 route elm address A
    OK rejects 1
    """)
  expect exercise.refusal("REFEED 3") == "wrong-kind"
  expect exercise.refusal("KEY 3 B") == "wrong-address"
  expect exercise.ask("KEY 3 a") == "OK feeder 1"
  exercise.finish()
  expect exercise.finished_ids() == [3, 4, 2, 1]
}

test "KEY's address is checked last, and is matched as LETTER's is" {
  var exercise = elm_street_mail(9, [1, 2])
  exercise.tell(["FLAW 1 unreadable"])
  wrong = each<Text>("2 Elm St", "9 Elm St", "x".repeat(101), "1 Elm St\u{1b}")
  expect exercise.refusal("KEY 1 {wrong}") == "not-started"
  exercise.tell(["START"])
  expect exercise.refusal("KEY 2 {wrong}") == "not-reject"
  expect exercise.refusal("KEY 1 {wrong}") == "wrong-address"
  expect exercise.refusal(each("KEY", "KEY 1", "KEY one 1 Elm St")) == "usage"
  expect exercise.ask("key 1 1{each_space()}ELM  st ") == "OK feeder 1"
}

test "a keyed letter stays readable if a double then carries it off" {
  var exercise = abc_exercise(flaws: ["1 unreadable", "3 jam1", "4 double1"])
  exercise.tell(["START", "KEY 1 C", "CLEAR"])
  exercise.play("""
    > START
    rejected letter 4 doubled
    rejected letter 1 doubled
    OK feeder-empty
    > REFEED 1
    OK feeder 1
    > START
    OK feeder-empty
    """)
}

test "it's too late to refeed or key in the second pass, after it, and in a rerun" {
  var exercise = abc_exercise(flaws: ["4 jam1"])
  exercise.tell(["START", "CLEAR", "SWEEP"])
  expect exercise.refusal(each("REFEED 4", "REFEED 9", "KEY 4 B")) == "too-late"
  exercise.tell(["FEED 2 1", "START", "SWEEP"])
  line = each("REFEED 4", "KEY 4 B")
  expect exercise.refusal(line) == "too-late"
  exercise.tell(["RERUN"])
  expect exercise.refusal(line) == "too-late"
}

// FILE

test "rejects from the second pass are filed, and given their places once all are in" {
  var exercise = abc_exercise(flaws: ["3 double2"])
  exercise.tell(["START", "SWEEP", "FEED 1 2"])
  expect exercise.ask("START")
    == "rejected letter 3 doubled\nrejected letter 2 doubled\nOK feeder-empty"
  expect exercise.refusal("REFEED 2") == "too-late"
  exercise.tell(["SWEEP"])
  expect exercise.refusal("FILE 2 2 9") == "duplicate"
  expect exercise.refusal(each("FILE 2 9 2", "FILE 1 1")) == "not-reject"
  expect exercise.refusal("FILE 2 three") == "usage"
  exercise.play("""
    > FILE 2 3
    filed letter 2 place 3
    filed letter 3 place 1
    OK letters 4 rejects 0
    > LETTERS
    letter 1 at shelf stop 3 route elm address C
    letter 2 at shelf-by-hand stop 2 route elm address B
    letter 3 at shelf-by-hand stop 1 route elm address A
    letter 4 at shelf stop 2 route elm address B
    OK letters 4
    """)
  expect exercise.finished_ids() == [3, 4, 2, 1]
  expect exercise.refusal("FILE") == "no-rejects"
  expect exercise.refusal("FILE 2") == "not-reject"
}

test "a jammed letter has to be filed if clearing it ends the first pass" {
  var exercise = Exercise.new()
  exercise.tell(["ROUTE a", "STOP A", "LETTER A", "LETTER A", "FLAW 2 unreadable", "FLAW 2 jam1"])
  expect exercise.ask("START") == "OK jam letter 2 feeder 0"
  exercise.tell(["SWEEP", "CLEAR"])
  expect exercise.refusal("REFEED 2") == "too-late"
  exercise.tell(["FEED 1", "START", "SWEEP"])
  expect exercise.ask("FILE") == "filed letter 2 place 2\nOK letters 2 rejects 0"
}

test "nothing is filed until a rerun has put the mail in order" {
  var exercise = abc_exercise(flaws: ["4 unreadable"])
  exercise.tell(["START", "SWEEP", "FEED 2 1", "START"])
  expect exercise.ask("SWEEP").contains("\nfinished letters 3 batch 2\n")
  expect exercise.refusal(each("FILE 4", "FILE 9", "FILE")) == "out-of-order"
  exercise.tell(["RERUN"])
  expect exercise.refusal("KEY 4 B") == "too-late"
  expect exercise.refusal("FILE 4") == "unfinished"
  exercise.finish()
  expect exercise.ask("FILE") == "filed letter 4 place 3\nOK letters 4 rejects 0"
  expect exercise.finished_ids() == [3, 2, 4, 1]
  expect exercise.ask("STATUS")
    .ends_with("\nOK finished reruns 1 feeder 0 jam 0 bins 0 trays 0 shelves 4 rejects 0")
}

test "mail that was all rejected is filed, a little at a time" {
  var exercise = abc_exercise(flaws: ["1 double1", "3 double1"])
  expect exercise.ask("START").contains("\nfinished letters 0 batch 0\n")
  expect exercise.refusal("REFEED 1") == "too-late"
  exercise.play("""
    > FILE 4
    filed letter 4 place 1
    OK letters 1 rejects 3
    > FILE
    filed letter 1 place 4
    filed letter 2 place 3
    filed letter 3 place 1
    OK letters 4 rejects 0
    > BATCH
    OK letters 4 batch 0
    """)
  expect exercise.refusal("RERUN") == "in-order"
}

test "a misplaced tray that did no harm doesn't hold up filing, and is still recalled" {
  var exercise = elm_street_mail(9, [1, 4, 2])
  exercise.tell(["FLAW 3 unreadable", "START", "SWEEP", "FEED 2 1", "START", "SWEEP"])
  expect exercise.ask("FILE 3") == "filed letter 3 place 2\nOK letters 3 rejects 0"
  expect exercise.ask("STATUS").contains("\nmisplaced tray 2 ahead-of 1\n")
}

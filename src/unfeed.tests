// Taking trays back off the feeder, as a console sees it.
import ./exercise { Exercise, abc_exercise, elm_street_mail, four_waiting_trays }

test "a misplaced tray is taken back, and fed again in its turn" {
  var exercise = abc_exercise()
  exercise.tell(["START", "SWEEP"])
  exercise.play("""
    > FEED 2
    misplaced tray 2 ahead-of 1
    OK feeder 2
    > UNFEED 2
    tray 2 bin 2 letters 2
    OK feeder 0
    """)
  expect not exercise.ask("STATUS").contains("misplaced")
  expect exercise.ask("LETTERS").contains("\nletter 2 at tray-2 stop 2 route elm address B\n")
  expect exercise.ask("FEED 1 2") == "OK feeder 4"
  exercise.tell(["START", "SWEEP"])
  expect exercise.finished_ids() == [3, 2, 4, 1]
}

test "trays go back by bin, and not by number" {
  var exercise = Exercise.new()
  exercise.tell(["SETUP 2 1", "ROUTE a", "STOP A", "STOP B"])
  exercise.tell(["LETTER B", "LETTER B", "LETTER A", "START"])
  expect exercise.ask("SWEEP") == "tray 1 bin 2 letters 1\nOK swept 1"
  exercise.tell(["START"])
  exercise.play("""
    > SWEEP
    tray 2 bin 1 letters 1
    tray 3 bin 2 letters 1
    second-pass trays 3
    OK swept 2
    > FEED 1 2 3
    misplaced tray 1 ahead-of 2
    OK feeder 3
    > UNFEED 1
    tray 1 bin 2 letters 1
    OK feeder 2
    > FEED 1
    OK feeder 3
    """)
}

test "UNFEED checks the stage and then each tray, and the trays go back to their old places" {
  var exercise = abc_exercise()
  expect exercise.refusal(each("UNFEED", "UNFEED 1 two")) == "usage"
  expect exercise.refusal("UNFEED 1") == "not-started"
  exercise.tell(["START"])
  expect exercise.refusal("UNFEED 1") == "first-pass"
  exercise.tell(["SWEEP"])
  expect exercise.refusal("UNFEED 1") == "not-fed"
  exercise.tell(["FEED 1 2"])
  expect exercise.refusal(each("UNFEED 2 2", "UNFEED 2 2 9")) == "duplicate"
  expect exercise.refusal(each("UNFEED 2 9", "UNFEED 2 9 2", "UNFEED 0 0")) == "not-fed"
  exercise.play("""
    > UNFEED 2 1
    tray 2 bin 2 letters 2
    tray 1 bin 1 letters 2
    OK feeder 0
    > STATUS
    bin 1 letters 0
    bin 2 letters 0
    tray 1 bin 1 letters 2
    tray 2 bin 2 letters 2
    OK second-pass reruns 0 feeder 0 jam 0 bins 0 trays 4 shelves 0 rejects 0
    """)
}

test "a rerun's trays can be taken back, and the run before it is forgotten" {
  var exercise = abc_exercise()
  exercise.tell(["START", "SWEEP", "FEED 2 1", "START"])
  expect exercise.ask("SWEEP").contains("\nfinished letters 4 batch 2\n")
  exercise.tell(["RERUN", "START", "SWEEP"])
  expect exercise.refusal("UNFEED 2") == "not-fed"
  exercise.tell(["FEED 2 1"])
  expect exercise.ask("UNFEED 2") == "tray 2 bin 2 letters 1\nOK feeder 1"
  expect exercise.ask("FEED 2") == "OK feeder 2"
  exercise.tell(["START", "SWEEP"])
  expect exercise.finished_ids() == [3, 4, 2, 1]
  expect exercise.ask("RESULT").ends_with("\nOK letters 4 batch 0")
}

// Which trays have begun

test "a tray that has been run can't be taken back, and keeps its report" {
  var exercise = abc_exercise()
  exercise.tell(["START", "SWEEP", "FEED 2", "START"])
  expect exercise.refusal("UNFEED 2") == "tray-begun"
  expect exercise.ask("STATUS").contains("\nmisplaced tray 2 ahead-of 1\n")
  exercise.tell(["FEED 1", "START", "SWEEP"])
  expect exercise.refusal("UNFEED 1") == "finished"
}

test "during a jam, the tray behind the one that jammed can be taken back" {
  var exercise = abc_exercise(flaws: ["1 jam2"])
  exercise.tell(["START", "SWEEP", "FEED 1 2"])
  expect exercise.ask("START") == "OK jam letter 1 feeder 3"
  expect exercise.refusal("UNFEED 2 1") == "tray-begun"
  expect exercise.ask("UNFEED 2") == "tray 2 bin 2 letters 2\nOK feeder 1"
  exercise.tell(["CLEAR", "FEED 2", "START", "SWEEP"])
  expect exercise.finished_ids() == [3, 2, 4]
}

test "a tray has begun if a double carried its first letter off" {
  var exercise = elm_street_mail(2, [1, 1, 3, 4, 2])
  exercise.tell(["FLAW 3 double2", "START", "SWEEP", "START", "SWEEP", "FEED 1 2 3"])
  expect exercise.ask("START").ends_with("letter 4 doubled\nfull bin 1\nOK bin-full bin 1 feeder 1")
  expect exercise.refusal("UNFEED 3") == "tray-begun"
}

test "a tray hasn't begun if its first letter is waiting for a full bin" {
  var exercise = elm_street_mail(1, [1, 2])
  exercise.tell(["START", "SWEEP", "FEED 1 2"])
  expect exercise.ask("START").ends_with("OK bin-full bin 1 feeder 1")
  expect exercise.refusal("UNFEED 1") == "tray-begun"
  expect exercise.ask("UNFEED 2") == "tray 2 bin 2 letters 1\nOK feeder 0"
}

// The reports that UNFEED makes

test "a tray that's left ahead of one that was taken back is reported at once" {
  var exercise = abc_exercise()
  exercise.tell(["START", "SWEEP", "FEED 1 2"])
  exercise.play("""
    > UNFEED 1
    tray 1 bin 1 letters 2
    misplaced tray 2 ahead-of 1
    OK feeder 2
    """)

  var heedless = copy exercise
  expect heedless.ask("FEED 1") == "OK feeder 4"
  heedless.tell(["START", "SWEEP"])
  expect heedless.finished_ids() == [2, 4, 3, 1]
  expect heedless.ask("STATUS").contains("\nmisplaced tray 2 ahead-of 1\n")

  exercise.tell(["UNFEED 2", "FEED 1 2", "START", "SWEEP"])
  expect exercise.finished_ids() == [3, 2, 4, 1]
  expect not exercise.ask("STATUS").contains("misplaced")
}

test "UNFEED blames no tray that it takes back, that's in sequence or that has a report" {
  (fed, taken) = each(("1 4 2 3", "1 2 3"), ("1 4", "1"), ("1 4 2 3", "3"), ("2 3 1 4", "1"))
  var exercise = four_waiting_trays()
  exercise.tell(["FEED {fed}"])
  reports = exercise.ask("STATUS").count("misplaced")
  expect not exercise.ask("UNFEED {taken}").contains("misplaced")
  expect exercise.ask("STATUS").count("misplaced") == reports
}

test "UNFEED's report names the tray that's due once all those named are back" {
  var exercise = four_waiting_trays()
  exercise.tell(["FEED 4 1 2 3"])
  expect exercise.ask("UNFEED 2 4 1").ends_with("\nmisplaced tray 3 ahead-of 1\nOK feeder 1")
}

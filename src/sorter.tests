import ./mail { letters_for }

type Stop = Int where 0 <= it < 9
type SmallCapacity = Int where 1 <= it <= 4

// Three bins, and a letter for each of these stops.
fn sorter_for(stops: [Stop], capacity: Capacity) -> Sorter {
  Sorter(Plan(3, 9), capacity, letters_for(stops.map(stop => Size(stop))), Map())
}

// Runs the feeder until it's empty, sweeping each bin that stops it, and then the rest.
fn Sorter.run_pass(edit self) {
  while @start() is :bin_full(bin) { _ = @sweep(bin) }
  for bin in 0..3 {
    if not @bins[bin].is_empty() { _ = @sweep(bin) }
  }
}

test "trays that are fed in bin order give walking order" (
  stops: List<Stop>,
  capacity: SmallCapacity,
) {
  var sorter = sorter_for(stops, capacity)
  loaded = sorter.feeder.map(letter => letter)
  sorter.run_pass()
  expect sorter.try_second_pass()
  for tray in sorter.rack.sorted_by(tray => tray.bin) { _ = sorter.feed_tray(tray.number) }
  sorter.run_pass()
  expect sorter.is_finished()
  expect sorter.output() == loaded.sorted_by(letter => letter.stop)
}

test "a letter for a full bin waits on the feeder" {
  var sorter = sorter_for([0, 3, 1, 6, 2], 2)
  expect sorter.start() == :bin_full(0)
  expect sorter.start() == :bin_full(0)
  expect sorter.feeder.map(letter => letter.id) == [4, 5]
  expect sorter.sweep(0) == :tray
  expect sorter.start() == :out_of_mail
}

test "no tray can be fed until the first pass is over" {
  var sorter = sorter_for([0, 1], 2)
  _ = sorter.start()
  _ = sorter.sweep(0)
  expect not sorter.try_second_pass()
  expect sorter.feed_tray(1) fails :first_pass_unfinished

  _ = sorter.sweep(1)
  expect sorter.try_second_pass()
  _ = sorter.feed_tray(1)
  expect sorter.feed_tray(1) fails :no_such_tray(1)
}

test "a tray is misplaced if one from a lower bin is still on the rack" {
  (order, blamed) = each<(List<Int>, List<(Int, Int)>)>(
    ([1, 2, 3], []),
    ([1, 3, 2], [(3, 2)]),
    ([3, 1, 2], [(3, 1)]),
    ([2, 3, 1], [(2, 1), (3, 1)]),
  )
  var sorter = sorter_for([0, 1, 2], 4)
  sorter.run_pass()
  _ = sorter.try_second_pass()
  for number in order { _ = sorter.feed_tray(number) }
  expect sorter.misplaced.map(misplaced => (Int(misplaced.tray), Int(misplaced.due))) == blamed
}

test "one bin's trays can go back in either order" {
  var sorter = sorter_for([6, 3, 0], 2)
  sorter.run_pass()
  _ = sorter.try_second_pass()
  for number in each([1, 2], [2, 1]) { _ = sorter.feed_tray(number) }
  sorter.run_pass()
  expect sorter.misplaced.is_empty()
  expect sorter.output().map(letter => letter.stop) == [0, 3, 6]
}

import ./mail { letters_for }

fn batch_ids(stops: [Size]) -> List<Size> {
  pull(letters_for(stops)).batch.map(letter => letter.id)
}

expect batch_ids([]) == []
expect batch_ids([0, 0, 1, 5]) == []
expect batch_ids([0, 2, 1, 3]) == [2, 3]
expect batch_ids([2, 1, 0]) == [1, 3]
expect batch_ids([1, 1, 1, 0]) == [1, 4]

// Whether it would put the mail in order to sort just the places whose bits are set.
fn is_mended_by(stops: [Size], chosen: Int) -> Bool {
  places = List.filled_by(stops.size, i => i).filter(i => ((chosen >> i) & 1) == 1)
  sorted = places.map(place => stops[place]).sorted()
  var mended = copy stops
  for at, place in places { mended[place] = sorted[at] }
  mended.is_sorted()
}

test "for any five letters to four stops, the batch mends the order and no smaller one would" {
  for code in 0..1024 {
    stops = List.filled_by<Size>(5, i => (code >> (2 * i)) & 3)
    mail = letters_for(stops)
    pulled = pull(mail)
    mended = put_back(pulled.kept, pulled.batch.sorted_by(letter => letter.stop))
    expect mended.map(letter => letter.stop).is_sorted()
    expect mended.sorted_by(letter => letter.id) == mail

    for chosen in 0..32 {
      if is_mended_by(stops, chosen) { expect u8(chosen).count_ones() >= pulled.batch.size }
    }
  }
}

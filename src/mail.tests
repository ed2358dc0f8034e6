// A letter for each of these stops, numbered from 1.
pub fn letters_for(stops: [Size]) -> List<Letter> {
  List.filled_by(stops.size, i => Letter { id: i + 1, stop: stops[i] })
}

fn made_up(count: Size, stops: Size, seed: Int) -> List<Letter> {
  var mail = Mail.new()
  mail.make_up(count, stops, seed, 0)
  mail.letters
}

test "made-up mail follows its seed, and goes to every stop and no others" {
  expect made_up(200, 5, 7) == made_up(200, 5, 7)
  expect made_up(200, 5, 7) != made_up(200, 5, 8)
  expect Set.of(made_up(200, 5, 7).map(letter => letter.stop)) == Set.of<Size>([0, 1, 2, 3, 4])
}

test "about the share of letters that was asked for is flawed" {
  (percent, least, most) = each((0, 0, 0), (10, 70, 130), (100, 1000, 1000))
  var mail = Mail.new()
  mail.make_up(1000, 5, 7, percent)
  expect least <= mail.flaws.size <= most
}

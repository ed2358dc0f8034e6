// Finds the letters that have to be run again. They're pulled from the finished mail, sorted by
// themselves, and put back into the gaps that they left.
import ./mail { Letter }

// The finished mail with its batch pulled out.
pub data Pulled {
  kept: List<Letter?>,  // The letter in each place, or none for a gap.
  batch: List<Letter>,
}

// Pulls each letter that stands where another stop's letter belongs.
pub fn pull(mail: [Letter]) -> Pulled {
  wanted = mail.map(letter => letter.stop).sorted()
  var kept = List<Letter?>(), batch = List<Letter>()
  for place, letter in mail {
    if letter.stop == wanted[place] {
      kept.push(letter)
    } else {
      kept.push(none)
      batch.push(letter)
    }
  }

  Pulled { kept, batch }
}

// Fills the gaps from first to last.
pub fn put_back(kept: [Letter?], batch: [Letter]) -> List<Letter> {
  require batch.size == kept.count(place => place is none)

  var mail = List<Letter>(), used = 0
  for place in kept {
    if place is some(letter) {
      mail.push(letter)
    } else {
      mail.push(batch[used])
      used += 1
    }
  }

  mail
}

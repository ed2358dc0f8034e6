// Finds the letters that have to be run again. They're pulled from the finished mail, sorted by
// themselves, and put back into the gaps that they left.
part proofs/batch

import ./mail { Letter, in_walking_order }

// The finished mail with its batch pulled out.
pub data Pulled {
  kept: List<Letter?>,  // The letter in each place, or none for a gap.
  batch: List<Letter>,
}

// The stop that belongs in each place.
spec fn wanted_stops(mail: [Letter]) -> [Size] { mail.map(letter => letter.stop).sorted() }

pub spec fn gaps(kept: [Letter?]) -> Int { kept.count(place => place is none) }

// The items that stand where `kept` has a gap.
pub spec fn at_gaps<T: Exact>(kept: [Letter?], items: [T]) -> [T] {
  claim if kept.size <= items.size { result.size == gaps(kept) }

  if kept.size == 0 { return [] }
  last = kept.size - 1
  earlier = at_gaps(kept[..last], items)
  if kept[last] is none and last < items.size { earlier + [items[last]] } else { earlier }
}

// Whether `kept` has just those letters of the mail that stand where their stop belongs.
pub spec fn is_kept_from(kept: [Letter?], mail: [Letter]) -> Bool {
  kept.size == mail.size and every place in 0..mail.size {
    kept[place]
      == if mail[place].stop == wanted_stops(mail)[place] { some(mail[place]) } else { none }
  }
}

// Pulls each letter that stands where another stop's letter belongs.
pub fn pull(mail: [Letter]) -> Pulled {
  claim is_kept_from(result.kept, mail) and result.batch.size == gaps(result.kept)
  claim (result.batch.size == 0) == in_walking_order(mail)
  claim every letter: Letter {
    result.kept.count_of(letter) + result.batch.count_of(letter) == mail.count_of(letter)
  }

  claim result.batch == at_gaps(result.kept, mail)

  wanted = mail.map(letter => letter.stop).sorted()
  prove if in_walking_order(mail) { mail.map(letter => letter.stop) == wanted }

  var kept = List<Letter?>(), batch = List<Letter>()
  for place, letter in mail {
    invariant kept.size == place and batch.size == gaps(kept)
    invariant every p in 0..place {
      kept[p] == if mail[p].stop == wanted[p] { some(mail[p]) } else { none }
    }

    invariant every other: Letter {
      kept.count_of(other) + batch.count_of(other) == mail[..place].count_of(other)
    }

    if letter.stop == wanted[place] {
      kept.push(letter)
    } else {
      kept.push(none)
      batch.push(letter)
    }
  }

  Pulled { kept, batch }
}

// Fills the gaps from first to last.
pub fn put_back(kept: [Letter?], batch: [Letter]) -> List<Letter> {
  require batch.size == kept.count(place => place is none)
  proved require batch.size == gaps(kept)
  claim result.size == kept.size and at_gaps(kept, result) == batch
  claim every place in 0..kept.size { kept[place] is none or kept[place] == result[place] }
  claim every letter: Letter {
    result.count_of(letter) == kept.count_of(letter) + batch.count_of(letter)
  }

  var mail = List<Letter>(), used = 0
  for at, place in kept {
    invariant mail.size == at and used == gaps(kept[..at])
    invariant at_gaps(kept[..at], mail) == batch[..used]
    invariant every letter: Letter {
      mail.count_of(letter) == kept[..at].count_of(letter) + batch[..used].count_of(letter)
    }

    if place is some(letter) {
      mail.push(letter)
    } else {
      mail.push(batch[used])
      used += 1
    }
  }

  mail
}

// If the batch comes back in walking order, so is all the mail.
pub proof fn rerun_mends_order(mail: [Letter], kept: [Letter?], again: [Letter]) {
  require is_kept_from(kept, mail)
  require is_permutation(again, at_gaps(kept, mail)), in_walking_order(again)
  claim if put_back(kept, again) returns mended { in_walking_order(mended) }

  // The batch has just the stops that its gaps want, and those are in order too. So each gap gets
  // a letter for the stop that it wants.
  wanted = wanted_stops(mail)
  stops = mail.map(letter => letter.stop)
  again_stops = again.map(letter => letter.stop)
  gaps_hold_the_difference(kept, stops, wanted)
  at_gaps_of_stops(kept, mail)
  prove is_permutation(at_gaps(kept, stops), at_gaps(kept, wanted))
  at_gaps_ascend(kept, wanted)
  only_one_order(again_stops, at_gaps(kept, wanted))
  if put_back(kept, again) returns mended {
    same_at_gaps(kept, mended.map(letter => letter.stop), wanted)
    prove every place in 0..mail.size { mended[place].stop == wanted[place] }
  }
}

// However the mail is put in walking order, each letter of the batch has to give up its place.
pub proof fn no_smaller_batch_would_do(mail: [Letter], mended: [Letter]) {
  require is_permutation(mended, mail), in_walking_order(mended)
  claim if pull(mail) returns pulled {
    every place in 0..mail.size {
      pulled.kept[place] is not none or mended[place] != mail[place]
    }
  }

  only_one_order(mended.map(letter => letter.stop), wanted_stops(mail))
}

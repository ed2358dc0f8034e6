// Moves rejects to the letters that were filed by hand. Job decides when that's allowed.
part of sorter

// Whether each of these letters is a reject, and is named once.
pub spec fn Sorter.can_file(self, ids: [Int]) -> Bool {
  every j, id in ids {
    (any reject in @rejects { reject.letter.id == id }) and not ids[..j].has(id)
  }
}

// Whether just these rejects have been filed, in this order.
pub spec fn Sorter.has_filed(self, earlier: Sorter, ids: [Int]) -> Bool {
  @filed.map(letter => Int(letter.id)) == earlier.filed.map(letter => Int(letter.id)) + ids
    and every reject in earlier.rejects { @rejects.has(reject) or ids.has(reject.letter.id) }
}

pub fn Sorter.file(edit self, ids: [Int]) {
  claim if fails { identical(self, old self) }
  claim succeeds == (old self).can_file(ids)
  claim if succeeds { @has_filed(old self, ids) }
  claim every reject in @rejects { (old @rejects).has(reject) }
  claim identical(self, Sorter { ..old self, rejects: @rejects, filed: @filed })

  // This works on a copy, so that a refusal files none of them.
  var named = List<Letter>(), left = copy @rejects
  for at, id in ids {
    invariant @can_file(ids[..at])
    invariant named.map(letter => Int(letter.id)) == ids[..at]
    invariant every reject in left { @rejects.has(reject) }
    invariant every reject in @rejects { left.has(reject) or ids[..at].has(reject.letter.id) }
    invariant every letter: Letter {
      named.count_of(letter) + times_rejected(left, letter) == times_rejected(@rejects, letter)
    }

    if ids[..at].has(id) { fail Refusal.letter_named_twice(id) }
    named.push(left.remove(find_reject(left, id)).letter)
  }

  @filed.append(named)
  @rejects = left
}

// Files the rejects by letter number.
pub fn Sorter.file_all(edit self) {
  claim if fails { identical(self, old self) }
  claim succeeds == (old @rejects.size > 0)
  claim identical(self, Sorter { ..old self, rejects: [], filed: @filed })

  if @rejects.is_empty() { fail Refusal.no_rejects }
  @filed.append(@rejects.map(reject => reject.letter).sorted_by(letter => letter.id))
  @rejects.clear()
}

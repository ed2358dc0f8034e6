// The terms for saying which letters are diverted. They spell out what each flaw does, and don't
// read Flaw's columns or call Sorter.mishap, so that a slip in those breaks a proof.
part of sorter

spec fn is_unreadable(flaws: Map<Size, Flaw>, letter: Letter) -> Bool {
  flaws.get(letter.id) is some(:unreadable)
}

spec fn jams(flaws: Map<Size, Flaw>, pass: Pass, letter: Letter) -> Bool {
  (pass, flaws.get(letter.id)) is (:first, some(:jam1)) | (:second, some(:jam2))
}

spec fn doubles(flaws: Map<Size, Flaw>, pass: Pass, letter: Letter) -> Bool {
  (pass, flaws.get(letter.id)) is (:first, some(:double1)) | (:second, some(:double2))
}

// The rejects that these letters make, if they're fed with none behind them.
spec fn diverted(flaws: Map<Size, Flaw>, pass: Pass, feeder: [Letter]) -> [Reject] {
  letter = feeder.first() else return []
  if doubles(flaws, pass, letter) and feeder.size > 1 {
    return [Reject { letter, mishap: :doubled }, Reject { letter: feeder[1], mishap: :doubled }]
      + diverted(flaws, pass, feeder[2..])
  }

  later = diverted(flaws, pass, feeder[1..])
  if is_unreadable(flaws, letter) { return [Reject { letter, mishap: :unreadable }] + later }
  if jams(flaws, pass, letter) { return [Reject { letter, mishap: :jammed }] + later }
  later
}

// What the rejects will be once the feeder has run out and every jam has been cleared.
spec fn Sorter.rejects_due(self) -> [Reject] {
  coming = diverted(@flaws, @pass, @feeder.items())
  if @jam is some(letter) {
    return @rejects + [Reject { letter, mishap: :jammed }] + coming
  }

  @rejects + coming
}

// Whether the reject at this position is a letter that doubles, and the next is the one it took.
spec fn begins_double(flaws: Map<Size, Flaw>, rejects: [Reject], at: Int) -> Bool {
  0 <= at < rejects.size - 1
    and flaws.get(rejects[at].letter.id) is some(:double1 | :double2)
    and rejects[at].mishap is :doubled
    and rejects[at + 1].mishap is :doubled
}

pub spec fn have_true_reasons(flaws: Map<Size, Flaw>, rejects: [Reject]) -> Bool {
  every at, reject in rejects {
    match reject.mishap {
      :unreadable => is_unreadable(flaws, reject.letter)
      :jammed => flaws.get(reject.letter.id) is some(:jam1 | :jam2)
      :doubled => begins_double(flaws, rejects, at) or begins_double(flaws, rejects, at - 1)
    }
  }
}

// Whether a letter can be read, and won't have jammed by the end of this pass.
pub spec fn gets_through(flaws: Map<Size, Flaw>, pass: Pass, letter: Letter) -> Bool {
  not (is_unreadable(flaws, letter) or jams(flaws, :first, letter) or jams(flaws, pass, letter))
}

pub spec fn all_get_through(flaws: Map<Size, Flaw>, pass: Pass, letters: [Letter]) -> Bool {
  every letter in letters { gets_through(flaws, pass, letter) }
}

// Whatever is ahead of it, a letter that doubles is diverted unless it's the last on the feeder.
pub proof fn no_double_slips_through(
  flaws: Map<Size, Flaw>,
  pass: Pass,
  feeder: [Letter],
  at: Size,
) {
  require at < feeder.size - 1, doubles(flaws, pass, feeder[at])
  claim diverted(flaws, pass, feeder).has(Reject { letter: feeder[at], mishap: :doubled })

  taken = if doubles(flaws, pass, feeder[0]) { 2 } else { 1 }
  if at >= taken {
    no_double_slips_through(flaws, pass, feeder[taken..], at - taken)
  }
}

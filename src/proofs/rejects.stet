// The terms for saying which letters are diverted. They spell out what each flaw does, and don't
// read Flaw's columns or call Sorter.mishap, so that a slip in those breaks a proof.
part of sorter

spec fn is_unreadable(flaws: Map<Size, Flaw>, letter: Letter) -> Bool {
  flaws.get(letter.id) is some(:unreadable)
}

spec fn jams(flaws: Map<Size, Flaw>, pass: Pass, letter: Letter) -> Bool {
  (pass, flaws.get(letter.id)) is (:first, some(:jam1)) | (:second, some(:jam2))
}

spec fn doubles(flaws: Map<Size, Flaw>, pass: Pass, letter: Letter) -> Bool {
  (pass, flaws.get(letter.id)) is (:first, some(:double1)) | (:second, some(:double2))
}

// The rejects that these letters make, if they're fed with none behind them.
spec fn diverted(
  flaws: Map<Size, Flaw>,
  cured: Set<Size>,
  pass: Pass,
  feeder: [Letter],
) -> [Reject] {
  letter = feeder.first() else return []
  if cured.has(letter.id) { return diverted(flaws, cured, pass, feeder[1..]) }
  if doubles(flaws, pass, letter) and feeder.size > 1 {
    carried = Reject { letter: feeder[1], mishap: :doubled, carried_by: letter.id }
    return [Reject { letter, mishap: :doubled }, carried]
      + diverted(flaws, cured, pass, feeder[2..])
  }

  later = diverted(flaws, cured, pass, feeder[1..])
  if is_unreadable(flaws, letter) { return [Reject { letter, mishap: :unreadable }] + later }
  if jams(flaws, pass, letter) { return [Reject { letter, mishap: :jammed }] + later }
  later
}

// What the rejects will be once the feeder has run out and every jam has been cleared.
spec fn Sorter.rejects_due(self) -> [Reject] {
  coming = diverted(@flaws, @cured, @pass, @feeder.items())
  if @jam is some(letter) {
    return @rejects + [Reject { letter, mishap: :jammed }] + coming
  }

  @rejects + coming
}

pub spec fn have_true_reasons(flaws: Map<Size, Flaw>, rejects: [Reject]) -> Bool {
  every reject in rejects {
    match (reject.mishap, reject.carried_by) {
      (:unreadable, none) => is_unreadable(flaws, reject.letter)
      (:jammed, none) => flaws.get(reject.letter.id) is some(:jam1 | :jam2)
      (:doubled, none) => flaws.get(reject.letter.id) is some(:double1 | :double2)
      (:doubled, some(double)) => flaws.get(double) is some(:double1 | :double2)
      else => false
    }
  }
}

// Whether a letter can be read, and won't have jammed by the end of this pass.
pub spec fn gets_through(
  flaws: Map<Size, Flaw>,
  cured: Set<Size>,
  pass: Pass,
  letter: Letter,
) -> Bool {
  cured.has(letter.id)
    or not (is_unreadable(flaws, letter)
      or jams(flaws, :first, letter)
      or jams(flaws, pass, letter))
}

pub spec fn all_get_through(
  flaws: Map<Size, Flaw>,
  cured: Set<Size>,
  pass: Pass,
  letters: [Letter],
) -> Bool {
  every letter in letters { gets_through(flaws, cured, pass, letter) }
}

// Whatever is ahead of it, a letter that doubles is diverted unless it's the last on the feeder.
pub proof fn no_double_slips_through(
  flaws: Map<Size, Flaw>,
  cured: Set<Size>,
  pass: Pass,
  feeder: [Letter],
  at: Size,
) {
  require at < feeder.size - 1, doubles(flaws, pass, feeder[at]), not cured.has(feeder[at].id)
  claim any reject in diverted(flaws, cured, pass, feeder) {
    reject.letter == feeder[at] and reject.mishap is :doubled
  }

  taken = if doubles(flaws, pass, feeder[0]) and not cured.has(feeder[0].id) { 2 } else { 1 }
  if at >= taken {
    no_double_slips_through(flaws, cured, pass, feeder[taken..], at - taken)
  }
}

// Accounts for the letters, by looking in every place that can hold one.
import ./job { Job }
import ./mail { Letter, Mishap }
import ./sorter { Reject, Sorter, Tray, times_rejected }

pub type Location = feeder | jam | bin(Size) | tray(Size) | shelf | shelf_by_hand | reject(Mishap)
pub data Sighting { letter: Letter, location: Location }

spec fn times_seen(sightings: [Sighting], letter: Letter) -> Int {
  sightings.count(sighting => sighting.letter == letter)
}

// Returns the sightings in the order that the letters were loaded.
pub fn find_letters(job: Job) -> List<Sighting> {
  // No place is overlooked, and none is counted twice.
  claim every letter: Letter { times_seen(result, letter) == job.copies(letter) }

  kept = job.kept.filter_map(place => place)
  prove every letter: Letter { kept.count_of(letter) == job.kept.count_of(letter) }
  found = in_sorter(job.sorter) + all_at(kept, :shelf)
  found.sorted_by(sighting => sighting.letter.id)
}

fn in_sorter(sorter: Sorter) -> List<Sighting> {
  claim every letter: Letter { times_seen(result, letter) == sorter.copies(letter) }

  var found = all_at(sorter.feeder.map(letter => letter), :feeder)
  if sorter.jam is some(letter) { found.push(Sighting { letter, location: :jam }) }
  found
    + in_piles(sorter.bins, bin => :bin(bin))
    + in_trays(sorter.rack)
    + in_piles(sorter.shelves, _ => :shelf)
    + among_rejects(sorter.rejects)
    + all_at(sorter.filed, :shelf_by_hand)
}

fn in_piles(piles: [List<Letter>], locate: fn(Size) -> Location) -> List<Sighting> {
  claim every letter: Letter {
    times_seen(result, letter) == piles.sum(pile => pile.count_of(letter))
  }

  var found = List<Sighting>()
  for at, pile in piles { found.append(all_at(pile, locate(at))) }
  found
}

fn in_trays(trays: [Tray]) -> List<Sighting> {
  claim every letter: Letter {
    times_seen(result, letter) == trays.sum(tray => tray.letters.count_of(letter))
  }

  var found = List<Sighting>()
  for tray in trays { found.append(all_at(tray.letters, :tray(tray.number))) }
  found
}

fn among_rejects(rejects: [Reject]) -> List<Sighting> {
  claim every letter: Letter {
    times_seen(result, letter) == times_rejected(rejects, letter)
  }

  rejects.map(reject => Sighting { letter: reject.letter, location: :reject(reject.mishap) })
}

pub fn all_at(letters: [Letter], location: Location) -> List<Sighting> {
  claim every letter: Letter { times_seen(result, letter) == letters.count_of(letter) }

  letters.map(letter => Sighting { letter, location })
}

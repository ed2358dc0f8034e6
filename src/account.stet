// Accounts for the letters, by looking in every place that can hold one.
import ./job { Job }
import ./mail { Letter, Mishap }

pub type Location = feeder | jam | bin(Size) | tray(Size) | shelf | reject(Mishap)
pub data Sighting { letter: Letter, location: Location }

// Returns the sightings in the order that the letters were loaded.
pub fn find_letters(job: Job) -> List<Sighting> {
  sorter = job.sorter
  var found = List<Sighting>()
  for letter in sorter.feeder { found.push(Sighting { letter, location: :feeder }) }
  if sorter.jam is some(letter) { found.push(Sighting { letter, location: :jam }) }
  for bin, letters in sorter.bins { found.append(all_at(letters, :bin(bin))) }
  for tray in sorter.rack { found.append(all_at(tray.letters, :tray(tray.number))) }
  for shelf in sorter.shelves { found.append(all_at(shelf, :shelf)) }
  for place in job.kept {
    if place is some(letter) { found.push(Sighting { letter, location: :shelf }) }
  }

  for reject in job.earlier_rejects + sorter.rejects {
    found.push(Sighting { letter: reject.letter, location: :reject(reject.mishap) })
  }

  found.sorted_by(sighting => sighting.letter.id)
}

pub fn all_at(letters: [Letter], location: Location) -> List<Sighting> {
  letters.map(letter => Sighting { letter, location })
}

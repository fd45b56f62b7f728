// Finds distinct destinations whose names end up as the same query, or as none at all.
import ./arrivals { Arrivals }
import ./directory { Directory }
import ./findings { Example, Findings }
import ./places { Place, Strangers }
import ./words { Phrase }

// One half of a collapse: a place, and which of a group's names is its own.
data Side { place: Frozen<Place>, position: Size }

// Each place is paired with only the first stranger that it collapses with. That names every place
// that's affected, without listing all the pairs of a large group.
pub fn find(arrivals: Arrivals, atlas: Directory, edit found: Findings) {
  claim found.keeps_halts_of(old found)

  for example in arrivals.erased {
    for place in atlas.by_name.get(example.query.words) { found.add(:erased(place), example) }
  }

  // Synonyms make two names meet in several variants, and one of them is enough.
  var shown = Set<(Strangers, Phrase, Phrase)>()
  for _, group in arrivals.by_result.values {
    for position, example in group {
      for place in atlas.by_name.get(example.query.words) {
        side = Side { place, position }
        other = first_stranger(side, group, atlas) else continue
        (first, second) = if place.id < other.place.id { (side, other) } else { (other, side) }
        pair = Strangers.of(first.place, second.place) else panic("they share no name")
        if shown.add(
          (pair, group[first.position].query.words, group[second.position].query.words)
        ) {
          found.add_collapse(pair, group[first.position], group[second.position])
        }
      }
    }
  }
}

fn first_stranger(side: Side, group: [Example], atlas: Directory) -> Side? {
  for position, example in group {
    if position == side.position { continue }
    for place in atlas.by_name.get(example.query.words) {
      if not place.is_namesake_of(side.place) { return Side { place, position } }
    }
  }

  none
}

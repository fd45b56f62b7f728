// Destinations, and which two of them a rule can be blamed for confusing.
import ./words { Phrase }

// `title` is the place's first name, as the directory spells it.
pub data Place { id: Text, title: Text, names: List<Phrase> }

pub spec fn share_a_name(a: Place, b: Place) -> Bool {
  any name in a.names {
    any other in b.names { name == other }
  }
}

// Two places that had no name in common before any rule ran. Every finding about two places holds
// them as Strangers, so none can be about namesakes.
pub type Strangers { pub readonly first: Frozen<Place>, pub readonly second: Frozen<Place> }
  claim not share_a_name(@first, @second)

pub fn Strangers.of(first: Frozen<Place>, second: Frozen<Place>) -> Strangers? {
  claim (result is none) == share_a_name(first, second)
  claim if result is some(pair) { pair.first == first and pair.second == second }

  if first.is_namesake_of(second) { none } else { Strangers { first, second } }
}

// A place counts as its own namesake.
pub fn Place.is_namesake_of(self, other: Place) -> Bool {
  @names.any(name => other.names.has(name))
}

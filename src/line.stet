// The rule for which slots may download. A slot is known by its rank, and 0 is the most urgent.
//
// Nobody holds a turn. It's worked out from who wants one now, so a slot loses its turn as soon as
// enough earlier ones want theirs.

pub type Places = Int where it >= 1

pub type Line { pub readonly places: Places, pub readonly wants: List<Bool> }

pub fn Line.new(slot_count: Size, places: Places) -> Line {
  Line { places, wants: List.filled(slot_count, false) }
}

pub fn Line.set_wants(edit self, rank: Size, wants: Bool) {
  require rank < @wants.size

  @wants[rank] = wants
}

pub fn Line.has_turn(self, rank: Size) -> Bool {
  require rank < @wants.size

  @wants[rank] and @wants[..rank].count(wants => wants) < @places
}

// Returns the slots that have a turn, and the one that's next. After a call of `set_wants`, no
// other slot in the line can have gained or lost its turn.
pub fn Line.front(self) -> List<Int> {
  var ranks = List<Int>()
  for rank, wants in @wants {
    if ranks.size > @places { break }
    if wants { ranks.push(rank) }
  }

  ranks
}

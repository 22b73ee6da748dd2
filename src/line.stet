// The rule for which slots may download. A slot is known by its rank, and 0 is the most urgent.
//
// Nobody holds a turn. It's worked out from who wants one now, so a slot loses its turn as soon as
// enough earlier ones want theirs.

pub type Places = Int where it >= 1

pub type Line { pub readonly places: Places, pub readonly wants: List<Bool> }

pub fn Line.new(slot_count: Size, places: Places) -> Line {
  Line { places, wants: List.filled(slot_count, false) }
}

pub fn Line.set_wants(edit self, rank: Size, wants: Bool) {
  require rank < @wants.size
  claim @places == old @places and @wants.size == (old @wants).size
  claim every other in 0..@wants.size {
    @wants[other] == if other == rank { wants } else { (old @wants)[other] }
  }

  @wants[rank] = wants
}

pub fn Line.has_turn(self, rank: Size) -> Bool {
  require rank < @wants.size

  @wants[rank] and @wants[..rank].count(wants => wants) < @places
}

// A slot that wants a turn never waits while one that airs later has a turn.
pub proof fn later_never_goes_first(line: Line, urgent: Size, later: Size) {
  require urgent < later < line.wants.size
  claim if line.wants[urgent] and line.has_turn(later) { line.has_turn(urgent) }
}

// What later slots want makes no difference to a slot's turn.
pub proof fn later_slots_do_not_matter(line: Line, other: Line, rank: Size) {
  require rank < line.wants.size and rank < other.wants.size
  require line.places == other.places and line.wants[..rank + 1] == other.wants[..rank + 1]
  claim line.has_turn(rank) == other.has_turn(rank)
}

// Every place is used if there's a slot that wants it, and no more slots than that have a turn.
pub proof fn places_are_filled(line: Line, size: Size) {
  require size <= line.wants.size
  claim range_list(0, size).count(rank => line.has_turn(rank))
    == min(line.places, line.wants[..size].count(wants => wants))

  if size > 0 { places_are_filled(line, size - 1) }
}

// Returns the slots that have a turn, and the one that's next. After a call of `set_wants`, no
// other slot in the line can have gained or lost its turn.
pub fn Line.front(self) -> List<Int> {
  var ranks = List<Int>()
  for rank, wants in @wants {
    if ranks.size > @places { break }
    if wants { ranks.push(rank) }
  }

  ranks
}

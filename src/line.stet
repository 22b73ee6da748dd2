// The rule for which slots may download. A slot is known by its rank, and 0 is the most urgent.
//
// Nobody holds a turn. It's worked out from who wants one now, so a slot loses its turn as soon as
// enough earlier ones want theirs, or one of them is behind.

pub type Places = Int where it >= 1

// What a slot asks of the line. Its transfers take one place between them.
pub data Demand {
  transfers: u8 = 0,
  is_behind: Bool = false,
  will_finish: Bool = false,  // whether it would make its cutoff at its last window's pace
}

fn Demand.wants_turn(self) -> Bool { @transfers > 0 }

fn Demand.pauses_later(self) -> Bool { @wants_turn() and @is_behind }

pub type Line { pub readonly places: Places, pub readonly demands: List<Demand> }

pub fn Line.new(slot_count: Size, places: Places) -> Line {
  Line { places, demands: List.filled(slot_count, Demand {}) }
}

// Returns the slots to wake.
pub fn Line.set_demand(edit self, rank: Size, demand: Demand) -> List<Int> {
  require rank < @demands.size
  claim @places == old @places and @demands.size == (old @demands).size
  claim every other in 0..@demands.size {
    @demands[other] == if other == rank { demand } else { (old @demands)[other] }
  }

  // Every slot in the line that has gained or lost its turn is among them.
  claim every other in 0..@demands.size {
    if @demands[other].transfers > 0 and @has_turn(other) != (old self).has_turn(other) {
      result.has(other)
    }
  }

  // A long schedule isn't all woken by each change.
  claim result.size <= @places + 1

  spec before = self
  @demands[rank] = demand

  // No slot moves back by more than one, so one that has lost its place is the next in line.
  prove every other in 0..@demands.size {
    wanting_before(@demands, other) <= wanting_before(before.demands, other) + 1
  }

  @front()
}

pub fn Line.has_turn(self, rank: Size) -> Bool {
  require rank < @demands.size

  earlier = @demands[..rank]
  @demands[rank].wants_turn()
    and earlier.count(demand => demand.wants_turn()) < @places
    and not earlier.any(demand => demand.pauses_later())
}

// A slot that wants a turn never waits while one that airs later has a turn.
pub proof fn later_never_goes_first(line: Line, urgent: Size, later: Size) {
  require urgent < later < line.demands.size
  claim if line.demands[urgent].transfers > 0 and line.has_turn(later) { line.has_turn(urgent) }
}

// A slot that's behind never shares the line with one that airs later.
pub proof fn behind_never_shares(line: Line, urgent: Size, later: Size) {
  require urgent < later < line.demands.size
  claim if line.demands[urgent].is_behind and line.has_turn(urgent) { not line.has_turn(later) }
}

// What later slots want makes no difference to a slot's turn.
pub proof fn later_slots_do_not_matter(line: Line, other: Line, rank: Size) {
  require rank < line.demands.size and rank < other.demands.size
  require line.places == other.places and line.demands[..rank + 1] == other.demands[..rank + 1]
  claim line.has_turn(rank) == other.has_turn(rank)
}

// No more slots have a turn than there are places. Up to the first slot that's behind and wants a
// turn, every place is used if there's a slot that wants it.
pub proof fn places_are_filled(line: Line, size: Size) {
  require size <= line.demands.size

  spec turns = range_list(0, size).count(rank => line.has_turn(rank))
  spec most = min(line.places, line.demands[..size].count(demand => demand.wants_turn()))
  claim turns <= most
  claim if every rank in 0..size - 1 {
    line.demands[rank].transfers == 0 or not line.demands[rank].is_behind
  } {
    turns == most
  }

  if size > 0 { places_are_filled(line, size - 1) }
}

spec fn wanting_before(demands: [Demand], rank: Int) -> Int {
  require 0 <= rank <= demands.size

  demands[..rank].count(demand => demand.wants_turn())
}

// Returns the slots that have a place, and the one that's next.
fn Line.front(self) -> List<Int> {
  claim result.size <= @places + 1
  claim every rank in 0..@demands.size {
    if @demands[rank].wants_turn() and wanting_before(@demands, rank) <= @places {
      result.has(rank)
    }
  }

  var ranks = List<Int>()
  for rank, demand in @demands {
    invariant ranks.size == wanting_before(@demands, rank) and ranks.size <= @places + 1

    if ranks.size > @places { break }
    if demand.wants_turn() { ranks.push(rank) }
  }

  ranks
}

// How many transfers of other slots share the line with a slot that has its turn.
pub data Rivals {
  earlier: Size = 0,
  finishing: Size = 0,  // those of the earlier ones whose slots will finish, and so make room
  later: Size = 0,
}

pub fn Line.rivals(self, rank: Size) -> Rivals {
  var rivals = Rivals {}
  for other in @front().first_items(@places) {
    demand = @demands[other]
    if other < rank { rivals.earlier += demand.transfers }
    if other < rank and demand.will_finish { rivals.finishing += demand.transfers }
    if other > rank { rivals.later += demand.transfers }
    if demand.pauses_later() { break }
  }

  rivals
}

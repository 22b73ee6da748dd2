// The rule for which slots have a turn. A slot is known by its rank, and 0 is the most urgent.
//
// Nobody holds a turn. It's worked out from who wants one now, so a slot loses its turn as soon as
// enough earlier ones want theirs, or one of them is behind.

pub type Places = Int where it >= 1

// The kinds of turn, each of which has its own limit.
pub type Need =
  | manifest  // to ask for a manifest, and no more
  | spare     // to try for audio, while its place is lent
  | place     // to download

// There are this many spare turns for each place, and as many turns for manifests.
const turns_per_place = 3

// What a slot asks of the queue. Its transfers take one turn between them.
pub data Demand {
  transfers: u8 = 0,
  need: Need = :place,
  is_behind: Bool = false,
  will_finish: Bool = false,  // whether it would make its cutoff at its last window's pace
}

fn Demand.wants(self, need: Need) -> Bool { @transfers > 0 and @need == need }

fn Demand.pauses_later(self) -> Bool { @wants(:place) and @is_behind }

// What the slots before some slot ask of the queue, all told.
data Ahead { places: Int = 0, spares: Int = 0, manifests: Int = 0, is_pausing: Bool = false }

fn Ahead.of(demands: [Demand]) -> Ahead {
  Ahead {
    places: demands.count(demand => demand.wants(:place)),
    spares: demands.count(demand => demand.wants(:spare)),
    manifests: demands.count(demand => demand.wants(:manifest)),
    is_pausing: demands.any(demand => demand.pauses_later()),
  }
}

fn Ahead.add(edit self, demand: Demand) {
  if demand.wants(:place) { @places += 1 }
  if demand.wants(:spare) { @spares += 1 }
  if demand.wants(:manifest) { @manifests += 1 }
  if demand.pauses_later() { @is_pausing = true }
}

fn Ahead.leaves_turn(self, demand: Demand, places: Places) -> Bool {
  if demand.transfers == 0 or @is_pausing { return false }
  match demand.need {
    :manifest => @manifests / turns_per_place < places
    :spare => @spares / turns_per_place < places and @places < places
    :place => @places < places
  }
}

// Whether they leave every later slot the same turn. Past its limit, a count makes no difference.
fn Ahead.is_like(self, other: Ahead, places: Places) -> Bool {
  @is_pausing == other.is_pausing
    and (@places == other.places or min(@places, other.places) >= places)
    and (@spares == other.spares or min(@spares, other.spares) / turns_per_place >= places)
    and (@manifests == other.manifests
      or min(@manifests, other.manifests) / turns_per_place >= places)
}

pub type TurnQueue { pub readonly places: Places, pub readonly demands: List<Demand> }

pub fn TurnQueue.new(slot_count: Size, places: Places) -> TurnQueue {
  TurnQueue { places, demands: List.filled(slot_count, Demand {}) }
}

pub fn TurnQueue.of(take demands: List<Demand>, places: Places) -> TurnQueue {
  TurnQueue { places, demands }
}

// Returns the slots to wake.
pub fn TurnQueue.set_demand(edit self, rank: Size, demand: Demand) -> List<Int> {
  require rank < @demands.size
  claim @places == old @places and @demands.size == (old @demands).size
  claim every other in 0..@demands.size {
    @demands[other] == if other == rank { demand } else { (old @demands)[other] }
  }

  // They're just those that have gained or lost their turn, so a long schedule isn't all woken.
  claim every other in 0..@demands.size {
    result.has(other) == (@has_turn(other) != (old self).has_turn(other))
  }

  // Asking for a manifest never interrupts another slot's call for audio.
  claim every other in 0..@demands.size {
    if demand.need is :manifest and other != rank and @demands[other].need is not :manifest {
      @has_turn(other) or not (old self).has_turn(other)
    }
  }

  spec before = self
  replaced = replace(edit @demands[rank], demand)
  if replaced == demand { return [] }

  var changed = List<Int>(), ahead = Ahead.of(@demands[..rank]), was_ahead = copy ahead
  for other in rank..@demands.size {
    invariant was_ahead == Ahead.of(before.demands[..other])
    invariant ahead == Ahead.of(@demands[..other])
    invariant every at in 0..@demands.size {
      changed.has(at) == (at < other and @has_turn(at) != before.has_turn(at))
    }

    // These two keep a long schedule quick.
    wanted = @demands[other]
    if other > rank and wanted.transfers == 0 { continue }
    if other > rank and ahead.is_like(was_ahead, @places) { break }

    was_wanted = if other == rank { replaced } else { wanted }
    if ahead.leaves_turn(wanted, @places) != was_ahead.leaves_turn(was_wanted, @places) {
      changed.push(other)
    }

    was_ahead.add(was_wanted)
    ahead.add(wanted)
  }

  changed
}

pub fn TurnQueue.has_turn(self, rank: Size) -> Bool {
  require rank < @demands.size

  Ahead.of(@demands[..rank]).leaves_turn(@demands[rank], @places)
}

pub fn TurnQueue.with_turns(self) -> List<Int> {
  claim every rank: Int {
    result.has(rank) == (0 <= rank < @demands.size and @has_turn(rank))
  }

  var ranks = List<Int>(), ahead = Ahead {}
  for rank, demand in @demands {
    invariant ahead == Ahead.of(@demands[..rank])

    if ahead.leaves_turn(demand, @places) { ranks.push(rank) }
    ahead.add(demand)
  }

  ranks
}

spec fn TurnQueue.has(self, rank: Int, need: Need) -> Bool {
  0 <= rank < @demands.size and @demands[rank].need == need and @has_turn(rank)
}

// A slot never waits for a kind of turn that a later one has, or for a place while a later one is
// trying for audio.
pub proof fn later_never_goes_first(queue: TurnQueue, urgent: Size, later: Size) {
  require urgent < later < queue.demands.size and queue.demands[urgent].transfers > 0

  spec need = queue.demands[urgent].need
  claim if queue.has(later, need) { queue.has_turn(urgent) }
  claim if need is :place and queue.has(later, :spare) { queue.has_turn(urgent) }
}

// A slot that's behind never shares the line with one that airs later.
pub proof fn behind_never_shares(queue: TurnQueue, urgent: Size, later: Size) {
  require urgent < later < queue.demands.size
  claim if queue.demands[urgent].is_behind and queue.has(urgent, :place) {
    not queue.has_turn(later)
  }
}

// What later slots want makes no difference to a slot's turn.
pub proof fn later_slots_do_not_matter(queue: TurnQueue, other: TurnQueue, rank: Size) {
  require rank < queue.demands.size and rank < other.demands.size
  require queue.places == other.places and queue.demands[..rank + 1] == other.demands[..rank + 1]
  claim queue.has_turn(rank) == other.has_turn(rank)
}

// No more slots have a place than there are places. Up to the first slot that's behind and wants
// one, every place is used if there's a slot that wants it.
pub proof fn places_are_filled(queue: TurnQueue, size: Size) {
  require size <= queue.demands.size

  spec turns = range_list(0, size).count(rank => queue.has(rank, :place))
  spec most = min(queue.places, queue.demands[..size].count(demand => demand.wants(:place)))
  claim turns <= most
  claim if every rank in 0..size - 1 {
    not queue.demands[rank].wants(:place) or not queue.demands[rank].is_behind
  } {
    turns == most
  }

  if size > 0 { places_are_filled(queue, size - 1) }
}

// However long the schedule is, each of the other kinds of turn has three for each place at most.
pub proof fn turns_are_bounded(queue: TurnQueue, need: Need, size: Size) {
  require size <= queue.demands.size and need is not :place

  spec turns = range_list(0, size).count(rank => queue.has(rank, need))
  claim turns <= min(3 * queue.places, queue.demands[..size].count(demand => demand.wants(need)))

  if size > 0 { turns_are_bounded(queue, need, size - 1) }
}

// How many transfers of other slots share the line with a slot that has its turn.
pub data Rivals {
  earlier: Size = 0,
  finishing: Size = 0,  // those of the earlier ones whose slots will finish, and so make room
  later: Size = 0,
}

pub fn TurnQueue.rivals(self, rank: Size) -> Rivals {
  var rivals = Rivals {}, ahead = Ahead {}
  for other, demand in @demands {
    if demand.need is not :manifest and ahead.leaves_turn(demand, @places) {
      if other < rank { rivals.earlier += demand.transfers }
      if other < rank and demand.will_finish { rivals.finishing += demand.transfers }
      if other > rank { rivals.later += demand.transfers }
    }

    ahead.add(demand)
  }

  rivals
}

// The rule for when later shows give way to a show at one server.
import ./bad_copies { Credit }
import ./distributor
import ./priority/ranking { Ranking }
import ./priority/reservations { Origin, Reservations }
import ./schedule { Slot }
import ./spool { Source }

// One slot's favor at each of its servers. While one is granted, the slot has that server reserved.
pub type Favors { name: Text, origins: Map<Source, Origin>, by_origin: Map<Origin, Favor> = Map() }

pub fn Favors.new(slot: Slot) -> Favors {
  origins = Map.of_pairs([
    (Source.primary, distributor.origin_of(slot.primary)),
    (Source.mirror, distributor.origin_of(slot.mirror)),
  ])

  Favors { name: slot.name(), origins }
}

pub fn Favors.end_try(edit self, source: Source, is_refused: Bool, credit: Credit) {
  @settle(source, is_refused and credit.earns_favor)
}

// Later shows stop waiting for this try, though it goes on.
pub fn Favors.waive(edit self, source: Source) { @settle(source, is_refused: false) }

fn Favors.settle(edit self, source: Source, is_refused: Bool) {
  origin = @origins[source]
  are_later_downloading = Reservations.are_later_downloading(Ranking.order(), @name, origin)
  edit favor = @by_origin.get_or_insert(origin, :unused)
  favor = favor.after(Ending { source, is_refused, are_later_downloading })
  is_granted = favor is :granted(_)
  if Reservations.set_reserved(@name, origin, is_granted) and is_granted {
    schedule.log(@name, "later shows will wait for its next try at the {source.name}")
  }
}

// For when the download ends. A favor that's spent stays so.
pub fn Favors.withdraw(edit self) {
  for origin, _ in @by_origin { _ = Reservations.set_reserved(@name, origin, false) }
  @by_origin.retain((_, favor) => favor is :spent)
}

type Favor =
  | unused
  | granted(Round)  // they're waiting
  | spent           // it was refused even while they waited, so they don't wait again

// A show's primary and mirror can be the same server, and one's try can get the other's refused. So
// later shows wait for one try from each that was refused, and either can show that it helped.
data Round { awaited: Set<Source>, tried: Set<Source> = Set(), has_helped: Bool = false }

// How a try at the server ended. A refusal is a 429 or a 503.
data Ending { source: Source, is_refused: Bool, are_later_downloading: Bool = false }

fn Favor.after(self, ending: Ending) -> Favor {
  // Later shows begin to wait just if it's refused while they're downloading.
  claim if self is :unused {
    (result is :granted(_)) == (ending.is_refused and ending.are_later_downloading)
      and result is not :spent
  }

  claim if self is :unused and result is :granted(round) {
    round.awaited.has(ending.source) and round.awaited.size == 1 and not round.has_helped
  }

  // They wait for each try that's awaited, and for no second try from the same source.
  claim every source: Source {
    if self is :granted(round) and source != ending.source and round.awaited.has(source) {
      result is :granted(next) and next.awaited.has(source)
    }
  }

  claim if self is :granted(round) and result is :granted(next) {
    if round.awaited.has(ending.source) or round.tried.has(ending.source) {
      next.tried.has(ending.source) and not next.awaited.has(ending.source)
    }
  }

  // They go on after the last one. If it was refused too, they never wait again.
  claim if self is :granted(round)
      and round.awaited.has(ending.source)
      and round.awaited.size == 1 {
    result == if ending.is_refused and not round.has_helped { :spent } else { :unused }
  }

  claim if self is :spent { result is :spent }

  match self {
    :unused if ending.is_refused and ending.are_later_downloading =>
      :granted(Round { awaited: Set.of([ending.source]) })
    :granted(round) => round.after(ending)
    :unused | :spent => self
  }
}

fn Round.after(self, ending: Ending) -> Favor {
  var next = copy self
  if next.awaited.swap_remove(ending.source) {
    next.tried.add(ending.source)
    if not ending.is_refused { next.has_helped = true }
  } else if ending.is_refused and not @tried.has(ending.source) {
    next.awaited.add(ending.source)
  }

  if not next.awaited.is_empty() {
    :granted(next)
  } else if next.has_helped {
    :unused
  } else {
    :spent
  }
}

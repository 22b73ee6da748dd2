// The rule for when later shows give way to a show at one server.
import ./spool { Source }

pub type Favor =
  | unused
  | granted(Round)  // they're waiting
  | spent           // it was refused even while they waited, so they don't wait again

// A show's primary and mirror can be the same server, and one's try can get the other's refused. So
// later shows wait for one try from each that was refused, and either can show that it helped.
pub data Round { awaited: Set<Source>, tried: Set<Source> = Set(), has_helped: Bool = false }

// How a try at the server ended. A refusal is a 429 or a 503.
pub data Ending { source: Source, is_refused: Bool, are_later_downloading: Bool = false }

pub fn Favor.after(self, ending: Ending) -> Favor {
  match self {
    :unused if ending.is_refused and ending.are_later_downloading =>
      :granted(Round { awaited: Set.of([ending.source]) })
    :granted(round) => round.after(ending)
    :unused | :spent => self
  }
}

fn Round.after(self, ending: Ending) -> Favor {
  var next = copy self
  if next.awaited.swap_remove(ending.source) {
    next.tried.add(ending.source)
    if not ending.is_refused { next.has_helped = true }
  } else if ending.is_refused and not @tried.has(ending.source) {
    next.awaited.add(ending.source)
  }

  if not next.awaited.is_empty() {
    :granted(next)
  } else if next.has_helped {
    :unused
  } else {
    :spent
  }
}

// The rule for which kind of turn a slot asks for. It takes one turn for both of its servers'
// tries, and none while both are waiting to retry.
import ./bad_copies { BadCopies, Credit }
import ./priority/turn_queue { Demand, Need }
import ./spool { Source }
import ./standing { Progress }

// How many times in a row a show may take its place to ask for audio, and get none. That's once for
// each server.
const max_trusted = 2

// Each method that returns a Bool says whether the try's need has changed.
pub type Tries {
  needs: Map<Source, Need> = Map(),  // for each server that's being tried
  trusted: Size = max_trusted,
}

pub fn Tries.new() -> Tries { Tries {} }

// A retry begins without a place, so that one which fails again has interrupted nobody.
pub fn Tries.enter(edit self, source: Source) {
  if not @needs.has(source) { @needs[source] = :manifest }
}

pub fn Tries.leave(edit self, source: Source) -> Need? { @needs.swap_remove(source) }

pub fn Tries.need_of(self, source: Source) -> Need? { @needs.get(source) }

pub fn Tries.set_need(edit self, source: Source, need: Need) -> Bool {
  if @needs.get(source) == need { return false }
  @needs[source] = need
  true
}

// A show that has used up its trusted tries has to send some audio before it gets its place back.
pub fn Tries.ask_for_audio(edit self, source: Source, credit: Credit) -> Bool {
  if @trusted > 0 and credit.earns_place {
    @trusted -= 1
    return @set_need(source, :place)
  }

  @needs.get(source) == :manifest and @set_need(source, :spare)
}

pub fn Tries.note_audio(edit self, source: Source) -> Bool {
  @trusted = max_trusted
  @set_need(source, :place)
}

// The transfers go on, and the place is taken back when audio arrives.
pub fn Tries.lend_place(edit self) {
  @trusted = 0
  for _, edit need in @needs {
    if need is :place { need = :spare }
  }
}

pub fn Tries.earn_place(self, bad_copies: BadCopies) -> Bool {
  @needs.any((source, need) => need is :place and bad_copies.credit(source).earns_place)
}

fn Tries.need(self, bad_copies: BadCopies, progress: Progress) -> Need {
  // Tries at a discredited server never get a show a place, and so never pause another.
  claim if result is :place {
    any source, asked in @needs { asked is :place and bad_copies.credit(source) is :good }
  }

  // Nor does that server cost it the place that the other one has earned.
  claim every source, asked in @needs {
    if asked is :place and bad_copies.credit(source) is :good and not progress.is_hopeless() {
      result is :place
    }
  }

  if @earn_place(bad_copies) and not progress.is_hopeless() { return :place }
  if @needs.any((_, need) => need is :place | :spare) { :spare } else { :manifest }
}

pub fn Tries.demand(self, bad_copies: BadCopies, progress: Progress) -> Demand {
  Demand {
    transfers: u8(@needs.size),
    need: @need(bad_copies, progress),
    is_behind: progress.pauses_later(),
    will_finish: progress.will_finish,
  }
}

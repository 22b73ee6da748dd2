// What the schedule now says of each slot. The work on a slot asks here, since an edit may change
// or remove the slot at any wait.
import tasks
import ./schedule { Slot }

// One stay of a slot in the schedule, from the version that added it. A slot that leaves and comes
// back has a new one, so the work on the old one still ends. So does one that loses its folder.
pub data Stay { name: Text, since: Int }

// The schedule that the worker starts with.
const first_version = 0

pub fn Stay.from_start(name: Str) -> Stay { Stay { name, since: first_version } }

pub fn Stay.is_from_start(self) -> Bool { @since == first_version }

// A slot as it has been from one version of the schedule on.
pub data Entry { stay: Stay, version: Int, slot: Slot }

// The slots that a version has affected, by name.
pub data Change {
  added: Set<Text> = Set(),
  removed: Set<Text> = Set(),
  changed: Set<Text> = Set(),
  with_new_episode: Set<Text> = Set(),
  with_new_repeats: Set<Text> = Set(),
}

pub Change is Shown {
  fn text(self) -> LogLine {
    "{@added.size} added, {@removed.size} removed, {@changed.size} changed"
  }
}

fn Change.between(earlier: Map<Text, Entry>, later: Map<Text, Entry>) -> Change {
  var change = Change { removed: Set.of(earlier.keys().filter(name => not later.has(name))) }
  for name, entry in later {
    was = earlier.get(name) else {
      change.added.add(name)
      continue
    }

    has_new_repeats = was.slot.repeats != entry.slot.repeats
    if has_new_repeats { change.with_new_repeats.add(name) }
    if was.slot.episode != entry.slot.episode { change.with_new_episode.add(name) }
    if has_new_repeats or not was.slot.has_same_download(entry.slot) { change.changed.add(name) }
  }

  change
}

pub type LiveScheduleState {
  version: Int,
  entries: Map<Text, Entry>,
  handing_over: Set<Text> = Set(),
}

pub shared port LiveSchedule = LiveScheduleState {
  take_up,
  begin_new_stay,
  lists,
  stay_of,
  airtime_of,
  entry,
  is_outdated,
  allows,
  begin_hand_over,
  end_hand_over,
  hand_overs,
}

// The work on each slot waits on a key derived from this one.
const changed = tasks.Notify.new()

const handed_over = tasks.Notify.new()

pub fn LiveScheduleState.new(slots: [Slot]) -> LiveScheduleState {
  claim are_just(result.entries, slots)

  LiveScheduleState { version: first_version, entries: entries_for(slots, first_version, Map()) }
}

// Replaces the whole schedule in one step.
fn LiveScheduleState.take_up(edit self, slots: [Slot]) -> Change {
  claim are_just(@entries, slots)

  @version += 1
  entries = entries_for(slots, @version, @entries)
  earlier = replace(edit @entries, entries)
  for name, entry in earlier {
    if @is_outdated(entry) { changed.derive_from_text(name).wake_all() }
  }

  Change.between(earlier, @entries)
}

fn LiveScheduleState.begin_new_stay(edit self, name: Str) {
  @version += 1
  edit entry = @entries[name]
  (entry.stay.since, entry.version) = (@version, @version)
  changed.derive_from_text(name).wake_all()
}

fn entries_for(slots: [Slot], version: Int, earlier: Map<Text, Entry>) -> Map<Text, Entry> {
  claim are_just(result, slots)

  var entries = Map<Text, Entry>()
  for at, slot in slots {
    invariant are_just(entries, slots[..at])

    entries[slot.name()] = entry_for(slot, version, earlier)
  }

  entries
}

// Whether each slot has an entry under its name, and nothing is left of any other schedule.
spec fn are_just(entries: Map<Text, Entry>, slots: [Slot]) -> Bool {
  (every slot in slots { entries.has(slot.name()) }) and every name, entry in entries {
    name == entry.slot.name() and any slot in slots { identical(slot, entry.slot) }
  }
}

fn entry_for(slot: Slot, version: Int, earlier: Map<Text, Entry>) -> Entry {
  name = slot.name()
  was = earlier.get(name) else return Entry { stay: Stay { name, since: version }, version, slot }
  is_same = was.slot.has_same_download(slot) and was.slot.has_same_fallback(slot)
  Entry { stay: was.stay, version: if is_same { was.version } else { version }, slot }
}

fn LiveScheduleState.lists(self, name: Str) -> Bool {
  claim result == @entries.has(name)

  @entries.has(name)
}

fn LiveScheduleState.airtime_of(self, name: Str) -> Moment { @entries[name].slot.airtime }

fn LiveScheduleState.stay_of(self, name: Str) -> Stay { @entries[name].stay }

// Returns none once the stay is over.
fn LiveScheduleState.entry(self, stay: Stay) -> Entry? {
  claim if result is not none { identical(result, @entries.get(stay.name)) }

  entry = try @entries.get(stay.name)
  if entry.stay == stay { entry } else { none }
}

fn LiveScheduleState.is_outdated(self, entry: Entry) -> Bool {
  @entries.get(entry.stay.name)?.version != entry.version
}

// The two ways to fill a slot. An edit that affects one leaves work on the other alone.
pub type Way = download | repeat

// The work on a slot fails with this when an edit has taken it away.
pub data CalledOff {}

pub CalledOff is Shown {
  fn text(self) -> LogLine { "the schedule has changed" }
}

// Whether the slot may still be filled in this way as the entry says.
fn LiveScheduleState.allows(self, entry: Entry, way: Way) -> Bool {
  // Work on a slot that's left alone is never called off, nor is a download for new repeats.
  claim if @entries.get(entry.stay.name) is some(now) and now.stay == entry.stay {
    (if identical(now.slot, entry.slot) { result })
      and if identical(Slot { ..now.slot, repeats: entry.slot.repeats }, entry.slot) {
        result or way is :repeat
      }
  }

  now = @entries.get(entry.stay.name) else return false
  now.stay == entry.stay and match way {
    :download => now.slot.has_same_download(entry.slot)
    :repeat => now.slot.has_same_fallback(entry.slot)
  }
}

pub fn wait_while_allowed(entry: Entry, way: Way) {
  _ = changed.derive_from_text(entry.stay.name)
    .wait_until(() => not LiveSchedule.allows(entry, way))
}

pub fn wait_for_change(entry: Entry, timeout: Duration) {
  _ = changed.derive_from_text(entry.stay.name)
    .wait_until(timeout, () => LiveSchedule.is_outdated(entry))
}

// ## Hand-overs
//
// A hand-over can't be canceled, and waits for the disk. So it begins only if the schedule allows
// it, and a change to its slot isn't logged until it has ended.

fn LiveScheduleState.begin_hand_over(edit self, entry: Entry, way: Way) -> Bool {
  // It's never for a slot that has been removed, or with what an edit has taken away.
  claim if result {
    @entries.get(entry.stay.name) is some(now)
      and @handing_over.has(entry.stay.name)
      and match way {
        :download => now.slot.episode == entry.slot.episode
        :repeat => now.slot.repeats == entry.slot.repeats and now.slot.cutoff == entry.slot.cutoff
      }
  }

  claim identical(@entries, old @entries)

  if not @allows(entry, way) { return false }
  @handing_over.add(entry.stay.name)
  true
}

fn LiveScheduleState.end_hand_over(edit self, name: Str) {
  @handing_over.swap_remove(name)
  handed_over.wake_all()
}

fn LiveScheduleState.hand_overs(self) -> Set<Text> { @handing_over }

// The hand-over has ended when this is dropped.
pub unique type Permit { name: Text } cleanup LiveSchedule.end_hand_over(name)

pub fn permit(entry: Entry, way: Way) -> Permit {
  if not LiveSchedule.begin_hand_over(entry, way) { fail CalledOff {} }
  Permit { name: entry.stay.name }
}

// Returns false if it's canceled first.
pub fn wait_for_hand_overs(change: Change) -> Bool {
  affected =
    LiveSchedule.hand_overs().filter(name => change.changed.has(name) or change.removed.has(name))
  handed_over.wait_until(() => not LiveSchedule.hand_overs().has_any(affected))
}

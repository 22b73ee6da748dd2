// Says where each slot stands, for --check.
import ./library { Library, Survey }
import ./schedule { Slot }
import ./spool { Decision, Ready }

// Prints a line for each slot. Returns false if one is damaged, or is waiting with no intact
// repeat.
pub fn report(slots: [Slot], ready: Ready, repeats: Library) -> Bool {
  // No slot is passed over, and none's trouble is forgotten.
  claim report_slot.calls.size == slots.size
  claim result == not (report_slot returned false)

  var survey = repeats.survey(), is_well = true
  for slot in slots {
    if not report_slot(slot, ready, edit survey) { is_well = false }
  }

  is_well
}

fn report_slot(slot: Slot, ready: Ready, edit survey: Survey) -> Bool {
  name = slot.name()
  found = find_decision(ready, name) catch e {
    Console.print("{name} damaged {slot.episode}")
    slot.log("can't be filled: {e}")
    return false
  }

  if found is some(decision) {
    Console.print(decision.line(name))
    return true
  }

  Console.print("{name} waiting {slot.episode}")
  not survey.warn_if_no_repeat(slot)
}

fn find_decision(ready: Ready, name: Str) -> Decision? {
  if ready.is_decided(name) { ready.read_decision(name) } else { none }
}

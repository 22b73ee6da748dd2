// The station's schedule: which shows it takes, where they come from, and when they air.
part proofs/schedule

import json { Json }
import settings
import system { Setting }
import time
import web
import ./checksum { Checksum }

// The name of a show or an episode. It goes into URLs and folder names, and is in lower case so
// that two names stay different on a disk that ignores case.
pub type Name = Text where is_name(it), "must be lower-case letters, digits and hyphens"

fn is_name(text: Str) -> Bool {
  not text.is_empty() and text.bytes.all(byte => byte is 'a'..='z' | '0'..='9' | '-')
}

// A slot's name has four digits for the year. A time zone can take a written time beyond those.
pub type Airtime = Moment
  where first_second <= it.seconds() <= last_second, "must be in the years 0 to 9999, in UTC"

const first_second = -62_167_219_200
const last_second = 253_402_300_799

// An older episode that the station holds in its library.
pub data Repeat is Json { file: FileName, sha256: Checksum }

pub type FileName = Text where is_file_name(it), "must be the name of a file, with no folder"

fn is_file_name(text: Str) -> Bool {
  text is not "" | "." | ".." and text.bytes.all(byte => byte != '/' and byte >= ' ')
}

type Repeats = List<Repeat> where not it.is_empty(), "must list at least one repeat"

// A folder's name can have 255 bytes, and a slot's airtime takes 19 of them.
const longest_show = 236

type Shows = Map<Text, Show>
  where it.all((name, _) => name.char_count() <= longest_show),
    "can't have a name of over 236 characters"

// The schedule as the operator wrote it.
pub type Schedule { shows: Shows, slots: List<Airing> }
pub Schedule is Json

data Show is Json { primary: Setting, mirror: Setting, repeats: Repeats }
data Airing is Json { show: Name, episode: Name, airtime: Airtime }

// One airing of one show, with all that's needed to fill it.
pub data Slot {
  show: Text,
  episode: Text,
  airtime: Airtime,
  cutoff: Moment,
  primary: web.Site,
  mirror: web.Site,
  repeats: List<Repeat>,
}

// Identifies the slot from one run to the next, so it mustn't depend on the episode or the cutoff,
// which the operator may change after the slot has been decided.
pub fn Slot.name(self) -> Text {
  claim result == name_of(@airtime, @show)

  clock = time.time_of_day(@airtime)
  digits = "{clock.hour.zero_pad(2)}{clock.minute.zero_pad(2)}{clock.second.zero_pad(2)}"
  "{time.date(@airtime)}T{digits}Z_{@show}"
}

spec fn name_of(airtime: Airtime, show: [u8]) -> [u8] {
  opaque
  spelled(time.date(airtime), time.time_of_day(airtime), show)
}

spec fn spelled(date: time.Date, clock: time.TimeOfDay, show: [u8]) -> [u8] {
  digits = zero_padded(clock.hour, 2) + zero_padded(clock.minute, 2) + zero_padded(clock.second, 2)
  time.date_text(date) + "T" + digits + "Z_" + show
}

// Reads the airtime back from a slot's name. Returns none if no slot could have that name.
pub fn airtime_in(name: Str) -> Airtime? {
  claim if result is some(airtime) { is_show(name[19..]) and name == name_of(airtime, name[19..]) }
  claim every slot: Slot {
    if slot.name() == name {
      (result is not none) == is_show(slot.show)
        and if result is some(airtime) { airtime.micros() == slot.airtime.seconds() * 1_000_000 }
    }
  }

  // The reasons are in proofs/schedule.stet.
  prove every slot: Slot {
    if slot.name() == name {
      has_parts(name, time.date(slot.airtime), time.time_of_day(slot.airtime))
        and name[19..] == slot.show
    }
  }

  bytes = name.bytes
  if bytes.size < 19 or bytes[10] != 'T' or bytes[17] != 'Z' or bytes[18] != '_' { return none }

  if not is_show(name[19..]) { return none }

  date = try time.Date.parse(bytes[..10])
  (hour, minute, second) =
    (try number_at(bytes, 11), try number_at(bytes, 13), try number_at(bytes, 15))
  clock = try time.TimeOfDay.of(hour, minute, second)
  airtime = date.at(clock)
  prove time.date(airtime) == date and time.time_of_day(airtime) == clock
  proof parts_give_name(name, airtime)
  airtime
}

pub fn is_show(name: Str) -> Bool { is_name(name) and name.size <= longest_show }

// Reads two digits.
fn number_at(text: [u8], at: Size) -> Int? {
  require at + 1 < text.size

  if not text[at].is_digit() or not text[at + 1].is_digit() { return none }
  Int(text[at] - '0') * 10 + Int(text[at + 1] - '0')
}

// Two slots have the same name just if they're the same show in the same second, even if they come
// from different schedules. So one slot's decision is never taken for another's.
pub proof fn names_tell_slots_apart(one: Slot, other: Slot) {
  claim (one.name() == other.name())
    == (one.show == other.show and one.airtime.seconds() == other.airtime.seconds())

  // The reason is in proofs/schedule.stet.
  names_agree(one.airtime, one.show, other.airtime, other.show)
}

// Whether two versions of a slot ask the same servers for the same episode.
pub fn Slot.has_same_download(self, other: Slot) -> Bool {
  @episode == other.episode
    and is_same_site(@primary, other.primary)
    and is_same_site(@mirror, other.mirror)
}

fn is_same_site(one: web.Site, other: web.Site) -> Bool {
  one.address_of("/shows") == other.address_of("/shows") and one.own_query() == other.own_query()
}

// Whether they turn to the same repeats at the same time.
pub fn Slot.has_same_fallback(self, other: Slot) -> Bool {
  @repeats == other.repeats and @cutoff == other.cutoff
}

pub fn Slot.log(self, message: LogLine) { log(@name(), message) }

pub fn log(slot: Str, message: LogLine) { Log.line("{system.unquoted_line(slot)}: {message}") }

pub type Mistake = unknown_show(Text) | bad_address(show: Text) | listed_twice(slot: Text)

pub Mistake is Shown {
  fn text(self) -> LogLine {
    match self {
      :unknown_show(show) => "the show {show} has a slot, but isn't listed under shows"
      :bad_address(show) => "the primary and the mirror of {show} must be http or https URLs"
      :listed_twice(slot) => "the slot {slot} is listed twice"
    }
  }
}

// Returns the slots with the earliest airtime first. Ties keep the schedule's order.
pub fn Schedule.slots_by_airtime(self, cutoff_lead: Duration) -> List<Slot> {
  claim succeeds == @is_valid()

  // The slots are the schedule's, with none added or left out.
  claim if succeeds { result.size == @slots.size }
  claim if succeeds {
    every airing in @slots {
      any slot in result { @gives(airing, cutoff_lead, slot) }
    }
  }

  claim if succeeds {
    every slot in result {
      any airing in @slots { @gives(airing, cutoff_lead, slot) }
    }
  }

  claim if succeeds {
    every at in 1..result.size { result[at - 1].airtime <= result[at].airtime }
  }

  // Of two slots with the same airtime, the one that's listed first comes first.
  claim if succeeds {
    every later in 0..result.size {
      every earlier in 0..later {
        if result[earlier].airtime == result[later].airtime {
          @lists_before(result[earlier], result[later], cutoff_lead)
        }
      }
    }
  }

  // No two slots share a name, and so a folder.
  claim if succeeds {
    every later in 0..result.size {
      every earlier in 0..later {
        name_of(result[earlier].airtime, result[earlier].show)
          != name_of(result[later].airtime, result[later].show)
      }
    }
  }

  var slots = List<Slot>(), names = Set<Text>()
  for at, airing in @slots {
    invariant every done in 0..at { @gives(@slots[done], cutoff_lead, slots[done]) }
    invariant every done in 0..at { names.has(@slots[done].name()) }
    invariant every name in names {
      any done in 0..at { name == @slots[done].name() }
    }

    slot = @slot_for(airing, cutoff_lead)
    if not names.add(slot.name()) { fail Mistake.listed_twice(slot.name()) }
    slots.push(slot)
  }

  prove are_distinct(slots)
  slots.sort_by(slot => slot.airtime)
  prove are_distinct(slots)
  slots
}

// Whether each slot's show is listed with two good addresses, and no slot is listed twice.
spec fn Schedule.is_valid(self) -> Bool {
  every at, airing in @slots {
    @shows.get(airing.show) is some(show)
      and site_at(show.primary) is not none
      and site_at(show.mirror) is not none
      and every before in 0..at { not is_same_slot(@slots[before], airing) }
  }
}

spec fn is_same_slot(one: Airing, other: Airing) -> Bool {
  one.show == other.show and one.airtime.seconds() == other.airtime.seconds()
}

// Whether the slot is this airing, with its own show's servers and repeats.
spec fn Schedule.gives(self, airing: Airing, cutoff_lead: Duration, slot: Slot) -> Bool {
  slot.show == airing.show
    and slot.episode == airing.episode
    and slot.airtime == airing.airtime
    and slot.cutoff == airing.airtime - cutoff_lead
    and @shows.get(airing.show) is some(show)
    and identical(site_at(show.primary), some(slot.primary))
    and identical(site_at(show.mirror), some(slot.mirror))
    and slot.repeats == show.repeats
}

spec fn Schedule.lists_before(self, first: Slot, second: Slot, cutoff_lead: Duration) -> Bool {
  any at, airing in @slots {
    @gives(airing, cutoff_lead, second)
      and any before in 0..at { @gives(@slots[before], cutoff_lead, first) }
  }
}

fn Schedule.slot_for(self, airing: Airing, cutoff_lead: Duration) -> Slot {
  show = @shows.get(airing.show) else fail Mistake.unknown_show(airing.show)
  Slot {
    show: airing.show,
    episode: airing.episode,
    airtime: airing.airtime,
    cutoff: airing.airtime - cutoff_lead,
    primary: site_at(show.primary) else fail Mistake.bad_address(airing.show),
    mirror: site_at(show.mirror) else fail Mistake.bad_address(airing.show),
    repeats: show.repeats,
  }
}

fn site_at(address: Setting) -> web.Site? {
  claim if result is some(site) { settings.parse_url(address) is some(url) and site.is_at(url) }

  web.site(try settings.parse_url(address)) catch _ { none }
}

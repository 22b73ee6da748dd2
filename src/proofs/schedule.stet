// Why a slot's name tells which slot it is: each part can be read back from a fixed place in it.
part of schedule

proof fn names_agree(airtime: Airtime, show: [u8], other_airtime: Airtime, other_show: [u8]) {
  about name_of(airtime, show), name_of(other_airtime, other_show)
  claim (name_of(airtime, show) == name_of(other_airtime, other_show))
    == (show == other_show and airtime.seconds() == other_airtime.seconds())

  // Equal names have the same date, clock and show.
  name_reads_back(time.date(airtime), time.time_of_day(airtime), show)
  name_reads_back(time.date(other_airtime), time.time_of_day(other_airtime), other_show)

  // Those say which second it is.
  date_and_clock_give_second(airtime)
  date_and_clock_give_second(other_airtime)  // The same goes for the other slot.
}

proof fn name_reads_back(date: time.Date, clock: time.TimeOfDay, show: [u8]) {
  spec name = spelled(date, clock, show)
  claim name.size == 19 + show.size and name[19..] == show
  claim time.parsed_date(name[..10]) == some(date)
  claim two_digits(name, 11) == clock.hour
  claim two_digits(name, 13) == clock.minute
  claim two_digits(name, 15) == clock.second

  time.date_text_round_trip(date, [])
  two_digits_read_back(clock.hour)
}

spec fn two_digits(text: [u8], at: Int) -> Int {
  require 0 <= at and at + 1 < text.size

  (text[at] - 48) * 10 + text[at + 1] - 48
}

proof fn two_digits_read_back(n: Int) {
  require 0 <= n < 100
  claim zero_padded(n, 2).size == 2 and two_digits(zero_padded(n, 2), 0) == n
}

// Whether the name has this date and clock in their places.
spec fn has_parts(name: [u8], date: time.Date, clock: time.TimeOfDay) -> Bool {
  name.size >= 19
    and time.parsed_date(name[..10]) == some(date)
    and name[10] == 'T'
    and has_number(name, 11, clock.hour)
    and has_number(name, 13, clock.minute)
    and has_number(name, 15, clock.second)
    and name[17] == 'Z'
    and name[18] == '_'
}

spec fn has_number(text: [u8], at: Int, n: Int) -> Bool {
  require 0 <= at and at + 1 < text.size

  48 <= text[at] <= 57 and 48 <= text[at + 1] <= 57 and two_digits(text, at) == n
}

proof fn name_has_parts(airtime: Airtime, show: [u8]) {
  about name_of(airtime, show)
  spec name = name_of(airtime, show)
  spec clock = time.time_of_day(airtime)
  claim has_parts(name, time.date(airtime), clock) and name[19..] == show

  name_reads_back(time.date(airtime), clock, show)
}

proof fn parts_give_name(name: [u8], airtime: Airtime) {
  about name_of(airtime, name[19..])

  require has_parts(name, time.date(airtime), time.time_of_day(airtime))

  claim name == name_of(airtime, name[19..])

  spec clock = time.time_of_day(airtime)
  time.date_text_round_trip(time.date(airtime), name[..10])
  spell_two_digits(clock.hour)
  spell_two_digits(clock.minute)
  spell_two_digits(clock.second)
}

proof fn spell_two_digits(n: Int) {
  require 0 <= n < 100
  claim zero_padded(n, 2).size == 2
  claim zero_padded(n, 2)[0] == 48 + n / 10 and zero_padded(n, 2)[1] == 48 + n % 10
}

proof fn date_and_clock_give_second(airtime: Airtime) {
  spec clock = time.time_of_day(airtime)
  claim airtime.seconds()
    == time.epoch_day(time.date(airtime)) * 86_400
      + clock.hour * 3600
      + clock.minute * 60
      + clock.second
}

spec fn Airing.name(self) -> [u8] { name_of(@airtime, @show) }

spec fn are_distinct(slots: [Slot]) -> Bool {
  every later in 0..slots.size {
    every earlier in 0..later {
      slots[earlier].show != slots[later].show
        or slots[earlier].airtime.seconds() != slots[later].airtime.seconds()
    }
  }
}

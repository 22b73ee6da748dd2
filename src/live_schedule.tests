import web
import ./schedule { Repeat }

type ShowName = news | jazz | folk

// How a slot differs from the usual one for its show.
type Variation = usual | episode | primary | mirror | query | repeat_file | repeat_sum | half_second

fn slot_of(show: ShowName, variation: Variation) -> Slot {
  airtime = Moment.epoch() + if variation is :half_second { 500ms } else { 0s }
  primary: Url = match variation {
    :primary => "http://primary.example/moved"
    :query => "http://primary.example?station=2"
    else => "http://primary.example"
  }

  mirror: Url = if variation is :mirror {
    "https://mirror.example"
  } else {
    "http://mirror.example"
  }

  digit = if variation is :repeat_sum { "1" } else { "0" }
  Slot {
    show: show.name,
    episode: if variation is :episode { "8" } else { "7" },
    airtime,
    cutoff: airtime - 10m,
    primary: web.site(primary),
    mirror: web.site(mirror),
    repeats: [
      Repeat { file: if variation is :repeat_file { "b" } else { "a" }, sha256: digit.repeat(64) },
    ],
  }
}

fn slots_of(version: Map<ShowName, Variation>) -> List<Slot> {
  version.map((show, variation) => slot_of(show, variation))
}

test "a change counts the slots that were added, removed and changed, and no others are kept" (
  versions: List<Map<ShowName, Variation>>,
) {
  var live = LiveScheduleState.new([]), earlier = Map<ShowName, Variation>()
  for version in versions {
    added = version.count((show, _) => not earlier.has(show))
    removed = earlier.count((show, _) => not version.has(show))
    differing = version.count((show, now) => {
      earlier.get(show) is some(was)
        and was != now
        and not [was, now].all(one => one is :usual | :half_second)
    })

    change = live.take_up(slots_of(version))
    expect "{change}" == "{added} added, {removed} removed, {differing} changed"
    expect live.entries.size == version.size
    earlier = version
  }
}

test "a slot that leaves and comes back begins a new stay" {
  news = slot_of(:news, :usual)
  var live = LiveScheduleState.new([news])
  first = live.entry(Stay.from_start(news.name())) else panic("it's listed")
  _ = live.take_up([slot_of(:jazz, :usual), news])
  expect not live.is_outdated(first)

  _ = live.take_up([])
  _ = live.take_up([news])
  expect live.is_outdated(first) and live.entry(first.stay) is none
}

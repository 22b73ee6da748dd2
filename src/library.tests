// Which repeat a slot gets, and what the operator is told of them, when no server can be reached.
import server/scenarios {
  CommandResult, read_file, remove_file, run_command, set_disk_fault, start_command, wait,
  write_file,
}
import ./testing/old_folders { decision_for }
import ./testing/schedules { Booking, Listing, Recording, booking, schedule_json, write_schedule }
import ./testing/station { plain_command, warned_of, with_files }

with scenarios

const episodes = [
  Recording { file: "news-1.mp3", audio: "old news one\n" },
  Recording { file: "news-2.mp3", audio: "old news two\n" },
  Recording { file: "jazz-1.mp3", audio: "old jazz\n" },
  Recording { file: "blank.mp3", audio: "" },
]

fn with_library(scene: fn()) { with_files(episodes, schedule_json([], []), scene) }

fn show(name: Str, files: [Str]) -> Listing {
  repeats = files.map(file => {
    copy (episodes.first_where(episode => episode.file == file) else panic("it isn't listed"))
  })

  Listing { show: name, repeats }
}

// Both slots aired long ago, and the news's first repeat is damaged.
fn write_old_schedule(news_repeats: [Str]) {
  write_file("library/news-1.mp3", "old ne")
  write_schedule(
    [show("news", news_repeats), show("jazz", ["jazz-1.mp3"])],
    [booking("news", "7", "2020-03-01T18:00:00Z"), booking("jazz", "3", "2020-03-02T18:00:00Z")],
  )
}

test "a repeat stands when the slot's episode, time zone, repeats and cutoff change" {
  decided = CommandResult { stdout: "2100-03-01T230000Z_news repeat news-1.mp3\n" }
  with_library(() => {
    write_schedule(
      [show("news", ["news-1.mp3", "news-2.mp3"])],
      [booking("news", "7", "2100-03-01T18:00:00-05:00")],
    )
    expect run_command("{plain_command} --cutoff 1000000h") == decided

    write_schedule(
      [show("news", ["news-2.mp3", "news-1.mp3"])],
      [booking("news", "8", "2100-03-01T23:00:00Z")],
    )
    expect run_command(plain_command) == decided
  })
}

test "a slot is named for the second in which it airs, in UTC" {
  with_library(() => {
    news = show("news", ["news-1.mp3"])
    write_schedule([news], [booking("news", "7", "2020-02-29T23:59:59.9-00:30")])
    expect run_command(plain_command)
      == CommandResult { stdout: "2020-03-01T002959Z_news repeat news-1.mp3\n" }

    write_schedule(
      [news],
      [
        booking("news", "7", "2020-03-01T18:00:00.25Z"),
        booking("news", "8", "2020-03-01T19:00:00.75+01:00"),
      ],
    )
    run = run_command(plain_command)
    expect run.exit_code == 2 and run.stdout == "" and run.stderr.contains("twice")
  })
}

test "slots that have aired get their first intact repeat, the latest slot first" {
  with_library(() => {
    write_old_schedule(["news-1.mp3", "news-2.mp3"])
    run = run_command("{plain_command} --max-shows 1")
    expect run.exit_code == 0 and run.stderr.contains("checksum")
    expect run.stdout
      == "2020-03-02T180000Z_jazz repeat jazz-1.mp3\n2020-03-01T180000Z_news repeat news-2.mp3\n"
  })
}

test "a slot that has aired is left empty if it has no intact repeat" {
  with_library(() => {
    write_old_schedule(["news-1.mp3"])
    run = run_command(plain_command)
    expect run.exit_code == 1 and run.stderr.contains("filled")
    expect run.stdout == "2020-03-02T180000Z_jazz repeat jazz-1.mp3\n"
  })
}

test "a show's name can have 236 characters, and no more, even if it has no slot" {
  (length, has_slot) = each((236, true), (237, true), (237, false))
  name = "a".repeat(length)
  with_library(() => {
    slots: List<Booking> = if has_slot { [booking(name, "7", "2020-03-01T18:00:00Z")] } else { [] }
    write_schedule([show(name, ["news-1.mp3"])], slots)
    run = run_command(plain_command)
    if length == 236 {
      expect run == CommandResult { stdout: "2020-03-01T180000Z_{name} repeat news-1.mp3\n" }
    } else {
      expect run.exit_code == 2 and run.stdout == "" and run.stderr.contains("236 characters")
    }
  })
}

type NameLength = Int where 200 <= it <= 300
type Dots = Int where 1 <= it <= 4

test "a schedule is refused just if the disk can't have its names, and is otherwise filled" (
  length: NameLength,
  dots: Dots,
  has_extension: Bool,
) {
  name = "a".repeat(length)
  file = ".".repeat(dots) + if has_extension { "mp3" } else { "" }
  can_work = "2020-03-01T180000Z_{name}".size <= 255 and file != "." and file != ".."
  with_library(() => {
    if can_work { write_file("library/{file}", "old jazz\n") }
    write_schedule(
      [Listing { show: name, repeats: [Recording { file, audio: "old jazz\n" }] }],
      [booking(name, "7", "2020-03-01T18:00:00Z")],
    )
    expect run_command(plain_command).exit_code == if can_work { 0 } else { 2 }
  })
}

test "a slot's folder that's beside ready/, or left among the drafts, isn't its decision" {
  name = "2100-03-01T180000Z_news"
  (folder, is_kept) = each(("spool/archive/{name}", true), ("spool/.drafts/{name}/primary", false))
  decision = decision_for("9", "episode 9\n")
  with_library(() => {
    write_file("{folder}/audio", "episode 9\n")
    write_file("{folder}/decision.json", decision)
    write_schedule([show("news", ["news-1.mp3"])], [booking("news", "9", "2100-03-01T18:00:00Z")])
    expect run_command("{plain_command} --check") == CommandResult { stdout: "{name} waiting 9\n" }

    repeated = CommandResult { stdout: "{name} repeat news-1.mp3\n" }
    expect run_command("{plain_command} --cutoff 1000000h") == repeated
    expect (read_file("{folder}/audio") == "episode 9\n") == is_kept
    expect (read_file("{folder}/decision.json") == decision) == is_kept

    write_schedule([show("news", ["news-1.mp3"])], [booking("news", "10", "2100-03-01T18:00:00Z")])
    expect run_command(plain_command) == repeated
  })
}

test "a folder that has only somebody's notes isn't filled" {
  with_library(() => {
    write_schedule([show("news", ["news-1.mp3"])], [booking("news", "7", "2020-03-01T18:00:00Z")])
    write_file("spool/ready/2020-03-01T180000Z_news/notes.txt", "moved by hand\n")
    run = run_command(plain_command)
    expect run.exit_code == 1 and run.stdout == "" and run.stderr.contains("audio")
  })
}

test "a decided slot counts as filled only while it has audio, and its folder is left alone" {
  folder = "spool/ready/2020-03-01T180000Z_news"
  decision = decision_for("7", "news seven\n")
  (file, audio, is_filled) = each(
    ("moved", "news seven\n", false),
    ("audio", "", false),
    ("audio/in-a-folder", "news seven\n", false),
    ("audio", "news seven\n", true),
    ("audio", "edited by hand\n", true),
  )

  with_library(() => {
    write_old_schedule(["news-2.mp3"])
    write_file("{folder}/decision.json", decision)
    write_file("{folder}/{file}", audio)
    run = run_command(plain_command)
    jazz = "2020-03-02T180000Z_jazz repeat jazz-1.mp3\n"
    if is_filled {
      expect run == CommandResult { stdout: "{jazz}2020-03-01T180000Z_news primary 7\n" }
    } else {
      expect run.exit_code == 1 and run.stdout == jazz
      expect run.stderr.contains("_news: can't be filled: its audio in ready/ is missing or empty")
    }

    expect read_file("{folder}/decision.json") == decision and read_file("{folder}/{file}") == audio
    if file == "moved" { expect read_file("{folder}/audio") is none }
  })
}

test "an empty repeat is passed over, though its checksum is listed" {
  has_another = each(true, false)
  with_library(() => {
    write_old_schedule(["blank.mp3", "news-2.mp3"].first_items(if has_another { 2 } else { 1 }))
    run = run_command(plain_command)
    jazz = "2020-03-02T180000Z_jazz repeat jazz-1.mp3\n"
    if has_another {
      expect run.exit_code == 0
        and run.stdout == "{jazz}2020-03-01T180000Z_news repeat news-2.mp3\n"
    } else {
      expect run.exit_code == 1 and run.stdout == jazz
    }

    expect run.stderr.contains("blank.mp3: it's empty")
  })
}

test "each of next week's slots is warned of at the start, if its only repeat has a wrong byte" {
  repeat_count = each(1, 2)
  days = List.filled_by(7, at => "2027-03-{10 + at}")
  with_library(() => {
    write_file("library/news-1.mp3", "old news 0ne\n")
    write_schedule(
      [show("news", ["news-1.mp3", "news-2.mp3"].first_items(repeat_count))],
      days.map(day => booking("news", "7", "{day}T18:00:00Z")),
    )

    worker = start_command(plain_command)
    wait(1s)
    expect warned_of(worker)
      == if repeat_count == 1 { days.map(day => "{day}T180000Z_news") } else { [] }
  })
}

type Condition = intact | corrupt | emptied | missing | is_folder
type Episode = Int where 0 <= it < 4
type Listed = List<Episode> where 1 <= it.size <= 3
type Stage = upcoming | decided | past_cutoff
type DrawnSlots = List<(Listed, Stage)> where 1 <= it.size <= 4

test "just the undecided slots that would be left empty at their cutoff are warned of" (
  conditions: [Condition; 4],
  drawn: DrawnSlots,
) {
  with_library(() => {
    var shows = List<Listing>(), slots = List<Booking>(), upcoming = List<Text>()
    for at, (listed, stage) in drawn {
      day = if stage is :past_cutoff { "2027-02-01" } else { "2027-03-01" }
      name = "{day}T091100Z_show-{at}"
      shows.push(show("show-{at}", listed.map(episode => episodes[episode].file[..])))
      slots.push(booking("show-{at}", "7", "{day}T09:11:00Z"))
      if stage is :upcoming { upcoming.push(name) }
      if stage is :decided {
        write_schedule([show("show-{at}", ["jazz-1.mp3"])], slots[at..])
        expect run_command("{plain_command} --cutoff 1h").exit_code == 0
      }
    }

    for at, episode in episodes {
      Recording { file, audio } = episode
      if conditions[at] is :missing | :is_folder { remove_file("library/{file}") }
      if conditions[at] is :is_folder { write_file("library/{file}/audio", audio) }
      if conditions[at] is :corrupt { write_file("library/{file}", "{audio}?") }
      if conditions[at] is :emptied { write_file("library/{file}", "") }
    }

    write_schedule(shows, slots)
    worker = start_command(plain_command)
    wait(1s)
    warned = warned_of(worker)
    wait(1m)
    expect warned == upcoming.filter(name => not worker.stdout().contains(name))
  })
}

test "a file isn't read again for another show that lists it" {
  with_library(() => {
    write_file("library/news-1.mp3", "old ne")
    write_schedule(
      [show("a", ["news-1.mp3"]), show("b", ["jazz-1.mp3"]), show("c", ["news-1.mp3"])],
      ["a", "b", "c"].map(name => booking(name, "7", "2027-03-10T18:00:00Z")),
    )

    // The file is restored while the check is held up between its two slots.
    set_disk_fault(:stalled("library/jazz-1.mp3"))
    worker = start_command(plain_command)
    wait(1s)
    expect warned_of(worker) == ["2027-03-10T180000Z_a"]
    write_file("library/news-1.mp3", "old news one\n")
    set_disk_fault(:ok)
    wait(1s)
    expect warned_of(worker) == ["2027-03-10T180000Z_a", "2027-03-10T180000Z_c"]
  })
}

// What --check says, when no server can be reached.
import json
import server/scenarios {
  CommandResult, remove_file, run_command, set_disk_fault, start_command, wait, write_file,
}
import ./testing/fake_distributor { checksum_of }
import ./main

with scenarios

const work_command = "schedule.json --library library --spool spool"
const check_command = "{work_command} --check"
const old_news = "2020-03-01T180000Z_news"

fn show_json(files: [Str]) -> Text {
  repeats = files.map(file => {
    json.object().put("file", file).put("sha256", checksum_of("old {file}")).finish()
  })

  servers = json.object().put("primary", "http://127.0.0.1:9").put("mirror", "http://127.0.0.1:9")
  servers.raw_list("repeats", repeats).finish()
}

// Each slot is a show, an episode and an airtime.
fn write_schedule(slots: [(Str, Str, Str)]) {
  listed = slots.map(((show, episode, airtime)) => {
    json.object().put("show", show).put("episode", episode).put("airtime", airtime).finish()
  })

  shows = json.object()
    .raw("news", show_json(["news-1.mp3", "news-2.mp3"]))
    .raw("jazz", show_json(["jazz-1.mp3"]))
    .finish()
  write_file("schedule.json", json.object().raw("shows", shows).raw_list("slots", listed).finish())
}

fn with_slots(slots: [(Str, Str, Str)], scene: fn()) {
  scenarios.run(main.main, autostart: false, () => {
    for file in ["news-1.mp3", "news-2.mp3", "jazz-1.mp3"] {
      write_file("library/{file}", "old {file}")
    }

    write_schedule(slots)
    scene()
  })
}

// Expects it to leave the disk alone.
fn run_check() -> CommandResult {
  changes = scenarios.main_host().edit_disk(disk => disk.changes_tried)
  run = run_command(check_command)
  expect scenarios.main_host().edit_disk(disk => disk.changes_tried) == changes
  run
}

test "with no spool, every slot is waiting, earliest first and with ties in the schedule's order" {
  slots = [
    ("news", "9", "2100-03-02T18:00:00Z"),
    ("news", "8", "2100-03-01T18:00:00-05:00"),
    ("jazz", "3", "2100-03-01T23:00:00Z"),
    ("news", "7", "2020-03-01T18:00:00Z"),
  ]

  with_slots(slots, () => {
    run = run_check()
    expect run.exit_code == 0 and run.stderr == ""
    expect run.stdout.lines() == [
      "2020-03-01T180000Z_news waiting 7",
      "2100-03-01T230000Z_news waiting 8",
      "2100-03-01T230000Z_jazz waiting 3",
      "2100-03-02T180000Z_news waiting 9",
    ]
  })
}

test "a decided slot has its usual line, whatever has become of its episode and its repeats" {
  with_slots([("news", "7", "2020-03-01T18:00:00Z")], () => {
    decided = run_command(work_command).stdout
    write_schedule([
      ("jazz", "3", "2100-03-01T23:00:00Z"),
      ("news", "70", "2020-03-01T13:00:00-05:00"),
    ])
    write_file("library/news-1.mp3", "old ne")
    write_file("library/news-2.mp3", "")
    expect decided == "{old_news} repeat news-1.mp3\n"
    expect run_check() == CommandResult { stdout: "{decided}2100-03-01T230000Z_jazz waiting 3\n" }
  })
}

test "a slot is damaged if the worker couldn't fill it, and for the same reason" {
  file = "spool/ready/{old_news}/{each("audio", "decision.json")}"
  is_removed = each(true, false)
  with_slots([("news", "7", "2020-03-01T18:00:00Z")], () => {
    expect run_command(work_command).exit_code == 0
    if is_removed { remove_file(file) } else { write_file(file, "") }
    complaints = run_command(work_command).stderr

    write_schedule([("jazz", "3", "2100-03-01T23:00:00Z"), ("news", "70", "2020-03-01T18:00:00Z")])
    expect complaints.starts_with("{old_news}: can't be filled: ")
    expect run_check() == CommandResult {
      exit_code: 1,
      stdout: "{old_news} damaged 70\n2100-03-01T230000Z_jazz waiting 3\n",
      stderr: "{complaints.lines()[0]}\n",
    }
  })
}

test "a waiting slot with no intact repeat is warned of, even after its cutoff" {
  year = each(2020, 2100)
  with_slots(
    [("jazz", "3", "{year}-03-02T18:00:00Z"), ("news", "7", "2020-03-01T18:00:00Z")],
    () => {
      for file in ["jazz-1.mp3", "news-1.mp3"] { write_file("library/{file}", "static") }
      expect run_check() == CommandResult {
        exit_code: 1,
        stdout: "{old_news} waiting 7\n{year}-03-02T180000Z_jazz waiting 3\n",
        stderr: "{year}-03-02T180000Z_jazz: none of its repeats is intact\n",
      }
    },
  )
}

test "--check reads each file once" {
  slots = [
    ("jazz", "1", "2100-03-01T18:00:00Z"),
    ("news", "1", "2100-03-02T18:00:00Z"),
    ("jazz", "2", "2100-03-03T18:00:00Z"),
  ]

  with_slots(slots, () => {
    // The file is restored while the check is held up between its two slots.
    write_file("library/jazz-1.mp3", "static")
    set_disk_fault(:stalled("library/news-1.mp3"))
    checker = start_command(check_command)
    wait(1s)
    write_file("library/jazz-1.mp3", "old jazz-1.mp3")
    set_disk_fault(:ok)
    expect checker.wait_for_exit(1s) == 1 and checker.stderr().count("is intact") == 2
  })
}

test "--check refuses a schedule with a mistake, and prints none of it" {
  with_slots([("news", "7", "2020-03-01T18:00:00Z"), ("nwes", "8", "2100-03-01T18:00:00Z")], () => {
    run = run_check()
    expect run.exit_code == 2 and run.stdout == "" and run.stderr.contains("nwes")
  })
}

test "--check works beside a running worker" {
  with_slots([("news", "7", "2020-03-01T18:00:00Z"), ("jazz", "3", "2027-03-01T09:11:00Z")], () => {
    worker = start_command(work_command)
    wait(1s)
    expect run_check() == CommandResult {
      stdout: "{old_news} repeat news-1.mp3\n2027-03-01T091100Z_jazz waiting 3\n",
    }

    expect worker.wait_for_exit(1m) == 0
    expect run_check() == CommandResult { stdout: worker.stdout() }
  })
}

// These tests run the real main on a simulated machine, and cover its options and its schedule.
import server/scenarios { run_command }
import ./testing/station { with_files }

with scenarios

const valid_schedule = """
  \{
    "shows": \{
      "jazz": \{
        "primary": "http://primary.example",
        "mirror": "http://mirror.example",
        "repeats": [\{"file": "jazz-1.mp3", "sha256": "{"0".repeat(64)}"\}]
      \}
    \},
    "slots": [
      \{"show": "jazz", "episode": "3", "airtime": "2027-03-01T12:00:00+01:00"\},
      \{"show": "jazz", "episode": "2", "airtime": "2027-03-01T10:00:00Z"\}
    ]
  \}
  """

const folders = "--library library --spool spool"

// Each row makes one mistake in the valid schedule.
table Slip        | right: Str             | wrong: Str             | complaint: Str {
  unknown_show    | `"show": "jazz"`       | `"show": "folk"`       | "folk has a slot, but isn't"
  same_instant    | "12:00:00+01:00"       | "11:00:00+01:00"       | "is listed twice"
  same_second     | "12:00:00+01:00"       | "10:00:00.5Z"          | "is listed twice"
  year_10000      | "2027-03-01T12:00:00+" | "9999-12-31T23:30:00-" | "in the years 0 to 9999"
  no_time_zone    | "10:00:00Z"            | "10:00:00"             | "airtime must be a date"
  path_as_episode | `"episode": "2"`       | `"episode": "../2"`    | "must be lower-case letters"
  not_http        | "http://mirror"        | "ftp://mirror"         | "must be http or https URLs"
  no_scheme       | "http://primary"       | "primary"              | "must be http or https URLs"
  with_password   | "http://primary"       | "http://a:b@primary"   | "must be http or https URLs"
  long_checksum   | `"sha256": "`          | `"sha256": "0`         | "must be 64 lower-case hex"
  in_capitals     | `"sha256": "0`         | `"sha256": "B`         | "must be 64 lower-case hex"
  path_as_repeat  | "jazz-1.mp3"           | "../jazz-1.mp3"        | "with no folder"
  dot_as_repeat   | "jazz-1.mp3"           | "."                    | "with no folder"
  dots_as_repeat  | "jazz-1.mp3"           | ".."                   | "with no folder"
  misspelled      | `"mirror":`            | `"miror":`             | "mirror"
}

test "a schedule with a mistake is refused" (slip: Slip) {
  mode = each("", "--watch", "--check")
  with_files([], valid_schedule.replace(slip.right, slip.wrong), () => {
    run = run_command("schedule.json {folders} {mode}")
    expect run.exit_code == 2 and run.stdout == "" and run.stderr.contains(slip.complaint)
  })
}

test "a missing schedule or a bad option is refused" {
  with_files([], valid_schedule, () => {
    expect run_command("other.json {folders}").exit_code == 2
    expect run_command("schedule.json {folders} --cutoff=-5m").exit_code == 2
    expect run_command("schedule.json {folders} --max-shows 0").exit_code == 2
    expect run_command("schedule.json {folders} --stall 0s").exit_code == 2
    expect run_command("other.json {folders} --watch").exit_code == 2
    expect run_command("schedule.json {folders} --watch --check").exit_code == 2
  })
}

test "a window under a second is refused" {
  with_files([], valid_schedule, () => {
    run = run_command("schedule.json {folders} --stall 999ms")
    expect run.exit_code == 2 and run.stdout == "" and run.stderr.contains("at least 1s")
  })
}

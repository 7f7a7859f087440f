// Running the command in a scene, and looking at what it saved, asked for and printed.
import server/scenarios { CommandResult, Peers, main_host, read_file, run_command }
import ./fake_servers
import ./scenes { december_1, publish_correction }

with scenarios
with Peers = fake_servers.Servers.new()

// ## Files and requests

pub fn all_files() -> Map<Text, List<u8>> { main_host().edit_disk(disk => copy disk.files) }

// The name and text of each file among a meter's copies.
pub fn copies(meter_id: Str = "BAT1") -> List<(Text, Text)> {
  folder = "data/{meter_id}.reports/"
  paths = main_host().edit_disk(disk => disk.files.keys()).filter(path => path.starts_with(folder))
  paths.sorted().map(path => (Text(path[folder.size..]), read_file(path) else panic("it's listed")))
}

pub fn copy_names(meter_id: Str = "BAT1") -> List<Text> { copies(meter_id).map(file => file.0) }

pub fn request_count() -> Int {
  Peers.times_asked("market").size + Peers.times_asked("meter").size
}

// ## The parts of a report

pub fn unpadded(line: Str) -> Text { line.words().list().join(" ") }

// The first row of a report's table of earnings, without its padding.
pub fn first_day_in(run: CommandResult) -> Text { unpadded(run.stdout.lines()[3]) }

pub fn changes_in(run: CommandResult) -> Text {
  expect run.exit_code == 0 and run.stderr == ""
  run.stdout.cut_text("last reported: ").1 else panic("every report has its changes")
}

// The rows that a table of changes has for its days, without their padding.
pub fn listed_days(changes: Str) -> List<Text> {
  rows = changes.lines()[3..]
  total = rows.find_where(row => row.starts_with("Total")) else panic("every table has a total")
  rows[..total].map(row => unpadded(row))
}

// ## Runs

// The net change that a report gives.
pub fn net_change(arguments: Str) -> Text { changes_in(run_command(arguments)).lines()[0] }

// Runs the command, which mustn't change any file.
pub fn run_read_only(arguments: Str) -> CommandResult {
  files_before = all_files()
  run = run_command(arguments)
  expect all_files() == files_before
  run
}

// The run has to print no report and change no file. If there's a `day`, it has to name that.
pub fn expect_failure(arguments: Str, exit_code: u8, message: Str, day: Str? = none) {
  requests_before = request_count()
  run = run_read_only(arguments)
  expect run.stderr.contains(message)
  expect run.exit_code == exit_code and run.stdout == ""
  if day is some(date) { expect run.stderr.contains("for {date}") }

  // Unless a server is at fault, the run has to stop before it asks one.
  expect exit_code == 1 or request_count() == requests_before
}

// What `--since` prints from its headline's amount on. It mustn't change any file.
pub fn changes_since(number: Int, arguments: Str = december_1) -> Text {
  run = run_read_only("{arguments} --since {number}")
  expect run.stderr == "" and run.exit_code == 0
  run.stdout.cut_text("\nChange since report {number.zero_pad(6)}: ").1
    else panic("the headline names the report")
}

pub fn net_since(number: Int, arguments: Str = december_1) -> Text {
  changes_since(number, arguments).lines()[0]
}

pub fn expect_cannot_name(number: Int, arguments: Str = december_1) {
  expect_failure("{arguments} --since {number}", 4, "report {number.zero_pad(6)}")
}

// Three reports: of December 1, of its correction, and of a new reading for the same interval.
pub fn report_two_revisions() {
  _ = net_change(december_1)
  publish_correction()
  _ = net_change(december_1)
  Peers.replace_first_readings("2026-12-01", 5, 900, 50)
  _ = net_change(december_1)
}

// The sample site and the helpers that the tests in scenes/ share. Those run the real main on a
// simulated machine, and each file there has one subject.
import server/scenarios { CommandResult, main_host, remove_file, run_command, write_file }

// The short way from west to east is one trunk, and the long way is through north.
pub const plain_trunks = "trunk,switch_a,switch_b\nwe,west,east\nwn,west,north\nne,north,east\n"

pub const open_trunks =  // the same, with the column that a drain needs
  "trunk,switch_a,switch_b,state\nwe,west,east,\nwn,west,north,\nne,north,east,\n"

// The same, with the short way closed for maintenance.
pub const closed_trunks =
  "trunk,switch_a,switch_b,state\nwe,west,east,closed\nwn,west,north,open\nne,north,east,\n"

// Bo has a second port, which his links can move to.
pub const ports =
  "port,member,switch\nann1,Ann,west\nbo1,Bo,east\nbo2,Bo,north\ncy1,Cy,west\ndi1,Di,east\n"

// A row of links.csv, for a link on the short way.
pub const link_ab = "ab,ann1,bo1,100,we,100-102,Ann,Bo\n"

pub const links_header = "link,port_a,port_b,tag,via,tags\n"  // the older form
pub const members_header = "link,port_a,port_b,tag,via,tags,member_a,member_b\n"
pub const batch_header = "action,link,port_a,port_b,tags,via\n"
pub const report_header = "line,link,result,tag,via,trunk,reason,proposed_tag,proposed_via\n"
pub const drain_header = "link,result,member_a,member_b,old_tag,tag,old_via,via,reason\n"
pub const plan_header = "tag,link,from,to\n"
pub const plan_files: List<Text> = ["ix/plans/west.csv", "ix/plans/north.csv", "ix/plans/east.csv"]

// Plays a scene on the site ix. `links` has the rows of its links.csv, if it has one.
pub fn with_site(trunks: Str = plain_trunks, links: Str? = none, scene: fn()) {
  files = [("ix/trunks.csv", trunks), ("ix/ports.csv", ports)]
  scenarios.run(main, autostart: false, files: files.map(x => (x.0, x.1.bytes)), () => {
    if links is some(rows) { write_file("ix/links.csv", members_header + rows) }
    scene()
  })
}

// Plays a scene on a site of its own, and returns what the scene does. Each command has work to do
// there: batch.csv has a row, and unless the site is new, a link has to move and an old plan to go.
pub fn on_own_site<T: Owned>(is_new: Bool = false, scene: fn() -> T) -> T {
  var answer: T? = none
  with_site(trunks: closed_trunks, links: if is_new { none } else { link_ab }, () => {
    write_file("batch.csv", batch_header + "reserve,cd,cy1,di1,100,\n")
    if not is_new { write_file("ix/plans/gone.csv", plan_header) }
    answer = scene()
  })

  answer else panic("the scene has run")
}

pub fn apply_rows(rows: Str, accept: Bool = false) -> CommandResult {
  write_file("batch.csv", batch_header + rows)
  run_command(if accept { "apply ix batch.csv --accept" } else { "apply ix batch.csv" })
}

// A run of `apply` that prints these rows of a report, and no message.
pub fn reports(exit_code: u8, rows: Str) -> CommandResult {
  CommandResult { exit_code, stdout: "{report_header}{rows}\n" }
}

// The same for `drain`.
pub fn drain_reports(exit_code: u8, rows: Str) -> CommandResult {
  CommandResult { exit_code, stdout: "{drain_header}{rows}\n" }
}

// Every file on the machine, with its contents.
pub fn all_files() -> Map<Text, List<u8>> { main_host().edit_disk(disk => copy disk.files) }

// Runs a command that has to exit with 2, print no report and change nothing. Returns its message.
pub fn refusal_of(command: Str) -> Text {
  before = all_files()
  result = run_command(command)
  expect result.exit_code == 2 and result.stdout == ""
  expect all_files() == before
  result.stderr
}

// Runs a command with --dry-run, which has to change no file.
pub fn dry_run(command: Str) -> CommandResult {
  before = all_files()
  result = run_command("{command} --dry-run")
  expect all_files() == before
  result
}

// The names of the files in plans/, sorted.
pub fn files_in_plans() -> List<Text> {
  all_files()
    .keys()
    .filter_map(path => path.strip_prefix("ix/plans/").map(name => "{name}"))
    .sorted()
}

// Leaves just the plans of two switches that are gone in plans/, and writes a batch.
pub fn plant_old_plans() {
  for name in files_in_plans() { remove_file("ix/plans/{name}") }
  write_file("ix/plans/gone1.csv", plan_header + "2,x,we,di1\n")
  write_file("ix/plans/gone2.csv", plan_header)
  write_file("batch.csv", batch_header + "reserve,x,ann1,bo1,,\n")
}

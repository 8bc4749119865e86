// The sample site and the helpers that the tests in scenes/ share. Those run the real main on a
// simulated machine, and each file there has one subject.
import file_details
import sim
import server/scenarios {
  CommandResult, check_concurrent, main_host, read_file, remove_file, run_command, write_file,
}

// The short way from west to east is one trunk, and the long way is through north.
pub const plain_trunks = "trunk,switch_a,switch_b\nwe,west,east\nwn,west,north\nne,north,east\n"

pub const open_trunks =  // the same, with the column that a drain needs
  "trunk,switch_a,switch_b,state\nwe,west,east,\nwn,west,north,\nne,north,east,\n"

// The site that's under maintenance. Trunk we is closed, and link ab is on it.
pub const closed_trunks =
  "trunk,switch_a,switch_b,state\nwe,west,east,closed\nwn,west,north,open\nne,north,east,\n"

// Bo has a second port, which his links can move to.
pub const ports =
  "port,member,switch\nann1,Ann,west\nbo1,Bo,east\nbo2,Bo,north\ncy1,Cy,west\ndi1,Di,east\n"

pub const link_ab = "ab,ann1,bo1,100,we,100-102,Ann,Bo\n"

pub const links_header = "link,port_a,port_b,tag,via,tags\n"  // the older form
pub const members_header = "link,port_a,port_b,tag,via,tags,member_a,member_b\n"
pub const batch_header = "action,link,port_a,port_b,tags,via\n"
pub const report_header = "line,link,result,tag,via,trunk,reason,proposed_tag,proposed_via\n"
pub const drain_header = "link,result,member_a,member_b,old_tag,tag,old_via,via,reason\n"
pub const plan_header = "tag,link,from,to\n"
pub const plan_files: List<Text> = ["ix/plans/west.csv", "ix/plans/north.csv", "ix/plans/east.csv"]

// Plays a scene on the site ix. `links` has the rows of its links.csv, if it has one.
pub fn with_site(trunks: Str = plain_trunks, links: Str? = none, scene: fn()) {
  files = [("ix/trunks.csv", trunks), ("ix/ports.csv", ports)]
  scenarios.run(main, autostart: false, files: files.map(x => (x.0, x.1.bytes)), () => {
    if links is some(rows) { write_file("ix/links.csv", members_header + rows) }
    scene()
  })
}

// Plays a scene on a site of its own, and returns what the scene does. Each command has work to do
// there: batch.csv has a row, and unless the site is new, a link has to move and an old plan to go.
pub fn on_own_site<T: Owned>(is_new: Bool = false, scene: fn() -> T) -> T {
  var answer: T? = none
  with_site(trunks: closed_trunks, links: if is_new { none } else { link_ab }, () => {
    write_file("batch.csv", batch_header + "reserve,cd,cy1,di1,100,\n")
    if not is_new { write_file("ix/plans/gone.csv", plan_header) }
    answer = scene()
  })

  answer else panic("the scene has run")
}

pub fn apply_rows(rows: Str, accept: Bool = false) -> CommandResult {
  write_file("batch.csv", batch_header + rows)
  run_command(if accept { "apply ix batch.csv --accept" } else { "apply ix batch.csv" })
}

// A run of `apply` that prints these rows of a report, and no message.
pub fn reports(exit_code: u8, rows: Str) -> CommandResult {
  CommandResult { exit_code, stdout: "{report_header}{rows}\n" }
}

// The same for `drain`.
pub fn drain_reports(exit_code: u8, rows: Str) -> CommandResult {
  CommandResult { exit_code, stdout: "{drain_header}{rows}\n" }
}

// Every file on the machine, with its contents.
pub fn all_files() -> Map<Text, List<u8>> { main_host().edit_disk(disk => copy disk.files) }

// Runs a command that has to exit with 2, print no report and change nothing. Returns its message.
pub fn refusal_of(command: Str) -> Text {
  before = all_files()
  result = run_command(command)
  expect result.exit_code == 2 and result.stdout == ""
  expect all_files() == before
  result.stderr
}

// Runs a command with --dry-run, which has to change no file.
pub fn dry_run(command: Str) -> CommandResult {
  before = all_files()
  result = run_command("{command} --dry-run")
  expect all_files() == before
  result
}

// The names of the files in plans/, sorted.
pub fn files_in_plans() -> List<Text> {
  all_files()
    .keys()
    .filter_map(path => path.strip_prefix("ix/plans/").map(name => "{name}"))
    .sorted()
}

// Leaves just the plans of two switches that are gone in plans/, and writes a batch.
pub fn plant_old_plans() {
  for name in files_in_plans() { remove_file("ix/plans/{name}") }
  write_file("ix/plans/gone1.csv", plan_header + "2,x,we,di1\n")
  write_file("ix/plans/gone2.csv", plan_header)
  write_file("batch.csv", batch_header + "reserve,x,ann1,bo1,,\n")
}

// An edit that's valid, and that leaves the file's size alone.
table SiteFile | path: Str       | was: Str  | now: Str {
  trunks       | "ix/trunks.csv" | "wn,west" | "nw,west"
  ports        | "ix/ports.csv"  | "cy1,Cy"  | "cy1,Jo"
  links        | "ix/links.csv"  | "100-102" | "100-103"
}

type Change =
  | edited(SiteFile)
  | emptied(SiteFile)
  | removed(SiteFile)
  | denied(SiteFile)
  | rewritten(SiteFile)
  | created

fn Change.file(self) -> SiteFile {
  match self {
    :edited(file) | :emptied(file) | :removed(file) | :denied(file) | :rewritten(file) => file
    :created => :links
  }
}

fn Change.make(self) {
  file = @file()
  match self {
    :edited(_) => write_file(file.path, (read_file(file.path) else "").replace(file.was, file.now))
    :rewritten(_) => write_file(file.path, read_file(file.path) else "")
    :emptied(_) => write_file(file.path, "")
    :removed(_) => remove_file(file.path)
    :denied(_) => main_host().edit_disk(disk => { disk.denied = [file.path] })
    :created => write_file(file.path, members_header + link_ab)
  }
}

// How a run ended, and whether it left the files as a change had.
data Ending { result: CommandResult, files: Map<Text, List<u8>>, is_untouched: Bool }

// Runs a command, and makes a change just before one of its file operations.
fn run_with_change(command: Str, change: Change, operation: Int) -> Ending {
  on_own_site(is_new: change is :created, () => {
    (result, changed) = sim.pause_at_file_operation(
      operation,
      1m,
      () => run_command(command),
      _ => {
        change.make()
        all_files()
      },
    )
    Ending { result, files: all_files(), is_untouched: changed == all_files() }
  })
}

test "any change to the site while it's loaded or worked on is either loaded or stops the run"
    with scenarios {
  set_time_limit(120s)
  command = each("apply ix batch.csv", "drain ix", "drain ix --dry-run", "plan ix")
  is_new = each(false, true)

  // A run loads links.csv last. So its work is done once a change to that comes too late to load.
  last: Change = if is_new { :created } else { :edited(:links) }
  in_time = run_with_change(command, last, 1)
  var ready = 2
  while run_with_change(command, last, ready) == in_time { ready += 1 }

  changes: List<Change> = if is_new {
    [:created]
  } else {
    SiteFile.all.flat_map(file => {
      [Change.edited(file), :emptied(file), :removed(file), :denied(file)]
    })
  }

  for change in changes {
    loaded = run_with_change(command, change, 1)
    stopped = CommandResult {
      exit_code: 2,
      stderr: "vlans: nothing was saved, since the site changed during the run: {change.file().path}\n",
    }

    for operation in 2..=ready {
      ending = run_with_change(command, change, operation)
      if operation < ready and ending == loaded { continue }
      expect ending.result == stopped and ending.is_untouched
    }
  }
}

test "a file that's written again as it was hasn't changed" with scenarios {
  command = each("apply ix batch.csv", "drain ix --dry-run")
  file = each(SiteFile.all)
  expected = run_with_change(command, :rewritten(file), 1)
  expect expected.result.exit_code == 0
  for operation in 2..=25 {
    expect run_with_change(command, :rewritten(file), operation).result == expected.result
  }
}

test "a site's path may end in a dot" with scenarios {
  with_site(trunks: closed_trunks, links: link_ab, () => {
    expect run_command("drain ix/.") == drain_reports(0, "ab,moved,Ann,Bo,100,100,we,wn ne,")

    write_file("trunks.csv", open_trunks)
    write_file("ports.csv", ports)
    write_file("batch.csv", batch_header + "reserve,ab,ann1,bo1,100,\n")
    expect run_command("apply ./. batch.csv") == reports(0, "2,ab,reserved,100,we,,,,")
    expect run_command("drain .") == CommandResult { stdout: drain_header }
  })
}

// Runs a command on a site whose links.csv is a symbolic link.
fn run_on_linked_site(command: Str) -> (CommandResult, Map<Text, List<u8>>) {
  on_own_site(() => {
    main_host().run_function(() => {
      io.rename("ix/links.csv", "ix/kept.csv")
      file_details.make_symlink("kept.csv", "ix/links.csv")
    })

    (run_command(command), all_files())
  })
}

// Each of these leads to the site.
table Start | text: Str {
  bare      | "ix"
  dotted    | "./ix"
  absolute  | "/here/ix"
}

// Each of these leads from a folder back to itself.
table Detour | text: Str {
  slash      | "/"
  dot        | "/."
  up         | "/../ix"
  down       | "/plans/.."
}

type Detours = List<Detour> where it.size <= 4

table Verb | command: Str {
  apply    | "apply SITE batch.csv"
  drain    | "drain SITE"
  plan     | "plan SITE"
}

test "however a site's path is spelled, each command does the same" (
  detours: Detours,
  start: Start,
  verb: Verb,
) with scenarios {
  path = start.text + detours.map(detour => "{detour.text}").join("")
  expected = run_on_linked_site(verb.command.replace("SITE", "ix"))
  expect expected.0.exit_code == 0
  expect run_on_linked_site(verb.command.replace("SITE", path)) == expected
}

test "runs take turns even if they spell the site's path differently" with scenarios {
  set_time_limit(120s)
  with_site(() => {
    write_file("first.csv", batch_header + "reserve,x,ann1,bo1,,\n")
    write_file("second.csv", batch_header + "reserve,y,cy1,di1,,\n")
    check_concurrent("apply ix/. first.csv", "apply ix second.csv")
    expect run_command("plan ix/.") == CommandResult {}
  })
}

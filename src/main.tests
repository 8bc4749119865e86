// The sample site and the helpers that the tests in scenes/ share. Those run the real main on a
// simulated machine, and each file there has one subject.
import file_details
import sim
import server/scenarios {
  CommandResult, check_all_or_nothing, check_concurrent, main_host, read_file, remove_file,
  run_command, write_file,
}

// The short way from west to east is one trunk, and the long way is through north.
pub const plain_trunks = "trunk,switch_a,switch_b\nwe,west,east\nwn,west,north\nne,north,east\n"

pub const open_trunks =  // the same, with the column that a drain needs
  "trunk,switch_a,switch_b,state\nwe,west,east,\nwn,west,north,\nne,north,east,\n"

// The site that's under maintenance. Trunk we is closed, and link ab is on it.
pub const closed_trunks =
  "trunk,switch_a,switch_b,state\nwe,west,east,closed\nwn,west,north,open\nne,north,east,\n"

// Bo has a second port, which his links can move to.
pub const ports =
  "port,member,switch\nann1,Ann,west\nbo1,Bo,east\nbo2,Bo,north\ncy1,Cy,west\ndi1,Di,east\n"

pub const link_ab = "ab,ann1,bo1,100,we,100-102,Ann,Bo\n"

pub const links_header = "link,port_a,port_b,tag,via,tags\n"  // the older form
pub const members_header = "link,port_a,port_b,tag,via,tags,member_a,member_b\n"
pub const batch_header = "action,link,port_a,port_b,tags,via\n"
pub const report_header = "line,link,result,tag,via,trunk,reason,proposed_tag,proposed_via\n"
pub const drain_header = "link,result,member_a,member_b,old_tag,tag,old_via,via,reason\n"
pub const plan_header = "tag,link,from,to\n"
pub const plan_files: List<Text> = ["ix/plans/west.csv", "ix/plans/north.csv", "ix/plans/east.csv"]

// Plays a scene on the site ix. `links` has the rows of its links.csv, if it has one.
pub fn with_site(trunks: Str = plain_trunks, links: Str? = none, scene: fn()) {
  files = [("ix/trunks.csv", trunks), ("ix/ports.csv", ports)]
  scenarios.run(main, autostart: false, files: files.map(x => (x.0, x.1.bytes)), () => {
    if links is some(rows) { write_file("ix/links.csv", members_header + rows) }
    scene()
  })
}

// Plays a scene on a site of its own, and returns what the scene does. Each command has work to do
// there: batch.csv has a row, and unless the site is new, a link has to move and an old plan to go.
pub fn on_own_site<T: Owned>(is_new: Bool = false, scene: fn() -> T) -> T {
  var answer: T? = none
  with_site(trunks: closed_trunks, links: if is_new { none } else { link_ab }, () => {
    write_file("batch.csv", batch_header + "reserve,cd,cy1,di1,100,\n")
    if not is_new { write_file("ix/plans/gone.csv", plan_header) }
    answer = scene()
  })

  answer else panic("the scene has run")
}

pub fn apply_rows(rows: Str, accept: Bool = false) -> CommandResult {
  write_file("batch.csv", batch_header + rows)
  run_command(if accept { "apply ix batch.csv --accept" } else { "apply ix batch.csv" })
}

// A run of `apply` that prints these rows of a report, and no message.
pub fn reports(exit_code: u8, rows: Str) -> CommandResult {
  CommandResult { exit_code, stdout: "{report_header}{rows}\n" }
}

// The same for `drain`.
pub fn drain_reports(exit_code: u8, rows: Str) -> CommandResult {
  CommandResult { exit_code, stdout: "{drain_header}{rows}\n" }
}

// Every file on the machine, with its contents.
pub fn all_files() -> Map<Text, List<u8>> { main_host().edit_disk(disk => copy disk.files) }

// Runs a command that has to exit with 2, print no report and change nothing. Returns its message.
pub fn refusal_of(command: Str) -> Text {
  before = all_files()
  result = run_command(command)
  expect result.exit_code == 2 and result.stdout == ""
  expect all_files() == before
  result.stderr
}

// Runs a command with --dry-run, which has to change no file.
pub fn dry_run(command: Str) -> CommandResult {
  before = all_files()
  result = run_command("{command} --dry-run")
  expect all_files() == before
  result
}

// The names of the files in plans/, sorted.
pub fn files_in_plans() -> List<Text> {
  all_files()
    .keys()
    .filter_map(path => path.strip_prefix("ix/plans/").map(name => "{name}"))
    .sorted()
}

// Leaves just the plans of two switches that are gone in plans/, and writes a batch.
pub fn plant_old_plans() {
  for name in files_in_plans() { remove_file("ix/plans/{name}") }
  write_file("ix/plans/gone1.csv", plan_header + "2,x,we,di1\n")
  write_file("ix/plans/gone2.csv", plan_header)
  write_file("batch.csv", batch_header + "reserve,x,ann1,bo1,,\n")
}

test "a plan lists what each tag joins on its switch, in order of tags" with scenarios {
  with_site(() => {
    write_file("ix/links.csv", links_header + "x,ann1,bo1,10,wn ne,10\ny,cy1,ann1,9,,9\n")
    expect run_command("plan ix") == CommandResult {}
    expect read_file("ix/plans/west.csv") == plan_header + "9,y,cy1,ann1\n10,x,ann1,wn\n"
    expect read_file("ix/plans/north.csv") == plan_header + "10,x,wn,ne\n"
    expect read_file("ix/plans/east.csv") == plan_header + "10,x,ne,bo1\n"
  })
}

test "a new site has empty plans, but one that lost its links isn't taken for new" with scenarios {
  with_site(() => {
    expect run_command("plan ix") == CommandResult {}
    expect read_file("ix/plans/north.csv") == plan_header
    remove_file("ix/links.csv")
    expect run_command("plan ix")
      == CommandResult { exit_code: 2, stderr: "vlans: ix/links.csv: no such file or folder\n" }
  })
}

test "a trunk can't be removed while a link uses it" with scenarios {
  with_site(() => {
    write_file("ix/links.csv", links_header + "x,ann1,bo1,10,we,10\n")
    write_file("ix/trunks.csv", plain_trunks.replace("we,west,east\n", ""))
    expect run_command("plan ix") == CommandResult {
      exit_code: 2,
      stderr: "vlans: ix/links.csv:2: link x: there's no trunk we\n",
    }
  })
}

test "links that can't be read aren't taken for none, and aren't overwritten" with scenarios {
  text = each(
    "",
    "link,port_a\n",
    links_header + "x,ann1,bo1,10,we",
    links_header + "x,ann1,bo1,10,we,10\ny,cy1,di1,10,we,10\n",
    "link,port_a,port_b,tag,via,tags,member_a\nx,ann1,bo1,10,we,10,Ann\n",
    members_header + "x,ann1,bo1,10,we,10,Ann,\n",
  )
  command = each("apply ix batch.csv", "plan ix", "drain ix")
  with_site(trunks: open_trunks, () => {
    write_file("ix/links.csv", text)
    write_file("batch.csv", batch_header + "reserve,z,ann1,bo1,,\n")
    result = run_command(command)
    expect result.exit_code == 2 and result.stdout == ""
    expect read_file("ix/links.csv") == text and read_file("ix/plans/west.csv") is none
  })
}

test "a port can't go to another member until its links have left it" with scenarios {
  with_site(trunks: open_trunks, () => {
    expect apply_rows("reserve,ab,ann1,bo1,100,\n") == reports(0, "2,ab,reserved,100,we,,,,")

    handed_over = ports.replace("bo1,Bo", "bo1,Eve")
    write_file("ix/ports.csv", handed_over)
    write_file("batch.csv", batch_header + "cancel,ab,,,,\n")
    for command in ["plan ix", "apply ix batch.csv", "drain ix"] {
      expect refusal_of(command)
        == "vlans: ix/links.csv:2: link ab: port bo1 was Bo's, but ports.csv gives it to Eve\n"
    }

    write_file("ix/ports.csv", ports)
    expect apply_rows("move,ab,bo2,ann1,,\n") == reports(0, "2,ab,moved,100,wn,,,,")
    expect read_file("ix/links.csv") == members_header + "ab,bo2,ann1,100,wn,100,Bo,Ann\n"

    write_file("ix/ports.csv", handed_over)
    expect apply_rows("reserve,ae,ann1,bo1,100-101,\n") == reports(0, "2,ae,reserved,101,we,,,,")
  })
}

test "a saved link can't have both of its ends at one member" with scenarios {
  with_site(() => {
    write_file("ix/ports.csv", ports.replace("bo1,Bo", "bo1,Ann"))
    write_file("ix/links.csv", links_header + "ann-bo,ann1,bo1,100,we,100\n")
    expect refusal_of("plan ix") == "vlans: ix/links.csv:2: link ann-bo: both ports belong to Ann\n"
  })
}

test "links that were saved with no members get them from ports.csv, and keep them" with scenarios {
  command = each("apply ix batch.csv", "plan ix", "drain ix")
  with_site(() => {
    if command == "drain ix" { write_file("ix/trunks.csv", open_trunks) }
    write_file("ix/links.csv", links_header + "x,bo1,ann1,10,we,10\n")
    write_file("batch.csv", batch_header)
    expect run_command(command).exit_code == 0
    expect read_file("ix/links.csv") == members_header + "x,bo1,ann1,10,we,10,Bo,Ann\n"

    write_file("ix/ports.csv", ports.replace("Ann", "Eve"))
    expect refusal_of(command).contains("port ann1 was Ann's")
  })
}

test "a member can be renamed in both ports.csv and links.csv" with scenarios {
  with_site(() => {
    write_file("ix/ports.csv", ports.replace("Bo", "Bo Networks"))
    write_file("ix/links.csv", members_header + "ab,ann1,bo1,100,we,100,Ann,Bo Networks\n")
    expect apply_rows("move,ab,ann1,bo2,,\n") == reports(0, "2,ab,moved,100,wn,,,,")
  })
}

// Some of these differ only in case, or in how an accent is encoded.
const members: List<Text> = ["Ann", "Bo", "Cy", "ANN", "Zo\u{eb}", "Zoe\u{308}"]
type MemberIndex = Size where it < 6
type PortNumber = Size where it < 6
type PortEdit = give(PortNumber, MemberIndex) | swap_members(PortNumber, PortNumber)
type PortPairs = List<(PortNumber, PortNumber)> where it.size <= 3
type PortEdits = List<PortEdit> where it.size <= 3

// Port p3 belongs to `owners[3]`, and so on.
fn port_rows(owners: [Text]) -> List<Text> {
  List.filled_by(6, i => "p{i},{owners[i]},{["west", "east", "north"][i % 3]}\n")
}

test "whatever ports.csv says next, a run goes ahead just if each link has the members it had" (
  pairs: PortPairs,
  edits: PortEdits,
  is_reordered: Bool,
) with scenarios {
  var owners = copy members
  for change in edits {
    match change {
      :give(port, member) => owners[port] = members[member]
      :swap_members(a, b) => owners.swap(a, b)
    }
  }

  ends = pairs.filter(((a, b)) => a != b)
  with_site(() => {
    write_file("ix/ports.csv", "port,member,switch\n" + port_rows(members).join(""))
    rows = List.filled_by(ends.size, i => "reserve,x{i},p{ends[i].0},p{ends[i].1},,\n")
    expect apply_rows(rows.join("")).exit_code == 0
    saved = read_file("ix/links.csv")

    edited = if is_reordered { port_rows(owners).reversed() } else { port_rows(owners) }
    write_file("ix/ports.csv", "port,member,switch\n" + edited.join(""))
    write_file("empty.csv", batch_header)
    write_file("cancel.csv", batch_header + "cancel,x0,,,,\n")
    for i, (a, b) in ends {
      port = [a, b].first_where(end => owners[end] != members[end]) else continue
      for command in ["plan ix", "apply ix empty.csv", "apply ix cancel.csv"] {
        message = refusal_of(command)
        for word in ["link x{i}:", "p{port}", members[port], owners[port]] {
          expect message.contains(word)
        }
      }

      return
    }

    for command in ["plan ix", "apply ix empty.csv"] {
      expect run_command(command).exit_code == 0
      expect read_file("ix/links.csv") == saved
    }
  })
}

test "a switch that's renamed leaves no plan behind, and other files stay" with scenarios {
  with_site(() => {
    write_file("ix/trunks.csv", plain_trunks.replace("east", "east2"))
    write_file("ix/ports.csv", ports.replace("east", "east2"))
    write_file("ix/links.csv", links_header + "ab,ann1,bo1,100,we,100\n")
    (old_plan, contacts) = (plan_header + "100,ab,we,bo1\n", "switch,phone\neast,5550100\n")
    write_file("ix/plans/east.csv", old_plan)
    write_file("ix/plans/east.txt", old_plan)
    write_file("ix/plans/contacts.csv", contacts)

    expect apply_rows("cancel,ab,,,,\nreserve,cd,cy1,di1,100,\n") == reports(0, """
      2,ab,canceled,100,we,,,,
      3,cd,reserved,100,we,,,,
      """)
    expect read_file("ix/links.csv") == members_header + "cd,cy1,di1,100,we,100,Cy,Di\n"
    expect files_in_plans() == ["contacts.csv", "east.txt", "east2.csv", "north.csv", "west.csv"]
    expect read_file("ix/plans/east2.csv") == plan_header + "100,cd,we,di1\n"
    expect read_file("ix/plans/east.txt") == old_plan
    expect read_file("ix/plans/contacts.csv") == contacts
  })
}

// A disk that ignores case takes some of these for one name.
table SwitchName    | text: Str {
  plain             | "east"
  capital           | "East"
  longer            | "east2"
  accented          | "Z\u{fc}rich"
  accented_capitals | "Z\u{dc}RICH"
  decomposed        | "Zu\u{308}rich"
}

table StrayName | path: Str          | suits_plan: Bool {
  gone          | "gone.csv"         | true
  hidden        | ".csv"             | true
  capitals      | "loud.CSV"         | false
  backup        | "west.csv.bak"     | false
  no_dot        | "westcsv"          | false
  below         | "old.csv/west.csv" | false
}

table StrayText | contents: Str                     | suits_plan: Bool {
  with_rows     | "tag,link,from,to\n7,x,we,bo1\n"  | true
  no_newline    | "tag,link,from,to"                | true
  crlf          | "tag,link,from,to\r\n7,x,a,b\r\n" | true
  empty         | ""                                | false
  shorter       | "tag,link,from\n"                 | false
  longer        | "tag,link,from,to,note\n"         | false
  spaced        | "tag,link,from,to \n"             | false
  lone_cr       | "tag,link,from,to\rx\n"           | false
  capitals      | "Tag,link,from,to\n"              | false
  second_line   | "\ntag,link,from,to\n"            | false
}

// How many byte-order marks a file starts with. A plan may have one.
type Marks = Size where it <= 2

// Before each run, the far switch gets a name, and a switch with no trunks comes or goes.
data Refit { name: SwitchName, has_spare: Bool, is_apply: Bool }
type Refits = List<Refit> where 1 <= it.size <= 3
type Strays = List<(StrayName, (Marks, StrayText))> where it.size <= 6

test "however the switches change, plans/ has just their plans and the files that aren't plans" (
  refits: Refits,
  strays: Strays,
  ignores_case: Bool,
) with scenarios {
  with_site(() => {
    main_host().edit_disk(disk => { disk.ignores_case = ignores_case })
    write_file("ix/links.csv", members_header + "x,ann1,bo1,7,we,7,Ann,Bo\n")
    var kept = Map<Text, Text>(), tag = 7
    for name, (marks, text) in Map.of_pairs(strays) {
      contents = "\u{feff}".repeat(marks) + text.contents
      write_file("ix/plans/{name.path}", contents)
      if not (name.suits_plan and marks <= 1 and text.suits_plan) { kept[name.path] = contents }
    }

    for refit in refits {
      far = refit.name.text
      spare = if refit.has_spare { "cy1,Cy,spare\n" } else { "" }
      write_file("ix/trunks.csv", "trunk,switch_a,switch_b\nwe,west,{far}\n")
      write_file("ix/ports.csv", "port,member,switch\nann1,Ann,west\nbo1,Bo,{far}\n{spare}")
      if refit.is_apply {
        tag += 1
        expect apply_rows("move,x,ann1,bo1,{tag},\n").exit_code == 0
      } else {
        expect run_command("plan ix") == CommandResult {}
      }

      var expected = copy kept
      expected["west.csv"] = plan_header + "{tag},x,ann1,we\n"
      expected["{far}.csv"] = plan_header + "{tag},x,we,bo1\n"
      if refit.has_spare { expected["spare.csv"] = plan_header }
      expect files_in_plans() == expected.keys().sorted()
      for name, text in expected { expect read_file("ix/plans/{name}") == text }
    }
  })
}

test "one byte-order mark makes no difference to whether a file is a plan" with scenarios {
  (marks, text) = (each(0..=2), each(StrayText.all))
  with_site(links: "", () => {
    contents = "\u{feff}".repeat(marks) + text.contents
    write_file("ix/plans/gone.csv", contents)
    expect run_command("plan ix") == CommandResult {}
    expect read_file("ix/plans/gone.csv")
      == if marks <= 1 and text.suits_plan { none } else { contents }
  })
}

test "a run that exits with 2 removes no plan, and one that exits with 1 does" with scenarios {
  with_site(links: "", () => {
    plant_old_plans()
    write_file("broken.csv", batch_header + "reserve,y,cy1")
    expect refusal_of("apply ix broken.csv").starts_with("vlans: broken.csv:2: ")
    expect apply_rows("cancel,y,,,,\n").exit_code == 1
    expect files_in_plans() == ["east.csv", "north.csv", "west.csv"]
  })
}

test "a file that can't be read may be an old plan, so it's named, and the rest goes on"
    with scenarios {
  (command, stdout) =
    each(("plan ix", ""), ("apply ix batch.csv", "{report_header}2,x,reserved,2,we,,,,\n"))
  with_site(links: "", () => {
    plant_old_plans()
    main_host().edit_disk(disk => { disk.denied = ["ix/plans/gone1.csv"] })
    problem = "an old plan may be left: ix/plans/gone1.csv: access is denied"
    expect run_command(command) == CommandResult {
      exit_code: 3,
      stdout,
      stderr: "vlans: the links are saved, but {problem}\n",
    }

    expect files_in_plans() == ["east.csv", "gone1.csv", "north.csv", "west.csv"]
  })
}

test "old plans go even if a present one can't be written" with scenarios {
  with_site(links: "", () => {
    plant_old_plans()
    write_file("ix/plans/west.csv/in-the-way", "")
    expect run_command("plan ix").exit_code == 3
    expect files_in_plans() == ["west.csv/in-the-way"]
  })
}

test "an old plan that can't be removed is named, and the rest goes on" with scenarios {
  with_site(() => {
    // Each change to the disk fails in turn, until it's the first removal that does.
    for changes in 0..30 {
      write_file("ix/links.csv", members_header)
      plant_old_plans()
      main_host().edit_disk(disk => { disk.failing_changes = [changes] })
      result = run_command("apply ix batch.csv")
      if read_file("ix/plans/gone1.csv") is none { continue }  // A save survives some failures.
      expect result.exit_code == 3
      if read_file("ix/plans/gone2.csv") is not none { continue }

      expect result.stdout == report_header + "2,x,reserved,2,we,,,,\n"
      expect result.stderr.contains("an old plan may be left: ix/plans/gone1.csv: ")
      expect files_in_plans() == ["east.csv", "gone1.csv", "north.csv", "west.csv"]
      expect read_file("ix/plans/east.csv") == plan_header + "2,x,we,bo1\n"
      return
    }

    panic("no run got as far as the old plans")
  })
}

test "whatever fails while old plans go, the next run finishes the job" with scenarios {
  set_time_limit(120s)
  with_site(links: "", () => {
    plant_old_plans()
    write_file("look.csv", batch_header + "move,x,ann1,bo1,,\n")
    check_all_or_nothing("apply ix batch.csv", reads: ["apply ix look.csv"])
  })
}

// An edit that's valid, and that leaves the file's size alone.
table SiteFile | path: Str       | was: Str  | now: Str {
  trunks       | "ix/trunks.csv" | "wn,west" | "nw,west"
  ports        | "ix/ports.csv"  | "cy1,Cy"  | "cy1,Jo"
  links        | "ix/links.csv"  | "100-102" | "100-103"
}

type Change =
  | edited(SiteFile)
  | emptied(SiteFile)
  | removed(SiteFile)
  | denied(SiteFile)
  | rewritten(SiteFile)
  | created

fn Change.file(self) -> SiteFile {
  match self {
    :edited(file) | :emptied(file) | :removed(file) | :denied(file) | :rewritten(file) => file
    :created => :links
  }
}

fn Change.make(self) {
  file = @file()
  match self {
    :edited(_) => write_file(file.path, (read_file(file.path) else "").replace(file.was, file.now))
    :rewritten(_) => write_file(file.path, read_file(file.path) else "")
    :emptied(_) => write_file(file.path, "")
    :removed(_) => remove_file(file.path)
    :denied(_) => main_host().edit_disk(disk => { disk.denied = [file.path] })
    :created => write_file(file.path, members_header + link_ab)
  }
}

// How a run ended, and whether it left the files as a change had.
data Ending { result: CommandResult, files: Map<Text, List<u8>>, is_untouched: Bool }

// Runs a command, and makes a change just before one of its file operations.
fn run_with_change(command: Str, change: Change, operation: Int) -> Ending {
  on_own_site(is_new: change is :created, () => {
    (result, changed) = sim.pause_at_file_operation(
      operation,
      1m,
      () => run_command(command),
      _ => {
        change.make()
        all_files()
      },
    )
    Ending { result, files: all_files(), is_untouched: changed == all_files() }
  })
}

test "any change to the site while it's loaded or worked on is either loaded or stops the run"
    with scenarios {
  set_time_limit(120s)
  command = each("apply ix batch.csv", "drain ix", "drain ix --dry-run", "plan ix")
  is_new = each(false, true)

  // A run loads links.csv last. So its work is done once a change to that comes too late to load.
  last: Change = if is_new { :created } else { :edited(:links) }
  in_time = run_with_change(command, last, 1)
  var ready = 2
  while run_with_change(command, last, ready) == in_time { ready += 1 }

  changes: List<Change> = if is_new {
    [:created]
  } else {
    SiteFile.all.flat_map(file => {
      [Change.edited(file), :emptied(file), :removed(file), :denied(file)]
    })
  }

  for change in changes {
    loaded = run_with_change(command, change, 1)
    stopped = CommandResult {
      exit_code: 2,
      stderr: "vlans: nothing was saved, since the site changed during the run: {change.file().path}\n",
    }

    for operation in 2..=ready {
      ending = run_with_change(command, change, operation)
      if operation < ready and ending == loaded { continue }
      expect ending.result == stopped and ending.is_untouched
    }
  }
}

test "a file that's written again as it was hasn't changed" with scenarios {
  command = each("apply ix batch.csv", "drain ix --dry-run")
  file = each(SiteFile.all)
  expected = run_with_change(command, :rewritten(file), 1)
  expect expected.result.exit_code == 0
  for operation in 2..=25 {
    expect run_with_change(command, :rewritten(file), operation).result == expected.result
  }
}

test "an old plan goes even if a spreadsheet has saved it with a byte-order mark" with scenarios {
  with_site(() => {
    write_file("ix/trunks.csv", plain_trunks.replace("east", "east2"))
    write_file("ix/ports.csv", ports.replace("east", "east2"))
    write_file("ix/links.csv", members_header + "ab,ann1,bo1,100,we,100,Ann,Bo\n")
    contacts = "\u{feff}tag,link,from,to,phone\r\n100,ab,we,bo1,555\r\n"
    write_file("ix/plans/east.csv", "\u{feff}tag,link,from,to\r\n100,ab,we,bo1\r\n")
    write_file("ix/plans/south.csv", "\u{feff}tag,link,from,to")
    write_file("ix/plans/contacts.csv", contacts)
    write_file("ix/plans/empty.csv", "\u{feff}")

    expect apply_rows("cancel,ab,,,,\nreserve,cd,cy1,di1,100,\n")
      == reports(0, "2,ab,canceled,100,we,,,,\n3,cd,reserved,100,we,,,,")
    expect files_in_plans() == ["contacts.csv", "east2.csv", "empty.csv", "north.csv", "west.csv"]
    expect read_file("ix/plans/contacts.csv") == contacts
    expect read_file("ix/plans/empty.csv") == "\u{feff}"
    expect refusal_of("apply ix ix/plans/east.csv").contains("no such file")
  })
}

test "a site's path may end in a dot" with scenarios {
  with_site(trunks: closed_trunks, links: link_ab, () => {
    expect run_command("drain ix/.") == drain_reports(0, "ab,moved,Ann,Bo,100,100,we,wn ne,")

    write_file("trunks.csv", open_trunks)
    write_file("ports.csv", ports)
    write_file("batch.csv", batch_header + "reserve,ab,ann1,bo1,100,\n")
    expect run_command("apply ./. batch.csv") == reports(0, "2,ab,reserved,100,we,,,,")
    expect run_command("drain .") == CommandResult { stdout: drain_header }
  })
}

// Runs a command on a site whose links.csv is a symbolic link.
fn run_on_linked_site(command: Str) -> (CommandResult, Map<Text, List<u8>>) {
  on_own_site(() => {
    main_host().run_function(() => {
      io.rename("ix/links.csv", "ix/kept.csv")
      file_details.make_symlink("kept.csv", "ix/links.csv")
    })

    (run_command(command), all_files())
  })
}

// Each of these leads to the site.
table Start | text: Str {
  bare      | "ix"
  dotted    | "./ix"
  absolute  | "/here/ix"
}

// Each of these leads from a folder back to itself.
table Detour | text: Str {
  slash      | "/"
  dot        | "/."
  up         | "/../ix"
  down       | "/plans/.."
}

type Detours = List<Detour> where it.size <= 4

table Verb | command: Str {
  apply    | "apply SITE batch.csv"
  drain    | "drain SITE"
  plan     | "plan SITE"
}

test "however a site's path is spelled, each command does the same" (
  detours: Detours,
  start: Start,
  verb: Verb,
) with scenarios {
  path = start.text + detours.map(detour => "{detour.text}").join("")
  expected = run_on_linked_site(verb.command.replace("SITE", "ix"))
  expect expected.0.exit_code == 0
  expect run_on_linked_site(verb.command.replace("SITE", path)) == expected
}

test "runs take turns even if they spell the site's path differently" with scenarios {
  set_time_limit(120s)
  with_site(() => {
    write_file("first.csv", batch_header + "reserve,x,ann1,bo1,,\n")
    write_file("second.csv", batch_header + "reserve,y,cy1,di1,,\n")
    check_concurrent("apply ix/. first.csv", "apply ix second.csv")
    expect run_command("plan ix/.") == CommandResult {}
  })
}

// A site is a folder with the operator's trunks.csv and ports.csv, and the tool's links.csv and
// plans/. links.csv is the record, and the plans can always be made again from it.
import file_details
import io
import system { Setting }
import ./fabric { Fabric }
import ./links
import ./plans
import ./register { Register }
import ./sheet { Mistake }

// Each case holds a message for the operator.
pub type Failure = bad_input(Text) | not_saved(Text)

// Waits for any other run on this site, and keeps others out until the result is dropped.
pub fn lock(folder: Setting) -> io.Lock {
  claim never uses files except [io.lock]

  io.lock("{folder}/") catch e { fail Failure.bad_input(e.unquoted()) }
}

// The folder stays a Setting until a file's name is added. In a Path, `/./` marks a name from data,
// so one such as `ix/.` can't be added to. The three files are Settings too, so that a message can
// spell them as the operator did.
fn trunks_file(folder: Setting) -> Setting { "{folder}/trunks.csv" }
fn ports_file(folder: Setting) -> Setting { "{folder}/ports.csv" }
fn links_file(folder: Setting) -> Setting { "{folder}/links.csv" }
fn plans_folder_of(folder: Setting) -> Path { "{folder}/plans" }

// The three files, as a run read them. A new site has no links.csv.
pub type Reading { trunks: Text, ports: Text, links: Text? }

pub data Loaded { fabric: Fabric, register: Register, reading: Reading }

pub fn load(folder: Setting, needs_state: Bool = false) -> Loaded {
  claim never uses files except [files.read]

  var fabric = Fabric.new()
  trunks = read_input("{trunks_file(folder)}")
  trunks.parse(text => fabric.add_trunks(text, needs_state))
  ports = read_input("{ports_file(folder)}")
  ports.parse(text => fabric.add_ports(text))

  // Links are saved before plans, so plans with no links.csv mean that it was lost. To start from
  // nothing then would give out tags that are in use.
  links_path: Path = "{links_file(folder)}"
  is_new = (not io.exists(links_path) and not io.exists(plans_folder_of(folder))) catch e {
    fail Failure.bad_input(e.unquoted())
  }

  reading = Reading { trunks: trunks.text, ports: ports.text, links: none }
  if is_new {
    return Loaded { fabric, register: Register.empty(), reading }
  }

  saved = read_input(links_path)
  register = saved.parse(text => links.parse(fabric, text))
  Loaded { fabric, register, reading: Reading { ..reading, links: saved.text } }
}

// Fails unless the three files still hold what was read. The lock only keeps out other runs on the
// same folder, so a person may have edited one, or put another folder in the site's place.
pub fn check_unchanged(folder: Setting, reading: Reading) {
  claim never uses files except [files.read]
  claim if succeeds {
    still_holds(expected: reading.trunks) returned true
      and still_holds(expected: reading.ports) returned true
      and still_holds(expected: reading.links) returned true
  }

  (trunks, ports, saved) = (trunks_file(folder), ports_file(folder), links_file(folder))
  var changed = List<Text>()
  if not still_holds("{trunks}", reading.trunks) { changed.push("{trunks}") }
  if not still_holds("{ports}", reading.ports) { changed.push("{ports}") }
  if not still_holds("{saved}", reading.links) { changed.push("{saved}") }
  if not changed.is_empty() {
    fail Failure.bad_input(
      "nothing was saved, since the site changed during the run: {changed.join(", ")}"
    )
  }
}

// Whether a file has just this text, or is missing if that's none. One that can't be read has
// changed.
fn still_holds(file: Path, expected: Str?) -> Bool {
  {
    text = expected else return not io.exists(file)

    // To read a pipe could be to wait for ever, with the site locked.
    io.stat(file)?.kind is some(:file) and io.read(file, max_bytes: text.size) == text.bytes
  } catch io.Error { .. } {
    false
  }
}

// A file's text, with its path for messages.
pub type Input { path: Path, text: Text }

// A batch may come through a pipe, so this can wait for as long as another program takes.
pub fn read_batch(path: Path) -> Input {
  claim never uses files except [files.read]

  read_input(path)
}

fn read_input(path: Path) -> Input {
  text = io.read_text(path) catch e { fail Failure.bad_input(e.unquoted()) }
  Input { path, text }
}

pub fn Input.parse<T: Owned>(self, parse: fn(Str) -> T fails Mistake) -> T {
  parse(@text) catch Mistake { line, message } {
    fail Failure.bad_input("{@path}:{line}: {message}")
  }
}

// A crash leaves all of the old links or all of the new ones.
pub fn save_links(folder: Setting, reading: Reading, fabric: Fabric, register: Register) {
  claim before io.save(_, _, _) { check_unchanged(folder, reading) returned _ }
  claim never uses files except [check_unchanged, io.save]
  claim io.save.calls.size <= 1 and if succeeds { io.save returned _ }

  // A change after the check may be missed, so the slow work comes before it.
  text = links.to_csv(fabric, register)
  check_unchanged(folder, reading)
  io.save("{links_file(folder)}", text) catch e {
    fail Failure.not_saved("the links may not be saved: {e.unquoted()}")
  }
}

// Leaves a current plan for each switch, and no other plan.
pub fn save_plans(folder: Setting, fabric: Fabric, register: Register) {
  // A file is only removed if it has just been read as a plan.
  claim before io.remove(removed, _) { last is_plan(removed) returned true }
  claim never uses files except [files.read, io.make_folders, io.save, io.remove]

  // No failure to check, remove or save a file is passed over.
  claim if succeeds {
    io.save never failed and io.remove never failed and is_plan never failed
  }

  plans_folder = plans_folder_of(folder)
  var not_removed = List<io.Error>(), problems = List<Text>()
  {
    io.make_folders(plans_folder)

    // Old plans go first. On a disk that ignores case, east.csv would later be East's new plan.
    not_removed = remove_old_plans(plans_folder, fabric)
    for id, plan in plans.to_csv(fabric, register) {
      io.save("{plans_folder}/{fabric.switches[id].name}.csv", plan)
    }
  } catch e {
    problems.push("some plans aren't: {e.unquoted()}")
  }

  for e in not_removed { problems.push("an old plan may be left: {e.unquoted()}") }
  if not problems.is_empty() {
    fail Failure.not_saved("the links are saved, but {problems.join("; ")}")
  }
}

// Does the reading that `save_plans` would, and fails where that would.
pub fn check_plans(folder: Setting, fabric: Fabric) {
  claim never uses files except [files.read]

  failures = each_old_plan(plans_folder_of(folder), fabric, _ => {}) catch e {
    // To make the folder is a write, which a dry run takes to succeed.
    if e.reason is :missing | :not_folder { return }
    [e]
  }

  if not failures.is_empty() {
    problems = failures.map(e => "an old plan might be left: {e.unquoted()}")
    fail Failure.not_saved("nothing has changed, but in a real run {problems.join("; ")}")
  }
}

// Removes the plans that aren't a present switch's. It goes on past failures, and returns them.
fn remove_old_plans(plans_folder: Path, fabric: Fabric) -> List<io.Error> {
  claim if result.is_empty() { io.remove never failed and is_plan never failed }

  each_old_plan(plans_folder, fabric, file => io.remove(file)) catch e { [e] }
}

// Handles each plan that isn't a present switch's, and returns the failures to read or handle a
// file. It only fails itself if the folder can't be listed.
fn each_old_plan(
  plans_folder: Path,
  fabric: Fabric,
  handle: fn(Path) fails io.Error,
) -> List<io.Error> {
  present = Set.of(fabric.switches.map(switch => "{switch.name}.csv"))
  var failures = List<io.Error>()
  for name in io.list_names(plans_folder) {
    if not name.ends_with(".csv") or present.has(name) { continue }
    file: Path = "{plans_folder}/{name}"
    {
      if is_plan(file) { handle(file) }
    } catch e {
      failures.push(e)
    }
  }

  failures
}

// A spreadsheet puts this at the start of a file that it saves as UTF-8.
const byte_order_mark = "\u{feff}"

// Whether a file's first line is a plan's header. A folder, a pipe or a symbolic link is no plan.
fn is_plan(file: Path) -> Bool {
  if file_details.metadata(file, follow: false)?.kind is not some(:file) { return false }
  var start = List.filled(byte_order_mark.size + plans.header.size + "\r\n".size, u8(0))
  size = io.open(file).read_at(0, edit start)
  line = start[..size].strip_prefix(byte_order_mark) else start[..size]
  rest = line.strip_prefix(plans.header) else return false
  rest.is_empty() or rest.starts_with("\n") or rest.starts_with("\r\n")
}

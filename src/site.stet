// A site is a folder with the operator's trunks.csv and ports.csv, and the tool's links.csv and
// plans/. links.csv is the record, and the plans can always be made again from it.
import io
import ./fabric { Fabric }
import ./links { Register }
import ./plans
import ./sheet { Mistake }

// Each case holds a message for the operator.
pub type Failure = bad_input(Text) | not_saved(Text)

// Waits for any other run on this site, and keeps others out until the result is dropped.
pub fn lock(folder: Path) -> io.Lock {
  io.lock("{folder}/") catch e { fail Failure.bad_input(e.unquoted()) }
}

pub fn load(folder: Path) -> (Fabric, Register) {
  claim never uses files except [files.read]

  var fabric = Fabric.new()
  read_input("{folder}/trunks.csv").parse(text => fabric.add_trunks(text))
  read_input("{folder}/ports.csv").parse(text => fabric.add_ports(text))

  // Links are saved before plans, so plans with no links.csv mean that it was lost. To start from
  // nothing then would give out tags that are in use.
  is_new = (not io.exists("{folder}/links.csv") and not io.exists("{folder}/plans")) catch e {
    fail Failure.bad_input(e.unquoted())
  }

  if is_new { return (fabric, Register.empty()) }
  register = read_input("{folder}/links.csv").parse(text => links.parse(fabric, text))
  (fabric, register)
}

// A file's text, with its path for messages.
pub type Input { path: Path, text: Text }

// A batch may come through a pipe, so this can wait for as long as another program takes.
pub fn read_batch(path: Path) -> Input {
  claim never uses files except [files.read]

  read_input(path)
}

fn read_input(path: Path) -> Input {
  text = io.read_text(path) catch e { fail Failure.bad_input(e.unquoted()) }
  Input { path, text }
}

pub fn Input.parse<T: Owned>(take self, parse: fn(Str) -> T fails Mistake) -> T {
  parse(@text) catch Mistake { line, message } {
    fail Failure.bad_input("{@path}:{line}: {message}")
  }
}

// A crash leaves all of the old links or all of the new ones.
pub fn save_links(folder: Path, fabric: Fabric, register: Register) {
  claim never uses files except [io.save]
  claim io.save.calls.size <= 1 and if succeeds { io.save returned _ }

  io.save("{folder}/links.csv", register.to_csv(fabric)) catch e {
    fail Failure.not_saved("the links may not be saved: {e.unquoted()}")
  }
}

pub fn save_plans(folder: Path, fabric: Fabric, register: Register) {
  {
    io.make_folders("{folder}/plans")
    for id, plan in plans.to_csv(fabric, register) {
      io.save("{folder}/plans/{fabric.switches[id].name}.csv", plan)
    }
  } catch e {
    fail Failure.not_saved("the links are saved, but some plans aren't: {e.unquoted()}")
  }
}

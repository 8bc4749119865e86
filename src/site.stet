// A site is a folder with the operator's trunks.csv and ports.csv, and the tool's links.csv and
// plans/. links.csv is the record, and the plans can always be made again from it.
import io
import ./fabric { Fabric }
import ./links { Register }
import ./plans
import ./sheet { Mistake }

// Each case holds a message for the operator.
pub type Failure = bad_input(Text) | not_saved(Text)

// Waits for any other run on this site, and keeps others out until the result is dropped.
pub fn lock(folder: Path) -> io.Lock {
  io.lock("{folder}/") catch e { fail Failure.bad_input(e.unquoted()) }
}

pub fn load(folder: Path) -> (Fabric, Register) {
  var fabric = Fabric.new()
  read_sheet("{folder}/trunks.csv", text => fabric.add_trunks(text))
  read_sheet("{folder}/ports.csv", text => fabric.add_ports(text))

  // Links are saved before plans, so plans with no links.csv mean that it was lost. To start from
  // nothing then would give out tags that are in use.
  is_new = (not io.exists("{folder}/links.csv") and not io.exists("{folder}/plans")) catch e {
    fail Failure.bad_input(e.unquoted())
  }

  if is_new { return (fabric, Register.empty()) }
  register = read_sheet("{folder}/links.csv", text => links.parse(fabric, text))
  (fabric, register)
}

pub fn read_sheet<T: Owned>(path: Path, parse: fn(Str) -> T fails Mistake) -> T {
  text = io.read_text(path) catch e { fail Failure.bad_input(e.unquoted()) }
  parse(text) catch Mistake { line, message } { fail Failure.bad_input("{path}:{line}: {message}") }
}

// A crash leaves all of the old links or all of the new ones.
pub fn save_links(folder: Path, fabric: Fabric, register: Register) {
  claim never uses files except [io.save]
  claim io.save.calls.size <= 1 and if succeeds { io.save returned _ }

  io.save("{folder}/links.csv", register.to_csv(fabric)) catch e {
    fail Failure.not_saved("the links may not be saved: {e.unquoted()}")
  }
}

pub fn save_plans(folder: Path, fabric: Fabric, register: Register) {
  {
    io.make_folders("{folder}/plans")
    for id, plan in plans.to_csv(fabric, register) {
      io.save("{folder}/plans/{fabric.switches[id].name}.csv", plan)
    }
  } catch e {
    fail Failure.not_saved("the links are saved, but some plans aren't: {e.unquoted()}")
  }
}

// The command line. README.md describes the files and the exit codes.
import cli
import io
import system { Setting }
import ./batch
import ./booking
import ./drain
import ./ledger
import ./register { Register }
import ./report
import ./site { Loaded }

// Reserves VLAN tags for private links between an exchange's members.
type Command =
  // carry out a batch of requests, and write the plans
  | apply(site: cli.File, batch: cli.File, ApplyOptions)
  | drain(site: cli.File, DrainOptions)  // move every link off the closed trunks, or none
  | plan(site: cli.File)                 // write each switch's plan again from the saved links

data ApplyOptions {
  accept: Bool,  // grant refused rows their proposals, once the batch has run
}

data DrainOptions {
  retag: Bool,    // give a link another tag of its range if it can't keep its own
  dry_run: Bool,  // print the report, and change no file
}

Command is cli.Cli
ApplyOptions is cli.Cli
DrainOptions is cli.Cli

// A plan never shows a tag that a crash could give to another link.
claim before site.save_plans(_, _, planned) { site.save_links(register: planned) returned _ }

// A run waits for its turn before it reads the links, and saves them in one piece.
claim before site.load(_, _) { site.lock returned _ }
claim before site.save_links(_, _, _, _) { site.load returned _ and site.save_links never called }

// The files are checked against what this run loaded from them.
claim before site.check_unchanged(folder, reading) {
  last site.load(folder) returned loaded and loaded.reading == reading
}

// In its turn it reads only the site's files, since whatever writes the batch may need a turn too.
claim before site.read_batch(_) { site.lock never called }

claim never uses files except [
  site.read_batch,
  site.lock,
  site.load,
  site.check_unchanged,
  site.save_links,
  site.save_plans,
  site.check_plans,
]

// Tags change hands only by a whole route at a time.
claim never uses ledger.Segments.hold except [ledger.reserve]
claim never uses ledger.Segments.release except [ledger.reserve, ledger.release]

fn apply(folder: Setting, batch_file: Path, options: ApplyOptions) -> u8 {
  // The batch starts from the saved links, and nothing is reported until its result is saved.
  claim before booking.run(_, start, _, may_accept) {
    may_accept == options.accept and last site.load returned loaded and loaded.register == start
  }

  claim before site.save_links(_, _, _, saved) {
    last booking.run returned ran and ran.register == saved
  }

  claim before io.write_stdout(_) { site.save_links returned _ }

  input = site.read_batch(batch_file)
  lock = site.lock(folder)
  loaded = site.load(folder)
  requests = input.parse(text => batch.parse(loaded.fabric, text))
  result = booking.run(loaded.fabric, loaded.register, requests, options.accept)
  effect = save(folder, loaded, result.register)
  has_refusal = result.outcomes.any(outcome => outcome.is_refusal())
  finish(lock, effect, has_refusal, () => report.to_csv(loaded.fabric, requests, result.outcomes))
}

fn drain_site(folder: Setting, options: DrainOptions) -> u8 {
  // The drain starts from the saved links, and nothing is reported until its result is saved.
  claim before drain.run(_, start, may_retag) {
    may_retag == options.retag and last site.load returned loaded and loaded.register == start
  }

  claim before site.save_links(_, _, _, saved) {
    last drain.run returned ran and ran.register == saved
  }

  claim before io.write_stdout(_) { options.dry_run or site.save_links returned _ }

  // Even a dry run only reports on a site that was unchanged once the drain had been worked out.
  claim before site.check_unchanged(_, _) { drain.run returned _ }
  claim before io.write_stdout(_) { site.check_unchanged returned _ }

  // Exit code 0 tells the operator that the closed trunks are empty.
  claim if succeeds and result <= 1 {
    last drain.run returned ran and (result == 1) == (ran.outcome is :stuck(_))
  }

  // These are the only two that write or remove a file.
  claim if options.dry_run {
    site.save_links never called and site.save_plans never called
  }

  lock = site.lock(folder)

  // Under any other heading, the closed trunks would seem to be open, and so to need no drain.
  loaded = site.load(folder, needs_state: true)
  result = drain.run(loaded.fabric, loaded.register, options.retag)
  effect = if options.dry_run {
    rehearse(folder, loaded)
  } else {
    save(folder, loaded, result.register)
  }

  is_stuck = result.outcome is :stuck(_)
  finish(lock, effect, is_stuck, () => report.drain_to_csv(loaded.fabric, result.outcome))
}

fn plan(folder: Setting) -> u8 {
  claim before site.save_links(_, _, _, saved) {
    last site.load returned loaded and loaded.register == saved
  }

  _lock = site.lock(folder)
  Loaded { fabric, register, reading } = site.load(folder)
  site.save_links(folder, reading, fabric, register)  // A new site has no links.csv yet.
  site.save_plans(folder, fabric, register)
  0
}

// What a run has done to the site, in a message's words, and what went wrong with its plans.
data Effect { summary: Text, plans_failure: site.Failure? = none }

// Saves the links, and then the plans. Once the links are saved, the run has happened. So a failure
// of the plans is returned, and the operator still gets the report.
fn save(folder: Setting, loaded: Loaded, register: Register) -> Effect {
  site.save_links(folder, loaded.reading, loaded.fabric, register)
  var effect = Effect { summary: "the links are saved" }
  site.save_plans(folder, loaded.fabric, register) catch failure { effect.plans_failure = failure }
  effect
}

// Stands in for `save` in a dry run. It makes the same checks, and changes no file.
fn rehearse(folder: Setting, loaded: Loaded) -> Effect {
  site.check_unchanged(folder, loaded.reading)
  var effect = Effect { summary: "nothing has changed" }
  site.check_plans(folder, loaded.fabric) catch failure { effect.plans_failure = failure }
  effect
}

// Settles the exit code, ends the run's turn on the site and prints its report.
fn finish(take lock: io.Lock, effect: Effect, is_refused: Bool, report_text: fn() -> Text) -> u8 {
  var exit_code: u8 = if is_refused { 1 } else { 0 }
  if effect.plans_failure is some(failure) { exit_code = report_failure(failure) }

  _ = take lock  // A long report, or a slow reader of it, mustn't hold up other runs.
  io.write_stdout(report_text()) catch e {
    fail site.Failure.not_saved("{effect.summary}, but the report was lost: {e.unquoted()}")
  }

  exit_code
}

fn report_failure(failure: site.Failure) -> u8 {
  match failure {
    :bad_input(message) => io.report(2, "vlans: {system.unquoted_line(message)}")
    :not_saved(message) => io.report(3, "vlans: {system.unquoted_line(message)}")
  }
}

fn main() -> u8 {
  command = cli.read<Command>("vlans") catch e { return cli.report(e) }
  {
    match command {
      :apply(folder, batch_file, options) => apply(folder.setting(), batch_file.path(), options)
      :drain(folder, options) => drain_site(folder.setting(), options)
      :plan(folder) => plan(folder.setting())
    }
  } catch failure {
    report_failure(failure)
  }
}

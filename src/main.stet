// The command line. README.md describes the files and the exit codes.
import cli
import io
import system { Setting }
import ./batch
import ./booking
import ./drain
import ./ledger
import ./report
import ./site { Loaded }

// Reserves VLAN tags for private links between an exchange's members.
type Command =
  // carry out a batch of requests, and write the plans
  | apply(site: cli.File, batch: cli.File, ApplyOptions)
  | drain(site: cli.File, DrainOptions)  // move every link off the closed trunks, or none
  | plan(site: cli.File)                 // write each switch's plan again from the saved links

data ApplyOptions {
  accept: Bool,  // grant refused rows their proposals, once the batch has run
}

data DrainOptions {
  retag: Bool,    // give a link another tag of its range if it can't keep its own
  dry_run: Bool,  // print the report, and change no file
}

Command is cli.Cli
ApplyOptions is cli.Cli
DrainOptions is cli.Cli

// A plan never shows a tag that a crash could give to another link.
claim before site.save_plans(_, _, planned) { site.save_links(register: planned) returned _ }

// A run waits for its turn before it reads the links, and saves them in one piece.
claim before site.load(_, _) { site.lock returned _ }
claim before site.save_links(_, _, _, _) { site.load returned _ and site.save_links never called }

// The files are checked against what this run loaded from them.
claim before site.check_unchanged(folder, reading) {
  last site.load(folder) returned loaded and loaded.reading == reading
}

// In its turn it reads only the site's files, since whatever writes the batch may need a turn too.
claim before site.read_batch(_) { site.lock never called }

claim never uses files except [
  site.read_batch,
  site.lock,
  site.load,
  site.check_unchanged,
  site.save_links,
  site.save_plans,
  site.check_plans,
]

// Tags change hands only by a whole route at a time.
claim never uses ledger.Segments.hold except [ledger.reserve]
claim never uses ledger.Segments.release except [ledger.reserve, ledger.release]

fn apply(folder: Setting, batch_file: Path, options: ApplyOptions) -> u8 {
  // The batch starts from the saved links, and nothing is reported until its result is saved.
  claim before booking.run(_, start, _, may_accept) {
    may_accept == options.accept and last site.load returned loaded and loaded.register == start
  }

  claim before site.save_links(_, _, _, saved) {
    last booking.run returned ran and ran.register == saved
  }

  claim before io.write_stdout(_) { site.save_links returned _ }

  input = site.read_batch(batch_file)
  lock = site.lock(folder)
  Loaded { fabric, register: before, reading } = site.load(folder)
  requests = input.parse(text => batch.parse(fabric, text))
  result = booking.run(fabric, before, requests, options.accept)
  site.save_links(folder, reading, fabric, result.register)

  // The batch has happened now, so the operator gets its report even if a plan can't be written.
  var exit_code: u8 = if result.outcomes.any(outcome => outcome.is_refusal()) { 1 } else { 0 }
  site.save_plans(folder, fabric, result.register) catch failure {
    exit_code = report_failure(failure)
  }

  _ = take lock  // A slow reader of the report mustn't hold up other runs.
  io.write_stdout(report.to_csv(fabric, requests, result.outcomes)) catch e {
    fail site.Failure.not_saved("the links are saved, but the report was lost: {e.unquoted()}")
  }

  exit_code
}

fn drain_site(folder: Setting, options: DrainOptions) -> u8 {
  // The drain starts from the saved links, and nothing is reported until its result is saved.
  claim before drain.run(_, start, may_retag) {
    may_retag == options.retag and last site.load returned loaded and loaded.register == start
  }

  claim before site.save_links(_, _, _, saved) {
    last drain.run returned ran and ran.register == saved
  }

  claim before io.write_stdout(_) { options.dry_run or site.save_links returned _ }

  // Even a dry run only reports on a site that was unchanged once the drain had been worked out.
  claim before site.check_unchanged(_, _) { drain.run returned _ }
  claim before io.write_stdout(_) { site.check_unchanged returned _ }

  // Exit code 0 tells the operator that the closed trunks are empty.
  claim if succeeds and result <= 1 {
    last drain.run returned ran and (result == 1) == (ran.outcome is :stuck(_))
  }

  // These are the only two that write or remove a file.
  claim if options.dry_run {
    site.save_links never called and site.save_plans never called
  }

  lock = site.lock(folder)

  // Under any other heading, the closed trunks would seem to be open, and so to need no drain.
  Loaded { fabric, register: before, reading } = site.load(folder, needs_state: true)
  result = drain.run(fabric, before, options.retag)
  if options.dry_run {
    site.check_unchanged(folder, reading)
  } else {
    site.save_links(folder, reading, fabric, result.register)
  }

  var exit_code: u8 = if result.outcome is :stuck(_) { 1 } else { 0 }
  {
    if options.dry_run {
      site.check_plans(folder, fabric)
    } else {
      site.save_plans(folder, fabric, result.register)
    }
  } catch failure {
    exit_code = report_failure(failure)
  }

  _ = take lock  // A slow reader of the report mustn't hold up other runs.
  io.write_stdout(report.drain_to_csv(fabric, result.outcome)) catch e {
    done = if options.dry_run { "nothing has changed" } else { "the links are saved" }
    fail site.Failure.not_saved("{done}, but the report was lost: {e.unquoted()}")
  }

  exit_code
}

fn plan(folder: Setting) -> u8 {
  claim before site.save_links(_, _, _, saved) {
    last site.load returned loaded and loaded.register == saved
  }

  _lock = site.lock(folder)
  Loaded { fabric, register, reading } = site.load(folder)
  site.save_links(folder, reading, fabric, register)  // A new site has no links.csv yet.
  site.save_plans(folder, fabric, register)
  0
}

fn report_failure(failure: site.Failure) -> u8 {
  match failure {
    :bad_input(message) => io.report(2, "vlans: {system.unquoted_line(message)}")
    :not_saved(message) => io.report(3, "vlans: {system.unquoted_line(message)}")
  }
}

fn main() -> u8 {
  command = cli.read<Command>("vlans") catch e { return cli.report(e) }
  {
    match command {
      :apply(folder, batch_file, options) => apply(folder.setting(), batch_file.path(), options)
      :drain(folder, options) => drain_site(folder.setting(), options)
      :plan(folder) => plan(folder.setting())
    }
  } catch failure {
    report_failure(failure)
  }
}

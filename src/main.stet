// The command line. README.md describes the files and the exit codes.
import cli
import io
import system
import ./site

// Reserves VLAN tags for private links between an exchange's members.
type Command =
  | plan(site: cli.File)  // write each switch's plan again from the saved links

Command is cli.Cli

fn plan(folder: Path) -> u8 {
  _lock = site.lock(folder)
  (fabric, register) = site.load(folder)
  site.save_links(folder, fabric, register)  // A new site has no links.csv yet.
  site.save_plans(folder, fabric, register)
  0
}

fn report_failure(failure: site.Failure) -> u8 {
  match failure {
    :bad_input(message) => io.report(2, "vlans: {system.unquoted_line(message)}")
    :not_saved(message) => io.report(3, "vlans: {system.unquoted_line(message)}")
  }
}

fn main() -> u8 {
  command = cli.read<Command>("vlans") catch e { return cli.report(e) }
  {
    match command {
      :plan(folder) => plan(folder.path())
    }
  } catch failure {
    report_failure(failure)
  }
}

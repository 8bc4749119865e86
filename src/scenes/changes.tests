// A site whose files change while a run is at work on it.
import sim
import server/scenarios {
  CommandResult, main_host, read_file, remove_file, run_command, write_file,
}
import ../main { all_files, link_ab, members_header, on_own_site, ports }

// An edit that's valid, and that leaves the file's size alone.
table SiteFile | path: Str       | was: Str  | now: Str {
  trunks       | "ix/trunks.csv" | "wn,west" | "nw,west"
  ports        | "ix/ports.csv"  | "cy1,Cy"  | "cy1,Jo"
  links        | "ix/links.csv"  | "100-102" | "100-103"
}

type Change =
  | edited(SiteFile)
  | emptied(SiteFile)
  | removed(SiteFile)
  | denied(SiteFile)
  | rewritten(SiteFile)
  | created

fn Change.file(self) -> SiteFile {
  match self {
    :edited(file) | :emptied(file) | :removed(file) | :denied(file) | :rewritten(file) => file
    :created => :links
  }
}

fn Change.make(self) {
  file = @file()
  match self {
    :edited(_) => write_file(file.path, (read_file(file.path) else "").replace(file.was, file.now))
    :rewritten(_) => write_file(file.path, read_file(file.path) else "")
    :emptied(_) => write_file(file.path, "")
    :removed(_) => remove_file(file.path)
    :denied(_) => main_host().edit_disk(disk => { disk.denied = [file.path] })
    :created => write_file(file.path, members_header + link_ab)
  }
}

// How a run ended, and whether it left the files as a change had.
data Ending { result: CommandResult, files: Map<Text, List<u8>>, is_untouched: Bool }

// Runs a command, and makes a change just before one of its file operations.
fn run_with_change(command: Str, change: Change, operation: Int) -> Ending {
  on_own_site(is_new: change is :created, () => {
    (result, changed) = sim.pause_at_file_operation(
      operation,
      1m,
      () => run_command(command),
      _ => {
        change.make()
        all_files()
      },
    )
    Ending { result, files: all_files(), is_untouched: changed == all_files() }
  })
}

test "any change to the site while it's loaded or worked on is either loaded or stops the run"
    with scenarios {
  set_time_limit(120s)
  command = each("apply ix batch.csv", "drain ix", "drain ix --dry-run", "plan ix")
  is_new = each(false, true)

  // A run loads links.csv last. So its work is done once a change to that comes too late to load.
  last: Change = if is_new { :created } else { :edited(:links) }
  in_time = run_with_change(command, last, 1)
  var ready = 2
  while run_with_change(command, last, ready) == in_time { ready += 1 }

  changes: List<Change> = if is_new {
    [:created]
  } else {
    SiteFile.all.flat_map(file => {
      [Change.edited(file), :emptied(file), :removed(file), :denied(file)]
    })
  }

  for change in changes {
    loaded = run_with_change(command, change, 1)
    stopped = CommandResult {
      exit_code: 2,
      stderr: "vlans: nothing was saved, since the site changed during the run: {change.file().path}\n",
    }

    for operation in 2..=ready {
      ending = run_with_change(command, change, operation)
      if operation < ready and ending == loaded { continue }
      expect ending.result == stopped and ending.is_untouched
    }
  }
}

test "a file that's written again as it was hasn't changed" with scenarios {
  command = each("apply ix batch.csv", "drain ix --dry-run")
  file = each(SiteFile.all)
  expected = run_with_change(command, :rewritten(file), 1)
  expect expected.result.exit_code == 0
  for operation in 2..=25 {
    expect run_with_change(command, :rewritten(file), operation).result == expected.result
  }
}

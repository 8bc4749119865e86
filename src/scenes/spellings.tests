// The ways to spell a site's path on the command line.
import file_details
import io
import server/scenarios { CommandResult, check_concurrent, main_host, run_command, write_file }
import ../main {
  all_files, batch_header, closed_trunks, drain_header, drain_reports, link_ab, on_own_site,
  open_trunks, ports, reports, with_site,
}

test "a site's path may end in a dot" with scenarios {
  with_site(trunks: closed_trunks, links: link_ab, () => {
    expect run_command("drain ix/.") == drain_reports(0, "ab,moved,Ann,Bo,100,100,we,wn ne,")

    write_file("trunks.csv", open_trunks)
    write_file("ports.csv", ports)
    write_file("batch.csv", batch_header + "reserve,ab,ann1,bo1,100,\n")
    expect run_command("apply ./. batch.csv") == reports(0, "2,ab,reserved,100,we,,,,")
    expect run_command("drain .") == CommandResult { stdout: drain_header }
  })
}

// Runs a command on a site whose links.csv is a symbolic link.
fn run_on_linked_site(command: Str) -> (CommandResult, Map<Text, List<u8>>) {
  on_own_site(() => {
    main_host().run_function(() => {
      io.rename("ix/links.csv", "ix/kept.csv")
      file_details.make_symlink("kept.csv", "ix/links.csv")
    })

    (run_command(command), all_files())
  })
}

// Each of these leads to the site.
table Start | text: Str {
  bare      | "ix"
  dotted    | "./ix"
  absolute  | "/here/ix"
}

// Each of these leads from a folder back to itself.
table Detour | text: Str {
  slash      | "/"
  dot        | "/."
  up         | "/../ix"
  down       | "/plans/.."
}

type Detours = List<Detour> where it.size <= 4

table Verb | command: Str {
  apply    | "apply SITE batch.csv"
  drain    | "drain SITE"
  plan     | "plan SITE"
}

test "however a site's path is spelled, each command does the same" (
  detours: Detours,
  start: Start,
  verb: Verb,
) with scenarios {
  path = start.text + detours.map(detour => "{detour.text}").join("")
  expected = run_on_linked_site(verb.command.replace("SITE", "ix"))
  expect expected.0.exit_code == 0
  expect run_on_linked_site(verb.command.replace("SITE", path)) == expected
}

test "runs take turns even if they spell the site's path differently" with scenarios {
  set_time_limit(120s)
  with_site(() => {
    write_file("first.csv", batch_header + "reserve,x,ann1,bo1,,\n")
    write_file("second.csv", batch_header + "reserve,y,cy1,di1,,\n")
    check_concurrent("apply ix/. first.csv", "apply ix second.csv")
    expect run_command("plan ix/.") == CommandResult {}
  })
}

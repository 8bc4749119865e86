// These tests run the real main on a simulated machine.
import server/scenarios { CommandResult, read_file, remove_file, run_command, write_file }

// The short way from west to east is one trunk, and the long way is through north.
const trunks = "trunk,switch_a,switch_b\nwe,west,east\nwn,west,north\nne,north,east\n"
const ports = "port,member,switch\nann,Ann,west\nbo,Bo,east\ncy,Cy,west\ndi,Di,east\ned,Ed,north\n"
const links_header = "link,port_a,port_b,tag,via,tags\n"
const plan_header = "tag,link,from,to\n"

fn with_site(scene: fn()) {
  files = [("ix/trunks.csv", trunks), ("ix/ports.csv", ports)]
  scenarios.run(main, autostart: false, files: files.map(x => (x.0, x.1.bytes)), scene)
}

test "a plan lists what each tag joins on its switch, in order of tags" with scenarios {
  with_site(() => {
    write_file("ix/links.csv", links_header + "x,ann,bo,10,wn ne,10\ny,cy,ann,9,,9\n")
    expect run_command("plan ix") == CommandResult {}
    expect read_file("ix/plans/west.csv") == plan_header + "9,y,cy,ann\n10,x,ann,wn\n"
    expect read_file("ix/plans/north.csv") == plan_header + "10,x,wn,ne\n"
    expect read_file("ix/plans/east.csv") == plan_header + "10,x,ne,bo\n"
  })
}

test "a new site has empty plans, but one that lost its links isn't taken for new" with scenarios {
  with_site(() => {
    expect run_command("plan ix") == CommandResult {}
    expect read_file("ix/plans/north.csv") == plan_header
    remove_file("ix/links.csv")
    expect run_command("plan ix")
      == CommandResult { exit_code: 2, stderr: "vlans: ix/links.csv: no such file or folder\n" }
  })
}

test "a trunk can't be removed while a link uses it" with scenarios {
  with_site(() => {
    write_file("ix/links.csv", links_header + "x,ann,bo,10,we,10\n")
    write_file("ix/trunks.csv", trunks.replace("we,west,east\n", ""))
    expect run_command("plan ix") == CommandResult {
      exit_code: 2,
      stderr: "vlans: ix/links.csv:2: link x: there's no trunk we\n",
    }
  })
}

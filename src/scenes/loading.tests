// A run only starts from a links.csv that it can trust.
import server/scenarios { CommandResult, read_file, remove_file, run_command, write_file }
import ../main {
  batch_header, links_header, members_header, open_trunks, plain_trunks, plan_header, with_site,
}

test "a new site has empty plans, but one that lost its links isn't taken for new" with scenarios {
  with_site(() => {
    expect run_command("plan ix") == CommandResult {}
    expect read_file("ix/plans/north.csv") == plan_header
    remove_file("ix/links.csv")
    expect run_command("plan ix")
      == CommandResult { exit_code: 2, stderr: "vlans: ix/links.csv: no such file or folder\n" }
  })
}

test "a trunk can't be removed while a link uses it" with scenarios {
  with_site(() => {
    write_file("ix/links.csv", links_header + "x,ann1,bo1,10,we,10\n")
    write_file("ix/trunks.csv", plain_trunks.replace("we,west,east\n", ""))
    expect run_command("plan ix") == CommandResult {
      exit_code: 2,
      stderr: "vlans: ix/links.csv:2: link x: there's no trunk we\n",
    }
  })
}

test "links that can't be read aren't taken for none, and aren't overwritten" with scenarios {
  text = each(
    "",
    "link,port_a\n",
    links_header + "x,ann1,bo1,10,we",
    links_header + "x,ann1,bo1,10,we,10\ny,cy1,di1,10,we,10\n",
    "link,port_a,port_b,tag,via,tags,member_a\nx,ann1,bo1,10,we,10,Ann\n",
    members_header + "x,ann1,bo1,10,we,10,Ann,\n",
  )
  command = each("apply ix batch.csv", "plan ix", "drain ix")
  with_site(trunks: open_trunks, () => {
    write_file("ix/links.csv", text)
    write_file("batch.csv", batch_header + "reserve,z,ann1,bo1,,\n")
    result = run_command(command)
    expect result.exit_code == 2 and result.stdout == ""
    expect read_file("ix/links.csv") == text and read_file("ix/plans/west.csv") is none
  })
}

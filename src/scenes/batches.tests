// `apply`: what it reports and saves, even if it crashes or another run overlaps it.
import server/scenarios {
  CommandResult, check_all_or_nothing, check_concurrent, read_file, run_command, start_command,
  write_file,
}
import ../main {
  apply_rows, batch_header, links_header, members_header, plan_files, plan_header, ports,
  refusal_of, report_header, reports, with_site,
}
import ../model
import ../samples { Mesh }

test "links last from one batch to the next, and the plans follow them" with scenarios {
  with_site(() => {
    expect apply_rows("reserve,x,ann1,bo1,,\nreserve,y,cy1,di1,,\n")
      == reports(0, "2,x,reserved,2,we,,,,\n3,y,reserved,3,we,,,,")
    expect read_file("ix/plans/east.csv") == plan_header + "2,x,we,bo1\n3,y,we,di1\n"

    write_file("ix/ports.csv", ports + "di2,Di,north\n")
    expect apply_rows("cancel,x,,,,\nmove,y,cy1,di2,,\nmove,y,cy1,di2,,\n") == reports(0, """
      2,x,canceled,2,we,,,,
      3,y,moved,3,wn,,,,
      4,y,unchanged,3,wn,,,,
      """)
    expect read_file("ix/links.csv") == members_header + "y,cy1,di2,3,wn,2-4094,Cy,Di\n"
    expect read_file("ix/plans/east.csv") == plan_header
    expect read_file("ix/plans/north.csv") == plan_header + "3,y,wn,di2\n"
  })
}

test "the lowest free tag wins, and then the trunk that's listed first" with scenarios {
  with_site(trunks: "trunk,switch_a,switch_b\nz,west,east\na,west,east\nwn,west,north\n", () => {
    write_file("ix/ports.csv", ports + "eve1,Eve,west\nfay1,Fay,east\nfay2,Fay,east\n")
    result = apply_rows("""
      reserve,ab,ann1,bo1,,
      reserve,cd,cy1,di1,,
      reserve,ef,eve1,fay1,,
      cancel,ab,,,,
      move,ef,eve1,fay2,,
      reserve,ac,ann1,cy1,,
      reserve,top,ann1,bo1,4094,
      """)
    expect result == reports(0, """
      2,ab,reserved,2,z,,,,
      3,cd,reserved,2,a,,,,
      4,ef,reserved,3,z,,,,
      5,ab,canceled,2,z,,,,
      6,ef,moved,3,z,,,,
      7,ac,reserved,3,,,,,
      8,top,reserved,4094,z,,,,
      """)
  })
}

test "a move with a blank via takes a shortest path, even if that changes its tag" with scenarios {
  with_site(links: "ab,ann1,bo1,2,wn ne,2-4094,Ann,Bo\ncd,cy1,di1,2,we,2,Cy,Di\n", () => {
    write_file("ix/ports.csv", ports + "bo3,Bo,east\n")
    expect apply_rows("move,ab,ann1,bo3,,\n") == reports(0, "2,ab,moved,3,we,,,,")
  })
}

test "a refusal says where the tags ran out, and the other rows still happen" with scenarios {
  with_site(() => {
    result = apply_rows("""
      reserve,x,ann1,bo1,7,
      reserve,y,cy1,di1,7,
      reserve,z,ann1,di1,7,
      reserve,bell\u{7},cy1,di1,,
      reserve,w,cy1,di1,,
      """)
    expect result.exit_code == 1
    expect result.stdout.lines()[1..] == [
      "2,x,reserved,7,we,,,,",
      "3,y,refused,,,we,every candidate tag is taken on trunk we,7,wn ne",
      "4,z,refused,,,we,every candidate tag is taken on port ann1; "
        + "every candidate tag is taken on trunk we,,",
      "5,bell\u{fffd},refused,,,,the link needs a name,,",
      "6,w,reserved,2,we,,,,",
    ]
  })
}

test "a refusal names where the last candidate ran out, if no one place has them all"
    with scenarios {
  trunks = "trunk,switch_a,switch_b\nwn,west,north\nne,north,east\n"
  with_site(trunks, links: "cb,cy1,bo2,7,wn,7,Cy,Bo\ndb,di1,bo2,8,ne,8,Di,Bo\n", () => {
    write_file("ix/ports.csv", ports + "eve1,Eve,west\nfay1,Fay,east\n")
    result = apply_rows("""
      reserve,x,eve1,fay1,7-8,
      reserve,y,cy1,bo1,7,
      reserve,z,cy1,di1,7-8,
      reserve,w,eve1,fay1,7-9,
      """)
    (all, rest) = ("every candidate tag is taken", "every remaining candidate tag is taken")
    expect result == reports(1, """
      2,x,refused,,,ne,{rest} on trunk ne,,
      3,y,refused,,,wn,{all} on port cy1; {all} on trunk wn,,
      4,z,refused,,,ne,{rest} on port di1; {rest} on trunk ne,,
      5,w,reserved,9,wn ne,,,,
      """)
  })
}

test "a refusal that's only the ports' fault names no trunk" with scenarios {
  with_site(() => {
    result = apply_rows("reserve,x,ann1,cy1,7,\nreserve,y,bo1,di1,8,\nreserve,z,ann1,bo1,7-8,\n")
    expect result.stdout.lines()[3]
      == "4,z,refused,,,,every remaining candidate tag is taken on port bo1,,"
  })
}

test "a proposal isn't reserved until a request asks for it" with scenarios {
  with_site(() => {
    refused = apply_rows("reserve,x,ann1,bo1,7,\nreserve,y,cy1,di1,7,\n")
    expect refused.stdout.ends_with(",7,wn ne\n")
    expect read_file("ix/plans/north.csv") == plan_header
    expect apply_rows("reserve,y,cy1,di1,7,wn ne\n") == reports(0, "2,y,reserved,7,wn ne,,,,")
    expect read_file("ix/plans/north.csv") == plan_header + "7,y,wn,ne\n"
  })
}

test "a site with no trunks or ports refuses each request" with scenarios {
  with_site(() => {
    write_file("ix/trunks.csv", "trunk,switch_a,switch_b\n")
    write_file("ix/ports.csv", "port,member,switch\n")
    expect apply_rows("reserve,x,ann1,bo1,,\n")
      == reports(1, "2,x,refused,,,,there's no port ann1,,")
  })
}

test "a batch that isn't valid CSV changes nothing" with scenarios {
  with_site(() => {
    result = apply_rows("reserve,x,ann1,bo1,,\nreserve,y,cy1")
    expect result.exit_code == 2 and result.stdout == ""
    expect result.stderr.starts_with("vlans: batch.csv:3: ")
    expect read_file("ix/links.csv") is none
  })
}

test "a cancellation that lacks its commas stops the whole batch" with scenarios {
  with_site(links: "ab,ann1,bo1,100,we,100,Ann,Bo\n", () => {
    write_file("batch.csv", batch_header + "reserve,cd,cy1,di1,,\ncancel,ab\n")
    expect refusal_of("apply ix batch.csv").starts_with("vlans: batch.csv:3: ")
  })
}

test "a spreadsheet's batch is read, and its bad rows hold up no other" with scenarios {
  rows = """
    \u{feff}note,Link,ACTION,port_a,port_b,tags
    hi,x,reserve,ann1,bo1,4095
    ,x,reserve,bo1,bo2,
    ,,,,,
    ,ab,move,cy1,bo1,
    ,ab,reserve,cy1,di1,
    ,ab,delete,,,
    ,"c,d", Reserve ,cy1,di1,100-101

    """
  with_site(links: "ab,ann1,bo1,100,we,100,Ann,Bo\n", () => {
    write_file("batch.csv", rows.replace("\n", "\r\n"))
    expect run_command("apply ix batch.csv") == reports(1, """
      2,x,refused,,,,tags isn't a tag or a range within 2-4094,,
      3,x,refused,,,,both ports belong to Bo,,
      5,ab,refused,,,,a move can't change the link's members,,
      6,ab,refused,,,,another link has that name,,
      7,ab,refused,,,,the action isn't reserve or move or cancel,,
      8,"c,d",reserved,101,we,,,,
      """)
  })
}

test "a portal's own columns are ignored, even if two have the same heading" with scenarios {
  with_site(() => {
    write_file(
      "batch.csv",
      """
        action,link,port_a,member,port_b,member,tags
        reserve,x,ann1,Ann,bo1,Bo,7
        """,
    )
    expect run_command("apply ix batch.csv") == reports(0, "2,x,reserved,7,we,,,,")
  })
}

test "each batch's report, exit code, links and plans are the model's" (
  more: Mesh,
  seed: u64,
  may_accept: Bool,
) with scenarios {
  command = if may_accept { "apply ix batch.csv --accept" } else { "apply ix batch.csv" }
  line: Mesh = [(3, 2), (2, 1), (1, 0)]
  mesh: Mesh = line + more.first_items(5)
  with_site(() => {
    write_file("ix/trunks.csv", samples.trunks_csv(mesh))
    write_file("ix/ports.csv", samples.ports_csv())
    for case in model.random_cases(mesh, seed, 3, may_accept: may_accept) {
      write_file("batch.csv", case.batch)
      exit_code: u8 = if case.report.contains(",refused,") { 1 } else { 0 }
      expect run_command(command) == CommandResult { exit_code, stdout: case.report }
      expect read_file("ix/links.csv") == case.links
      for i, plan in case.plans { expect read_file("ix/plans/s{i}.csv") == plan }
    }
  })
}

test "the report is printed even if a plan can't be written" with scenarios {
  with_site(() => {
    write_file("ix/links.csv", links_header)
    write_file("ix/plans", "a file is in the way")
    result = apply_rows("reserve,x,ann1,bo1,,\n")
    expect result.exit_code == 3 and result.stdout == report_header + "2,x,reserved,2,we,,,,\n"
    expect result.stderr.starts_with("vlans: the links are saved, but some plans aren't: ")
  })
}

test "a report that nobody reads is an error, but the batch has happened" with scenarios {
  with_site(() => {
    write_file("batch.csv", batch_header + "reserve,x,ann1,bo1,,\n")
    process = start_command("apply ix batch.csv")
    process.close_output()
    expect process.wait_for_exit(1m) == 3
    expect read_file("ix/plans/west.csv") == plan_header + "2,x,ann1,we\n"
  })
}

test "whatever fails, the links are those from before the batch or after it" with scenarios {
  set_time_limit(120s)
  with_site(() => {
    expect apply_rows("reserve,x,ann1,bo1,,\n").exit_code == 0
    write_file("batch.csv", batch_header + "reserve,y,cy1,di1,,\nmove,x,ann1,bo1,,wn ne\n")
    check_all_or_nothing("apply ix batch.csv", ignored_files: plan_files)
  })
}

test "whatever fails in a site's first batch, the next run can go on from there" with scenarios {
  set_time_limit(120s)
  with_site(() => {
    write_file("batch.csv", batch_header + "reserve,x,ann1,bo1,,wn ne\n")

    // A move to where the link should be changes no link, and its report says whether it's there.
    write_file("look.csv", batch_header + "move,x,ann1,bo1,,\n")
    check_all_or_nothing("apply ix batch.csv", reads: ["apply ix look.csv"])
  })
}

table Concurrent | arguments: Str {
  first          | "apply ix first.csv"
  second         | "apply ix second.csv"
  plan           | "plan ix"
}

test "two runs at once act as if one ran after the other" with scenarios {
  set_time_limit(120s)
  (first, second) = (each(Concurrent.all), each(Concurrent.all))
  with_site(() => {
    write_file("first.csv", batch_header + "reserve,x,ann1,bo1,,\n")
    write_file("second.csv", batch_header + "reserve,y,cy1,di1,,\n")
    check_concurrent(first.arguments, second.arguments)
  })
}

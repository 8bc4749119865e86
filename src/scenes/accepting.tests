// `apply --accept`, which grants refused rows their proposals.
import server/scenarios {
  CommandResult, check_all_or_nothing, check_concurrent, read_file, run_command, write_file,
}
import ../main {
  apply_rows, batch_header, members_header, plan_files, plan_header, ports, refusal_of, reports,
  with_site,
}

// This link has tag 100 on the short way, and this one has tag 101.
const link_a1 = "a1,ann1,bo1,100,we,100,Ann,Bo\n"
const link_a2 = "a2,ann1,bo1,101,we,101,Ann,Bo\n"

test "an accepted row keeps its place, and its link is then like any other" with scenarios {
  with_site(() => {
    rows = "reserve,ab,ann1,bo1,100,\nreserve,cd,cy1,di1,100,\nreserve,cb,cy1,bo1,,\n"
    expect apply_rows(rows, accept: true) == reports(0, """
      2,ab,reserved,100,we,,,,
      3,cd,reserved,100,wn ne,,accepted the proposal,,
      4,cb,reserved,2,we,,,,
      """)
    expect read_file("ix/links.csv")?.ends_with("\ncd,cy1,di1,100,wn ne,100,Cy,Di\n") == true
    expect read_file("ix/plans/north.csv") == plan_header + "100,cd,wn,ne\n"

    expect apply_rows("reserve,cd,cy1,di1,100,\ncancel,cd,,,,\nreserve,cd,cy1,di1,100,\n")
      == reports(1, """
        2,cd,unchanged,100,wn ne,,,,
        3,cd,canceled,100,wn ne,,,,
        4,cd,refused,,,we,every candidate tag is taken on trunk we,100,wn ne
        """)
  })
}

test "an accepted move keeps its range, and gives up its old route" with scenarios {
  link_ad = "ad,ann1,di1,100,we,100,Ann,Di\n"
  with_site(links: link_ad + "cb,cy1,bo2,100,wn,100,Cy,Bo\n", () => {
    expect apply_rows("move,cb,cy1,bo1,,\n", accept: true)
      == reports(0, "2,cb,moved,100,wn ne,,accepted the proposal,,")
    expect read_file("ix/links.csv")
      == members_header + link_ad + "cb,cy1,bo1,100,wn ne,100,Cy,Bo\n"
    expect read_file("ix/plans/north.csv") == plan_header + "100,cb,wn,ne\n"
  })
}

test "a row with a via, or whose link is named again, isn't accepted" with scenarios {
  saved = link_a1 + "a2,ann1,bo1,200,we,200,Ann,Bo\na3,ann1,bo1,300,we,300,Ann,Bo\n"
  with_site(links: saved, () => {
    rows = """
      reserve,x,cy1,di1,100,we
      reserve,y,cy1,di1,200,
      cancel,y,,,,
      reserve,z,cy1,di1,300,
      reserve,w,cy1,zz,,
      """
    expect apply_rows(rows, accept: true) == reports(1, """
      2,x,refused,,,we,every candidate tag is taken on trunk we,100,wn ne
      3,y,refused,,,we,every candidate tag is taken on trunk we,200,wn ne
      4,y,refused,,,,there's no such link,,
      5,z,reserved,300,wn ne,,accepted the proposal,,
      6,w,refused,,,,there's no port zz,,
      """)
  })
}

test "even a bad row is a second thought, but only of the rows above it" with scenarios {
  (row, bad) = ("reserve,y,cy1,di1,100,\n", each("delete,y,,,,\n", "reserve, y ,cy1,zz,,\n"))
  with_site(links: link_a1, () => {
    expect apply_rows(row + bad, accept: true).stdout.lines()[1].ends_with("on trunk we,100,wn ne")
    expect read_file("ix/links.csv") == members_header + link_a1
    expect apply_rows(bad + row, accept: true).stdout.lines()[2]
      == "3,y,reserved,100,wn ne,,accepted the proposal,,"
  })
}

test "a later row has first pick over an accepted one, which keeps its range" with scenarios {
  with_site(links: link_a1 + link_a2, () => {
    expect apply_rows("reserve,cd,cy1,di1,100-101,\nreserve,cb,cy1,bo2,100,\n", accept: true)
      == reports(0, "2,cd,reserved,101,wn ne,,accepted the proposal,,\n3,cb,reserved,100,wn,,,,")
    expect read_file("ix/links.csv")?.ends_with("\ncd,cy1,di1,101,wn ne,100-101,Cy,Di\n") == true
  })
}

test "an accepted row may take what a later cancellation has freed" with scenarios {
  with_site(links: "ab,ann1,bo1,100,we,100,Ann,Bo\n", () => {
    expect apply_rows("reserve,cd,cy1,di1,100,\ncancel,ab,,,,\n", accept: true)
      == reports(0, "2,cd,reserved,100,we,,accepted the proposal,,\n3,ab,canceled,100,we,,,,")
  })
}

test "a row with no proposal stays refused" with scenarios {
  with_site(links: "ab,ann1,bo1,100,we,100,Ann,Bo\n", () => {
    write_file(
      "ix/trunks.csv",
      "trunk,switch_a,switch_b,state\nwe,west,east,\nwn,west,north,\nne,north,east,closed\n",
    )
    expect apply_rows("reserve,cd,cy1,di1,100,\n", accept: true)
      == reports(1, "2,cd,refused,,,we,every candidate tag is taken on trunk we,,")
  })
}

test "of rows that are proposed one tag, the first gets it and the next another" with scenarios {
  with_site(links: link_a1 + link_a2, () => {
    rows = ["x", "y", "z"].map(name => "reserve,{name},cy1,di1,100-101,\n").join("")
    expect apply_rows(rows).stdout.count(",100,wn ne\n") == 3
    expect apply_rows(rows, accept: true) == reports(1, """
      2,x,reserved,100,wn ne,,accepted the proposal,,
      3,y,reserved,101,wn ne,,accepted the proposal,,
      4,z,refused,,,we,every candidate tag is taken on trunk we,,
      """)
    expect read_file("ix/plans/north.csv") == plan_header + "100,x,wn,ne\n101,y,wn,ne\n"
  })
}

test "a new proposal doesn't take the one that a later row was given" with scenarios {
  with_site(links: link_a1 + link_a2, () => {
    rows = "reserve,x,cy1,di1,100,\nreserve,y,cy1,di1,100-101,\nreserve,z,cy1,di1,101,\n"
    expect apply_rows(rows, accept: true) == reports(1, """
      2,x,reserved,100,wn ne,,accepted the proposal,,
      3,y,refused,,,we,every candidate tag is taken on trunk we,,
      4,z,reserved,101,wn ne,,accepted the proposal,,
      """)
  })
}

test "a move whose proposal is taken keeps its old route" with scenarios {
  saved = link_a1 + "cd,cy1,di1,7,we,7,Cy,Di\n"
  with_site(links: saved, () => {
    expect apply_rows("reserve,x,cy1,di1,100,\nmove,cd,cy1,di1,100,\n", accept: true)
      == reports(1, """
        2,x,reserved,100,wn ne,,accepted the proposal,,
        3,cd,refused,,,we,every candidate tag is taken on trunk we,,
        """)
    expect read_file("ix/links.csv") == members_header + saved + "x,cy1,di1,100,wn ne,100,Cy,Di\n"
  })
}

test "a row that stays refused isn't proposed what an accepted row has taken" with scenarios {
  with_site(links: link_a1 + link_a2, () => {
    rows = """
      reserve,x,cy1,di1,100-101,we
      reserve,y,cy1,di1,100,
      reserve,y,cy1,di1,100,
      """
    expect apply_rows(rows, accept: true) == reports(1, """
      2,x,refused,,,we,every candidate tag is taken on trunk we,101,wn ne
      3,y,refused,,,we,every candidate tag is taken on trunk we,,
      4,y,reserved,100,wn ne,,accepted the proposal,,
      """)
  })
}

test "a refused row's proposal is renewed only once the accepted rows have had theirs"
    with scenarios {
  with_site(links: link_a1 + link_a2 + "a3,ann1,bo1,102,we,102,Ann,Bo\n", () => {
    rows = """
      reserve,v,cy1,di1,100-102,we
      reserve,x,cy1,di1,100-101,
      reserve,y,cy1,di1,100-101,
      reserve,z,cy1,di1,100-101,
      """
    expect apply_rows(rows, accept: true) == reports(1, """
      2,v,refused,,,we,every candidate tag is taken on trunk we,102,wn ne
      3,x,reserved,100,wn ne,,accepted the proposal,,
      4,y,reserved,101,wn ne,,accepted the proposal,,
      5,z,refused,,,we,every candidate tag is taken on trunk we,,
      """)
  })
}

test "what an accepted move frees changes no proposal that's still free, and adds none"
    with scenarios {
  with_site(links: link_a1 + "cd,cy1,di1,101,we,101,Cy,Di\n", () => {
    write_file("ix/ports.csv", ports + "eve1,Eve,west\nfay1,Fay,east\n")
    rows = """
      move,a1,ann1,bo1,101,
      reserve,y,eve1,fay1,100,
      reserve,z,ann1,di1,100,
      """
    expect apply_rows(rows, accept: true).stdout.lines()[1..] == [
      "2,a1,moved,101,wn ne,,accepted the proposal,,",
      "3,y,reserved,100,wn ne,,accepted the proposal,,",
      "4,z,refused,,,we,every candidate tag is taken on port ann1; "
        + "every candidate tag is taken on trunk we,,",
    ]
  })
}

test "whatever fails, accepted rows are saved with the rest of their batch or not at all"
    with scenarios {
  set_time_limit(120s)
  with_site(links: link_a1, () => {
    expect run_command("plan ix") == CommandResult {}
    write_file("batch.csv", batch_header + "reserve,x,cy1,di1,100,\nreserve,y,cy1,di1,,\n")
    check_all_or_nothing("apply ix batch.csv --accept", ignored_files: plan_files)
  })
}

test "two runs that would accept the same proposal take turns" with scenarios {
  set_time_limit(120s)
  with_site(links: link_a1, () => {
    write_file("first.csv", batch_header + "reserve,x,cy1,di1,100,\n")
    write_file("second.csv", batch_header + "reserve,y,cy1,di1,100,\n")
    check_concurrent("apply ix first.csv --accept", "apply ix second.csv --accept")
  })
}

test "only apply takes --accept" with scenarios {
  with_site(links: link_a1, () => {
    for command in ["drain", "plan"] {
      expect refusal_of("{command} ix --accept").contains("--accept")
    }
  })
}

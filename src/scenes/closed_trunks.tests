// The state column of trunks.csv, and what `apply` does about a closed trunk.
import server/scenarios { CommandResult, read_file, run_command, write_file }
import ../main {
  apply_rows, batch_header, closed_trunks, dry_run, link_ab, members_header, plain_trunks,
  plan_header, ports, refusal_of, reports, with_site,
}

test "a batch keeps off a closed trunk, and a link that's on it can stay or move" with scenarios {
  with_site(trunks: closed_trunks, links: link_ab, () => {
    result = apply_rows("""
      reserve,cd,cy1,di1,100,
      reserve,x,cy1,bo1,,we
      reserve,ab,ann1,bo1,100-102,we
      move,ab,ann1,bo1,100,
      move,ab,ann1,bo1,,wn ne
      move,zz,ann1,bo1,,we
      """)
    expect result == reports(1, """
      2,cd,reserved,100,wn ne,,,,
      3,x,refused,,,we,trunk we is closed,,
      4,ab,unchanged,100,we,,,,
      5,ab,refused,,,wn,every candidate tag is taken on trunk wn,,
      6,ab,moved,101,wn ne,,,,
      7,zz,refused,,,,there's no such link,,
      """)
  })
}

test "a row is refused if every path is closed, unless its link already meets it" with scenarios {
  with_site(trunks: closed_trunks, links: link_ab, () => {
    write_file(
      "ix/trunks.csv",
      "trunk,switch_a,switch_b,state\nwe,west,east,Closed\nwn,west,north,OPEN\nne,north,east,closed\n",
    )
    result = apply_rows("""
      reserve,cd,cy1,di1,,
      reserve,cb,cy1,bo2,,
      move,ab,ann1,bo1,,
      reserve,x,bo2,cy1,,ne we
      cancel,ab,,,,
      """)
    expect result == reports(1, """
      2,cd,refused,,,,no open trunks join the two ports' switches,,
      3,cb,reserved,2,wn,,,,
      4,ab,unchanged,100,we,,,,
      5,x,refused,,,ne,trunk ne is closed,,
      6,ab,canceled,100,we,,,,
      """)
  })
}

test "a closed trunk's link stays in the plans, and each refusal for one is exit 1" with scenarios {
  row = each("move,ab,ann1,bo1,101,we", "reserve,ae,ann1,eve1,,")
  with_site(trunks: closed_trunks, links: link_ab, () => {
    write_file("ix/trunks.csv", closed_trunks + "ns,north,south,closed\n")
    write_file("ix/ports.csv", ports + "eve1,Eve,south\n")
    expect apply_rows(row).exit_code == 1
    expect read_file("ix/links.csv") == members_header + link_ab
    expect read_file("ix/plans/west.csv") == plan_header + "100,ab,ann1,we\n"
  })
}

test "a state that isn't open or closed stops every command" with scenarios {
  with_site(trunks: closed_trunks, links: link_ab, () => {
    write_file("ix/trunks.csv", closed_trunks + "spare9,west,east,shut\n")
    write_file("batch.csv", batch_header)
    for command in ["drain ix", "drain ix --dry-run", "plan ix", "apply ix batch.csv"] {
      expect refusal_of(command)
        == "vlans: ix/trunks.csv:5: trunk spare9: its state isn't open or closed\n"
    }
  })
}

test "a drain is refused if the column that closes trunks isn't called state" with scenarios {
  with_site(trunks: closed_trunks, links: link_ab, () => {
    write_file("ix/trunks.csv", closed_trunks.replace("state", "status"))
    for command in ["drain ix", "drain ix --retag --dry-run"] {
      expect refusal_of(command)
        == "vlans: ix/trunks.csv:1: the header has no column called state\n"
    }
  })
}

// What the operator may have called the column that says which trunks are closed.
table Heading | text: Str     | is_state: Bool {
  plain       | "state"       | true
  capitals    | "STATE"       | true
  spaced      | " State "     | true
  quoted      | "\"state\""   | true
  status      | "status"      | false
  longer      | "states"      | false
  two_words   | "trunk state" | false
  blank       | ""            | false
}

test "whatever the column is called, a drain only succeeds if the marked trunk is empty" (
  heading: Heading,
  is_first: Bool,
  is_marked: Bool,
  may_retag: Bool,
) with scenarios {
  command = if may_retag { "drain ix --retag" } else { "drain ix" }
  cells: List<Str> = [heading.text, if is_marked { "closed" } else { "" }, "", ""]
  with_site(trunks: closed_trunks, links: link_ab, () => {
    var text = ""
    for i, row in plain_trunks.lines() {
      text.add(if is_first { "{cells[i]},{row}\n" } else { "{row},{cells[i]}\n" })
    }

    write_file("ix/trunks.csv", text)
    if heading.is_state {
      expect dry_run(command).exit_code == 0 and run_command(command).exit_code == 0
      expect read_file("ix/links.csv")?.contains(",we,") == not is_marked
    } else {
      for refused in [command, "{command} --dry-run"] {
        expect refusal_of(refused)
          == "vlans: ix/trunks.csv:1: the header has no column called state\n"
      }
    }

    // The other commands don't need the column.
    expect apply_rows("").exit_code == 0 and run_command("plan ix") == CommandResult {}
  })
}

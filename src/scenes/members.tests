// A link stays with its two members, however ports.csv is edited.
import server/scenarios { read_file, run_command, write_file }
import ../main {
  apply_rows, batch_header, links_header, members_header, open_trunks, ports, refusal_of, reports,
  with_site,
}

test "a port can't go to another member until its links have left it" with scenarios {
  with_site(trunks: open_trunks, () => {
    expect apply_rows("reserve,ab,ann1,bo1,100,\n") == reports(0, "2,ab,reserved,100,we,,,,")

    handed_over = ports.replace("bo1,Bo", "bo1,Eve")
    write_file("ix/ports.csv", handed_over)
    write_file("batch.csv", batch_header + "cancel,ab,,,,\n")
    for command in ["plan ix", "apply ix batch.csv", "drain ix"] {
      expect refusal_of(command)
        == "vlans: ix/links.csv:2: link ab: port bo1 was Bo's, but ports.csv gives it to Eve\n"
    }

    write_file("ix/ports.csv", ports)
    expect apply_rows("move,ab,bo2,ann1,,\n") == reports(0, "2,ab,moved,100,wn,,,,")
    expect read_file("ix/links.csv") == members_header + "ab,bo2,ann1,100,wn,100,Bo,Ann\n"

    write_file("ix/ports.csv", handed_over)
    expect apply_rows("reserve,ae,ann1,bo1,100-101,\n") == reports(0, "2,ae,reserved,101,we,,,,")
  })
}

test "a saved link can't have both of its ends at one member" with scenarios {
  with_site(() => {
    write_file("ix/ports.csv", ports.replace("bo1,Bo", "bo1,Ann"))
    write_file("ix/links.csv", links_header + "ann-bo,ann1,bo1,100,we,100\n")
    expect refusal_of("plan ix") == "vlans: ix/links.csv:2: link ann-bo: both ports belong to Ann\n"
  })
}

test "links that were saved with no members get them from ports.csv, and keep them" with scenarios {
  command = each("apply ix batch.csv", "plan ix", "drain ix")
  with_site(() => {
    if command == "drain ix" { write_file("ix/trunks.csv", open_trunks) }
    write_file("ix/links.csv", links_header + "x,bo1,ann1,10,we,10\n")
    write_file("batch.csv", batch_header)
    expect run_command(command).exit_code == 0
    expect read_file("ix/links.csv") == members_header + "x,bo1,ann1,10,we,10,Bo,Ann\n"

    write_file("ix/ports.csv", ports.replace("Ann", "Eve"))
    expect refusal_of(command).contains("port ann1 was Ann's")
  })
}

test "a member can be renamed in both ports.csv and links.csv" with scenarios {
  with_site(() => {
    write_file("ix/ports.csv", ports.replace("Bo", "Bo Networks"))
    write_file("ix/links.csv", members_header + "ab,ann1,bo1,100,we,100,Ann,Bo Networks\n")
    expect apply_rows("move,ab,ann1,bo2,,\n") == reports(0, "2,ab,moved,100,wn,,,,")
  })
}

// Some of these differ only in case, or in how an accent is encoded.
const members: List<Text> = ["Ann", "Bo", "Cy", "ANN", "Zo\u{eb}", "Zoe\u{308}"]
type MemberIndex = Size where it < 6
type PortNumber = Size where it < 6
type PortEdit = give(PortNumber, MemberIndex) | swap_members(PortNumber, PortNumber)
type PortPairs = List<(PortNumber, PortNumber)> where it.size <= 3
type PortEdits = List<PortEdit> where it.size <= 3

// Port p3 belongs to `owners[3]`, and so on.
fn port_rows(owners: [Text]) -> List<Text> {
  List.filled_by(6, i => "p{i},{owners[i]},{["west", "east", "north"][i % 3]}\n")
}

test "whatever ports.csv says next, a run goes ahead just if each link has the members it had" (
  pairs: PortPairs,
  edits: PortEdits,
  is_reordered: Bool,
) with scenarios {
  var owners = copy members
  for change in edits {
    match change {
      :give(port, member) => owners[port] = members[member]
      :swap_members(a, b) => owners.swap(a, b)
    }
  }

  ends = pairs.filter(((a, b)) => a != b)
  with_site(() => {
    write_file("ix/ports.csv", "port,member,switch\n" + port_rows(members).join(""))
    rows = List.filled_by(ends.size, i => "reserve,x{i},p{ends[i].0},p{ends[i].1},,\n")
    expect apply_rows(rows.join("")).exit_code == 0
    saved = read_file("ix/links.csv")

    edited = if is_reordered { port_rows(owners).reversed() } else { port_rows(owners) }
    write_file("ix/ports.csv", "port,member,switch\n" + edited.join(""))
    write_file("empty.csv", batch_header)
    write_file("cancel.csv", batch_header + "cancel,x0,,,,\n")
    for i, (a, b) in ends {
      port = [a, b].first_where(end => owners[end] != members[end]) else continue
      for command in ["plan ix", "apply ix empty.csv", "apply ix cancel.csv"] {
        message = refusal_of(command)
        for word in ["link x{i}:", "p{port}", members[port], owners[port]] {
          expect message.contains(word)
        }
      }

      return
    }

    for command in ["plan ix", "apply ix empty.csv"] {
      expect run_command(command).exit_code == 0
      expect read_file("ix/links.csv") == saved
    }
  })
}

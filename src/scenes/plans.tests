// What a run leaves in plans/: a plan for each switch, and none for a switch that's gone.
import server/scenarios {
  CommandResult, check_all_or_nothing, main_host, read_file, run_command, write_file,
}
import ../main {
  apply_rows, batch_header, files_in_plans, links_header, members_header, plain_trunks, plan_header,
  plant_old_plans, ports, refusal_of, report_header, reports, with_site,
}

test "a plan lists what each tag joins on its switch, in order of tags" with scenarios {
  with_site(() => {
    write_file("ix/links.csv", links_header + "x,ann1,bo1,10,wn ne,10\ny,cy1,ann1,9,,9\n")
    expect run_command("plan ix") == CommandResult {}
    expect read_file("ix/plans/west.csv") == plan_header + "9,y,cy1,ann1\n10,x,ann1,wn\n"
    expect read_file("ix/plans/north.csv") == plan_header + "10,x,wn,ne\n"
    expect read_file("ix/plans/east.csv") == plan_header + "10,x,ne,bo1\n"
  })
}

test "a switch that's renamed leaves no plan behind, and other files stay" with scenarios {
  with_site(() => {
    write_file("ix/trunks.csv", plain_trunks.replace("east", "east2"))
    write_file("ix/ports.csv", ports.replace("east", "east2"))
    write_file("ix/links.csv", links_header + "ab,ann1,bo1,100,we,100\n")
    (old_plan, contacts) = (plan_header + "100,ab,we,bo1\n", "switch,phone\neast,5550100\n")
    write_file("ix/plans/east.csv", old_plan)
    write_file("ix/plans/east.txt", old_plan)
    write_file("ix/plans/contacts.csv", contacts)

    expect apply_rows("cancel,ab,,,,\nreserve,cd,cy1,di1,100,\n") == reports(0, """
      2,ab,canceled,100,we,,,,
      3,cd,reserved,100,we,,,,
      """)
    expect read_file("ix/links.csv") == members_header + "cd,cy1,di1,100,we,100,Cy,Di\n"
    expect files_in_plans() == ["contacts.csv", "east.txt", "east2.csv", "north.csv", "west.csv"]
    expect read_file("ix/plans/east2.csv") == plan_header + "100,cd,we,di1\n"
    expect read_file("ix/plans/east.txt") == old_plan
    expect read_file("ix/plans/contacts.csv") == contacts
  })
}

test "an old plan goes even if a spreadsheet has saved it with a byte-order mark" with scenarios {
  with_site(() => {
    write_file("ix/trunks.csv", plain_trunks.replace("east", "east2"))
    write_file("ix/ports.csv", ports.replace("east", "east2"))
    write_file("ix/links.csv", members_header + "ab,ann1,bo1,100,we,100,Ann,Bo\n")
    contacts = "\u{feff}tag,link,from,to,phone\r\n100,ab,we,bo1,555\r\n"
    write_file("ix/plans/east.csv", "\u{feff}tag,link,from,to\r\n100,ab,we,bo1\r\n")
    write_file("ix/plans/south.csv", "\u{feff}tag,link,from,to")
    write_file("ix/plans/contacts.csv", contacts)
    write_file("ix/plans/empty.csv", "\u{feff}")

    expect apply_rows("cancel,ab,,,,\nreserve,cd,cy1,di1,100,\n")
      == reports(0, "2,ab,canceled,100,we,,,,\n3,cd,reserved,100,we,,,,")
    expect files_in_plans() == ["contacts.csv", "east2.csv", "empty.csv", "north.csv", "west.csv"]
    expect read_file("ix/plans/contacts.csv") == contacts
    expect read_file("ix/plans/empty.csv") == "\u{feff}"
    expect refusal_of("apply ix ix/plans/east.csv").contains("no such file")
  })
}

// A disk that ignores case takes some of these for one name.
table SwitchName    | text: Str {
  plain             | "east"
  capital           | "East"
  longer            | "east2"
  accented          | "Z\u{fc}rich"
  accented_capitals | "Z\u{dc}RICH"
  decomposed        | "Zu\u{308}rich"
}

table StrayName | path: Str          | suits_plan: Bool {
  gone          | "gone.csv"         | true
  hidden        | ".csv"             | true
  capitals      | "loud.CSV"         | false
  backup        | "west.csv.bak"     | false
  no_dot        | "westcsv"          | false
  below         | "old.csv/west.csv" | false
}

table StrayText | contents: Str                     | suits_plan: Bool {
  with_rows     | "tag,link,from,to\n7,x,we,bo1\n"  | true
  no_newline    | "tag,link,from,to"                | true
  crlf          | "tag,link,from,to\r\n7,x,a,b\r\n" | true
  empty         | ""                                | false
  shorter       | "tag,link,from\n"                 | false
  longer        | "tag,link,from,to,note\n"         | false
  spaced        | "tag,link,from,to \n"             | false
  lone_cr       | "tag,link,from,to\rx\n"           | false
  capitals      | "Tag,link,from,to\n"              | false
  second_line   | "\ntag,link,from,to\n"            | false
}

// How many byte-order marks a file starts with. A plan may have one.
type Marks = Size where it <= 2

// Before each run, the far switch gets a name, and a switch with no trunks comes or goes.
data Refit { name: SwitchName, has_spare: Bool, is_apply: Bool }
type Refits = List<Refit> where 1 <= it.size <= 3
type Strays = List<(StrayName, (Marks, StrayText))> where it.size <= 6

test "however the switches change, plans/ has just their plans and the files that aren't plans" (
  refits: Refits,
  strays: Strays,
  ignores_case: Bool,
) with scenarios {
  with_site(() => {
    main_host().edit_disk(disk => { disk.ignores_case = ignores_case })
    write_file("ix/links.csv", members_header + "x,ann1,bo1,7,we,7,Ann,Bo\n")
    var kept = Map<Text, Text>(), tag = 7
    for name, (marks, text) in Map.of_pairs(strays) {
      contents = "\u{feff}".repeat(marks) + text.contents
      write_file("ix/plans/{name.path}", contents)
      if not (name.suits_plan and marks <= 1 and text.suits_plan) { kept[name.path] = contents }
    }

    for refit in refits {
      far = refit.name.text
      spare = if refit.has_spare { "cy1,Cy,spare\n" } else { "" }
      write_file("ix/trunks.csv", "trunk,switch_a,switch_b\nwe,west,{far}\n")
      write_file("ix/ports.csv", "port,member,switch\nann1,Ann,west\nbo1,Bo,{far}\n{spare}")
      if refit.is_apply {
        tag += 1
        expect apply_rows("move,x,ann1,bo1,{tag},\n").exit_code == 0
      } else {
        expect run_command("plan ix") == CommandResult {}
      }

      var expected = copy kept
      expected["west.csv"] = plan_header + "{tag},x,ann1,we\n"
      expected["{far}.csv"] = plan_header + "{tag},x,we,bo1\n"
      if refit.has_spare { expected["spare.csv"] = plan_header }
      expect files_in_plans() == expected.keys().sorted()
      for name, text in expected { expect read_file("ix/plans/{name}") == text }
    }
  })
}

test "one byte-order mark makes no difference to whether a file is a plan" with scenarios {
  (marks, text) = (each(0..=2), each(StrayText.all))
  with_site(links: "", () => {
    contents = "\u{feff}".repeat(marks) + text.contents
    write_file("ix/plans/gone.csv", contents)
    expect run_command("plan ix") == CommandResult {}
    expect read_file("ix/plans/gone.csv")
      == if marks <= 1 and text.suits_plan { none } else { contents }
  })
}

test "a run that exits with 2 removes no plan, and one that exits with 1 does" with scenarios {
  with_site(links: "", () => {
    plant_old_plans()
    write_file("broken.csv", batch_header + "reserve,y,cy1")
    expect refusal_of("apply ix broken.csv").starts_with("vlans: broken.csv:2: ")
    expect apply_rows("cancel,y,,,,\n").exit_code == 1
    expect files_in_plans() == ["east.csv", "north.csv", "west.csv"]
  })
}

test "a file that can't be read may be an old plan, so it's named, and the rest goes on"
    with scenarios {
  (command, stdout) =
    each(("plan ix", ""), ("apply ix batch.csv", "{report_header}2,x,reserved,2,we,,,,\n"))
  with_site(links: "", () => {
    plant_old_plans()
    main_host().edit_disk(disk => { disk.denied = ["ix/plans/gone1.csv"] })
    problem = "an old plan may be left: ix/plans/gone1.csv: access is denied"
    expect run_command(command) == CommandResult {
      exit_code: 3,
      stdout,
      stderr: "vlans: the links are saved, but {problem}\n",
    }

    expect files_in_plans() == ["east.csv", "gone1.csv", "north.csv", "west.csv"]
  })
}

test "old plans go even if a present one can't be written" with scenarios {
  with_site(links: "", () => {
    plant_old_plans()
    write_file("ix/plans/west.csv/in-the-way", "")
    expect run_command("plan ix").exit_code == 3
    expect files_in_plans() == ["west.csv/in-the-way"]
  })
}

test "an old plan that can't be removed is named, and the rest goes on" with scenarios {
  with_site(() => {
    // Each change to the disk fails in turn, until it's the first removal that does.
    for changes in 0..30 {
      write_file("ix/links.csv", members_header)
      plant_old_plans()
      main_host().edit_disk(disk => { disk.failing_changes = [changes] })
      result = run_command("apply ix batch.csv")
      if read_file("ix/plans/gone1.csv") is none { continue }  // A save survives some failures.
      expect result.exit_code == 3
      if read_file("ix/plans/gone2.csv") is not none { continue }

      expect result.stdout == report_header + "2,x,reserved,2,we,,,,\n"
      expect result.stderr.contains("an old plan may be left: ix/plans/gone1.csv: ")
      expect files_in_plans() == ["east.csv", "gone1.csv", "north.csv", "west.csv"]
      expect read_file("ix/plans/east.csv") == plan_header + "2,x,we,bo1\n"
      return
    }

    panic("no run got as far as the old plans")
  })
}

test "whatever fails while old plans go, the next run finishes the job" with scenarios {
  set_time_limit(120s)
  with_site(links: "", () => {
    plant_old_plans()
    write_file("look.csv", batch_header + "move,x,ann1,bo1,,\n")
    check_all_or_nothing("apply ix batch.csv", reads: ["apply ix look.csv"])
  })
}

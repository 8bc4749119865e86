// `drain`, with and without `--retag` and `--dry-run`.
import server/scenarios {
  CommandResult, check_all_or_nothing, check_concurrent, main_host, read_file, run_command,
  start_command, write_file,
}
import ../main {
  batch_header, closed_trunks, drain_header, drain_reports, dry_run, files_in_plans, link_ab,
  links_header, members_header, open_trunks, plan_files, plan_header, plant_old_plans, ports,
  with_site,
}
import ../model
import ../samples { Mesh }

test "a drain moves a link and its plan rows, and reopening moves nothing back" with scenarios {
  with_site(trunks: closed_trunks, links: link_ab, () => {
    expect run_command("drain ix") == drain_reports(0, "ab,moved,Ann,Bo,100,100,we,wn ne,")
    for now in [closed_trunks, open_trunks] {
      write_file("ix/trunks.csv", now)
      expect run_command("drain ix") == CommandResult { stdout: drain_header }
      expect read_file("ix/links.csv") == members_header + "ab,ann1,bo1,100,wn ne,100-102,Ann,Bo\n"
      expect read_file("ix/plans/north.csv") == plan_header + "100,ab,wn,ne\n"
    }
  })
}

// Link cb has ab's tag on the only other path. Link cd could move.
const crowded_links = link_ab + "cb,cy1,bo2,100,wn,100,Cy,Bo\ncd,cy1,di1,101,we,101,Cy,Di\n"

test "if one link is stuck, none moves, but the plans are still brought up to date" with scenarios {
  with_site(trunks: closed_trunks, links: crowded_links, () => {
    plant_old_plans()
    expect run_command("drain ix")
      == drain_reports(1, "ab,stuck,Ann,Bo,100,,we,,no open path has its tag free")
    expect read_file("ix/links.csv") == members_header + crowded_links
    expect files_in_plans() == ["east.csv", "north.csv", "west.csv"]
    expect read_file("ix/plans/east.csv") == plan_header + "100,ab,we,bo1\n101,cd,we,di1\n"
  })
}

// What `--retag` does with the crowded links.
const retag_rows = "ab,retagged,Ann,Bo,100,102,we,wn ne,\ncd,moved,Cy,Di,101,101,we,wn ne,"

test "a link only gets a new tag after the links that can keep theirs have moved" with scenarios {
  with_site(trunks: closed_trunks, links: crowded_links, () => {
    expect dry_run("drain ix --retag") == drain_reports(0, retag_rows)
    expect read_file("ix/links.csv") == members_header + crowded_links
    expect run_command("drain ix --retag") == drain_reports(0, retag_rows)
    expect read_file("ix/links.csv") == """
      link,port_a,port_b,tag,via,tags,member_a,member_b
      ab,ann1,bo1,102,wn ne,100-102,Ann,Bo
      cb,cy1,bo2,100,wn,100,Cy,Bo
      cd,cy1,di1,101,wn ne,101,Cy,Di

      """
    expect read_file("ix/plans/west.csv")
      == plan_header + "100,cb,cy1,wn\n101,cd,cy1,wn\n102,ab,ann1,wn\n"
    expect read_file("ix/plans/east.csv") == plan_header + "101,cd,ne,di1\n102,ab,ne,bo1\n"
  })
}

test "a link waits for a later round, or takes a long path, to keep its tag" with scenarios {
  with_site(() => {
    write_file(
      "ix/trunks.csv",
      """
        trunk,switch_a,switch_b,state
        we,west,east,closed
        wn,west,north,
        ne,north,east,
        ns,north,south,closed
        ws,west,south,
        sf,south,far,
        fe,far,east,
        """,
    )
    write_file("ix/ports.csv", ports + "eve1,Eve,south\nfay1,Fay,far\n")
    write_file(
      "ix/links.csv",
      members_header + """
        a,ann1,bo1,100,we,2-4094,Ann,Bo
        b,cy1,eve1,100,wn ns,100,Cy,Eve
        c,di1,ann1,200,we,2-4094,Di,Ann
        d,cy1,bo2,200,wn,200,Cy,Bo
        e,fay1,di1,100,fe,100,Fay,Di
        """,
    )
    expect run_command("drain ix --retag") == drain_reports(0, """
      a,moved,Ann,Bo,100,100,we,wn ne,
      b,moved,Cy,Eve,100,100,wn ns,ws,
      c,moved,Di,Ann,200,200,we,fe sf ws,
      """)
  })
}

test "links to two cities take turns with the one free tag of their port" with scenarios {
  with_site(() => {
    write_file(
      "ix/trunks.csv",
      "trunk,switch_a,switch_b,state\noldB,A,B,closed\nnewB,A,B,\noldC,A,C,closed\nnewC,A,C,\n",
    )
    write_file(
      "ix/ports.csv",
      "port,member,switch\ncloud,Cloud,A\nother,Other,A\npB,PB,B\nqB,QB,B\npC,PC,C\nqC,QC,C\n",
    )
    var saved = "{members_header}"
    for (city, first_tag) in [("B", 2), ("C", 5)] {
      for i in 0..3 {
        saved.add("x{city}{i},cloud,p{city},{first_tag + i},old{city},2-8,Cloud,P{city}\n")
        saved.add("y{city}{i},other,q{city},{first_tag + i},new{city},2-8,Other,Q{city}\n")
      }
    }

    write_file("ix/links.csv", saved)
    expect run_command("drain ix --retag") == drain_reports(0, """
      xB0,retagged,Cloud,PB,2,8,oldB,newB,
      xB1,retagged,Cloud,PB,3,5,oldB,newB,
      xB2,retagged,Cloud,PB,4,6,oldB,newB,
      xC0,retagged,Cloud,PC,5,2,oldC,newC,
      xC1,retagged,Cloud,PC,6,3,oldC,newC,
      xC2,retagged,Cloud,PC,7,4,oldC,newC,
      """)
  })
}

test "a drain that's stuck even with new tags lists just the stuck links, and why" with scenarios {
  with_site(() => {
    write_file("ix/trunks.csv", closed_trunks + "ns,north,south,closed\n")
    write_file("ix/ports.csv", ports + "eve1,Eve,south\n")
    saved = members_header + """
      ab,ann1,bo1,100,we,100-101,Ann,Bo
      ad,ann1,di1,300,we,300,Ann,Di
      be,bo2,eve1,7,ns,2-4094,Bo,Eve
      cb,cy1,bo2,100,wn,100,Cy,Bo
      db,di1,bo2,101,ne,101,Di,Bo

      """
    write_file("ix/links.csv", saved)
    expect run_command("drain ix --retag") == drain_reports(1, """
      ab,stuck,Ann,Bo,100,,we,,no open path has a free tag in its range
      be,stuck,Bo,Eve,7,,ns,,no open trunks join the two ports' switches
      """)
    expect read_file("ix/links.csv") == saved
  })
}

test "each drain's report, exit code, links and plans are the model's" (
  more: Mesh,
  seed: u64,
  may_retag: Bool,
) with scenarios {
  mesh: Mesh = more.first_items(4) + samples.ring
  command = if may_retag { "drain ix --retag" } else { "drain ix" }
  with_site(() => {
    write_file("ix/ports.csv", samples.ports_csv())
    for case in model.random_drains(mesh, seed, 2, may_retag) {
      write_file("ix/trunks.csv", samples.trunks_csv(mesh, case.closed))
      write_file("ix/links.csv", case.before)
      exit_code: u8 = if case.report.contains(",stuck,") { 1 } else { 0 }
      expect dry_run(command) == CommandResult { exit_code, stdout: case.report }
      expect run_command(command) == CommandResult { exit_code, stdout: case.report }
      expect read_file("ix/links.csv") == case.links
      for i, plan in case.plans { expect read_file("ix/plans/s{i}.csv") == plan }
    }
  })
}

test "a dry run doesn't start a new site, upgrade its links or remove old plans" with scenarios {
  with_site(trunks: open_trunks, () => {
    expect dry_run("drain ix") == CommandResult { stdout: drain_header }

    // If it had made plans/, the site would now seem to have lost its links.
    expect run_command("plan ix") == CommandResult {}
    plant_old_plans()
    write_file("ix/links.csv", links_header + "x,bo1,ann1,10,we,10\n")
    expect dry_run("drain ix") == CommandResult { stdout: drain_header }
  })
}

test "a dry run exits with 3 where the real one would fail to read plans/" with scenarios {
  unreadable = each("ix/plans/gone1.csv", "ix/plans")
  with_site(trunks: closed_trunks, links: crowded_links, () => {
    plant_old_plans()
    main_host().edit_disk(disk => { disk.denied = [unreadable] })
    problem = "an old plan might be left: {unreadable}: access is denied"
    expect dry_run("drain ix --retag") == CommandResult {
      ..drain_reports(3, retag_rows),
      stderr: "vlans: nothing has changed, but in a real run {problem}\n",
    }

    real = run_command("drain ix --retag")
    expect real.exit_code == 3 and real.stdout == "{drain_header}{retag_rows}\n"
  })
}

test "a dry run takes it that the real one's writes would succeed" with scenarios {
  in_the_way = each("ix/plans", "ix/plans/west.csv/file")
  with_site(trunks: closed_trunks, links: crowded_links, () => {
    write_file(in_the_way, "")
    expect dry_run("drain ix --retag") == drain_reports(0, retag_rows)
  })
}

test "a drain's report is printed even if a plan can't be written" with scenarios {
  with_site(trunks: closed_trunks, links: "ab,ann1,bo1,100,we,100,Ann,Bo\n", () => {
    write_file("ix/plans", "a file is in the way\n")
    foreseen = dry_run("drain ix")
    expect foreseen == drain_reports(0, "ab,moved,Ann,Bo,100,100,we,wn ne,")

    result = run_command("drain ix")
    expect result.exit_code == 3 and result.stdout == foreseen.stdout
    expect result.stderr.starts_with("vlans: the links are saved, but some plans aren't: ")
    expect read_file("ix/links.csv") == members_header + "ab,ann1,bo1,100,wn ne,100,Ann,Bo\n"
  })
}

test "a drain's report that nobody reads is an error, even in a dry run" with scenarios {
  (command, has_moved) = each(("drain ix", true), ("drain ix --dry-run", false))
  with_site(trunks: closed_trunks, links: link_ab, () => {
    process = start_command(command)
    process.close_output()
    expect process.wait_for_exit(1m) == 3
    expect read_file("ix/links.csv")?.contains("wn ne") == has_moved
  })
}

test "whatever fails, a drain moves all of its links or none" with scenarios {
  set_time_limit(120s)
  with_site(trunks: closed_trunks, links: crowded_links, () => {
    expect run_command("plan ix") == CommandResult {}
    check_all_or_nothing("drain ix --retag", ignored_files: plan_files)
  })
}

test "a drain and another run at once act as if one ran after the other" with scenarios {
  set_time_limit(120s)
  other = each("drain ix", "drain ix --dry-run", "apply ix batch.csv")
  with_site(trunks: closed_trunks, links: link_ab, () => {
    write_file("batch.csv", batch_header + "reserve,cd,cy1,di1,100,\n")
    check_concurrent("drain ix", other)
  })
}

fn parse(trunks: Str, ports: Str = "") -> Fabric {
  var fabric = Fabric.new()
  fabric.add_trunks("trunk,switch_a,switch_b\n{trunks}")
  fabric.add_ports("port,member,switch\n{ports}")
  fabric
}

test "a trunk leads both ways, and a port may be on a switch with no trunk" {
  fabric = parse("ab,a,b\nbc,b,c\n", "p,Ann,a\nq,Bo,d\n")
  expect fabric.switches.map(switch => switch.name) == ["a", "b", "c", "d"]
  expect fabric.switches[1].hops == [Hop { trunk: 0, to: 0 }, Hop { trunk: 1, to: 2 }]
  expect fabric.across(0, 0) == 1 and fabric.across(0, 1) == 0 and fabric.across(0, 2) is none
  expect fabric.find_port("q") == 3 and fabric.port_at(3) == Port { member: "Bo", switch: 3 }
}

test "a port isn't found as a trunk, or a trunk as a port" {
  fabric = parse("ab,a,b\n", "p,Ann,a\n")
  expect fabric.find_trunk("ab") == 0 and fabric.find_trunk("p") is none
  expect fabric.find_port("ab") is none and fabric.find_port("q") is none
}

test "a bad trunk is a mistake on its line" {
  row = each("ab,b,c", "a c,a,c", ",a,c", "aa,a,a", "ac,a,", "ac,a,../c", "ac,A,c")
  expect parse("ab,a,b\n{row}\n") fails Mistake { line: 3, .. }
}

test "a bad port is a mistake on its line" {
  row = each("p,Bo,b", "ab,Bo,b", "q,,b", ",Bo,b", "q,Bo,{"s".repeat(252)}")
  expect parse("ab,a,b\n", "p,Ann,a\n{row}\n") fails Mistake { line: 3, .. }
}

test "two switches can't have names that some disks take for one file" {
  (first, second) = each(("Zürich", "ZÜRICH"), ("Київ", "київ"), ("Zürich", "Zu\u{308}rich"))
  expect parse("t,{first},{second}\n") fails Mistake { line: 2, .. }
  expect parse("t,{first},Zurich\n", "p,Ann,{second}\n") fails Mistake { line: 2, .. }
  expect parse("t,{first},Zurich\n", "p,Ann,{first}\n").switches.size == 2
}

fn state_of(cell: Str) -> Text {
  var fabric = Fabric.new()
  fabric.add_trunks("trunk,switch_a,switch_b,State\nab,a,b,{cell}\n") catch mistake {
    return "{mistake.line}: {mistake.message}"
  }

  if fabric.is_closed(0) { "closed" } else { "open" }
}

test state_of {
  ""         => "open"
  " "        => "open"
  "open"     => "open"
  "OPEN"     => "open"
  "closed"   => "closed"
  " cLoSeD " => "closed"
  "shut"     => "2: trunk ab: its state isn't open or closed"
  "close"    => "2: trunk ab: its state isn't open or closed"
}

test "with no state column, every trunk is open" { expect not parse("ab,a,b\n").is_closed(0) }

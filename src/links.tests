import ./samples

const header = "link,port_a,port_b,tag,via,tags\n"  // the older form
const members_header = "link,port_a,port_b,tag,via,tags,member_a,member_b\n"

fn line() -> Fabric { samples.fabric_of([(0, 1), (1, 2)]) }

test "saved links read back as they were" {
  text =
    members_header + "\"Ann, Bo\",a0,b2,4094,t0 t1,2-4094,Ann,Bo\nlocal,a1,b1,4094,,4094,Ann,Bo\n"
  register = parse(line(), text)
  expect register.links[0].route == samples.route_of(line(), 4094, "a0 t0 t1 b2")
  expect to_csv(line(), register) == text
}

// The characters that mean something to CSV or a spreadsheet, and a few that don't.
const odd_chars: List<Text> = ["a", "é", " ", ",", "\"", "'", "=", "#", ";", "\u{a0}", "\u{feff}"]
type OddName = List<OddChar> where it.size <= 4
type OddChar = Size where it < 11

// Returns a quoted cell.
fn cell_of(name: OddName) -> Text {
  "\"{name.map(i => odd_chars[i]).join("").replace("\"", "\"\"")}\""
}

test "whatever names a site accepts, its saved links can be loaded again" (
  link: OddName,
  member_port: OddName,
  member: OddName,
  trunk: OddName,
) {
  member_cell = if member.is_empty() { "Cy" } else { cell_of(member) }
  var fabric = line()
  {
    fabric.add_trunks("trunk,switch_a,switch_b\n{cell_of(trunk)},s2,s3\n")
    fabric.add_ports("port,member,switch\n{cell_of(member_port)},{member_cell},s3\n")
  } catch Mistake { .. } {
    return
  }

  name = sheet.read<SavedLink>("{members_header}{cell_of(link)},,,2,,,,\n")[0].cells.link
  if not sheet.is_name(name) { return }

  (odd_trunk, odd_port) = (fabric.segments.size - 2, fabric.segments.size - 1)  // as just added
  trunks: List<SegmentId> = [samples.id_of(fabric, "t1"), odd_trunk]
  route = Route { tag: 7, port_a: samples.id_of(fabric, "a1"), trunks, port_b: odd_port }
  register = Register.of([Link { name, tags: tags.all, route }])
  expect parse(fabric, to_csv(fabric, register)).links == register.links
}

fn verdict(text: Str) -> Text {
  _ = parse(line(), text) catch mistake { return "{mistake.line}: {mistake.message}" }
  "accepted"
}

fn complaint(row: Str) -> Text { verdict("{header}one,a0,b1,5,t0,2-9\n{row}\n") }

test complaint {
  "two,a1,b2,5,t1,5"    => "accepted"
  "two,b0,a1,6,t0,6"    => "accepted"
  "two,b0,a1,5,t0,5"    => "3: one and two share tag 5 on t0"
  "two,a1,b1,5,,5"      => "3: one and two share tag 5 on b1"
  "one,a1,b2,6,t1,6"    => "3: link one is listed twice"
  ",a1,b2,6,t1,6"       => "3: the link needs a name"
  "two,a1,b9,6,t1,6"    => "3: link two: there's no port b9"
  "two,a1,a1,6,,6"      => "3: link two: a link needs two different ports"
  "two,a1,a2,6,t1,6"    => "3: link two: both ports belong to Ann"
  "two,a1,b2,6,t9,6"    => "3: link two: there's no trunk t9"
  "two,a0,b2,6,t1,6"    => "3: link two: via isn't a path from switch s0 to switch s2"
  "two,a1,b2,1,t1,6"    => "3: link two: its tag isn't from 2 to 4094"
  "two,a1,b2,4095,t1,6" => "3: link two: its tag isn't from 2 to 4094"
  "two,a1,b2,6,t1,7-9"  => "3: link two: its tag isn't in 7-9"
}

fn member_complaint(rows: Str) -> Text { verdict("{members_header}{rows}\n") }

test member_complaint {
  "x,b0,a1,5,t0,5, Bo ,Ann" => "accepted"
  "x,b0,a1,5,t0,5,Ann,Bo"   => "2: link x: port b0 was Ann's, but ports.csv gives it to Bo"
  "x,b0,a1,5,t0,5,Bo,ANN"   => "2: link x: port a1 was ANN's, but ports.csv gives it to Ann"
  "x,a0,a1,5,t0,5,Ann,Bo"   => "2: link x: port a1 was Bo's, but ports.csv gives it to Ann"
  "x,a0,b2,5,t0,5,Ann,Cy"   => "2: link x: port b2 was Cy's, but ports.csv gives it to Bo"
  "x,a0,a1,5,t0,5,Ann,Ann"  => "2: link x: both ports belong to Ann"
  "x,b0,a1,5,t0,5,,Ann"     => "2: link x: a member is blank"
  "x,b0,a1,5,t0,5,Bo,\" \"" => "2: link x: a member is blank"
  "x,b0,a1,5,t0,5,,"        => "2: link x: a member is blank"
}

test "the first link whose member changed is the one that's named" {
  expect member_complaint("z,a0,b0,5,,5,Ann,Cy\ny,a1,b1,5,,5,Di,Bo").starts_with("2: link z: ")
}

test "one member's column needs the other, even if there are no links" {
  (present, missing) = each(("member_a", "member_b"), (" Member_B ", "member_a"))
  row = each("", "x,a0,b1,5,t0,5,Ann\n")
  expect verdict("link,port_a,port_b,tag,via,tags,{present}\n{row}")
    == "1: the header has no column called {missing}"
}

import ./samples

const header = "link,port_a,port_b,tag,via,tags\n"

fn line() -> Fabric { samples.fabric_of([(0, 1), (1, 2)]) }

test "saved links read back as they were" {
  text = header + "\"Ann, Bo\",a0,b2,4094,t0 t1,2-4094\nlocal,a1,b1,4094,,4094\n"
  register = parse(line(), text)
  expect register.links[0].route == Route { tag: 4094, port_a: 0, trunks: [10, 11], port_b: 5 }
  expect register.to_csv(line()) == text
}

// The characters that mean something to CSV or a spreadsheet, and a few that don't.
const odd_chars: List<Text> = ["a", "é", " ", ",", "\"", "'", "=", "#", ";", "\u{a0}", "\u{feff}"]
type OddName = List<OddChar> where it.size <= 4
type OddChar = Size where it < 11

// Returns a quoted cell.
fn cell_of(name: OddName) -> Text {
  "\"{name.map(i => odd_chars[i]).join("").replace("\"", "\"\"")}\""
}

test "whatever names a site accepts, its saved links can be loaded again" (
  link: OddName,
  member_port: OddName,
  trunk: OddName,
) {
  var fabric = line()
  {
    fabric.add_trunks("trunk,switch_a,switch_b\n{cell_of(trunk)},s2,s3\n")
    fabric.add_ports("port,member,switch\n{cell_of(member_port)},Cy,s3\n")
  } catch Mistake { .. } {
    return
  }

  name = sheet.read<SavedLink>("{header}{cell_of(link)},,,2,,\n")[0].cells.link
  if not sheet.is_name(name) { return }

  route = Route { tag: 7, port_a: 2, trunks: [11, 12], port_b: 13 }
  register = Register.of([Link { name, tags: tags.all, route }])
  expect parse(fabric, register.to_csv(fabric)).links == register.links
}

fn complaint(row: Str) -> Text {
  _ = parse(line(), "{header}one,a0,b1,5,t0,2-9\n{row}\n") catch mistake {
    return "{mistake.line}: {mistake.message}"
  }

  "accepted"
}

test complaint {
  "two,a1,b2,5,t1,5"    => "accepted"
  "two,b0,a1,6,t0,6"    => "accepted"
  "two,b0,a1,5,t0,5"    => "3: one and two share tag 5 on t0"
  "two,a1,b1,5,,5"      => "3: one and two share tag 5 on b1"
  "one,a1,b2,6,t1,6"    => "3: link one is listed twice"
  ",a1,b2,6,t1,6"       => "3: the link needs a name"
  "two,a1,b9,6,t1,6"    => "3: link two: there's no port b9"
  "two,a1,a1,6,,6"      => "3: link two: a link needs two different ports"
  "two,a1,b2,6,t9,6"    => "3: link two: there's no trunk t9"
  "two,a0,b2,6,t1,6"    => "3: link two: via isn't a path from switch s0 to switch s2"
  "two,a1,b2,1,t1,6"    => "3: link two: its tag isn't from 2 to 4094"
  "two,a1,b2,4095,t1,6" => "3: link two: its tag isn't from 2 to 4094"
  "two,a1,b2,6,t1,7-9"  => "3: link two: its tag isn't in 7-9"
}

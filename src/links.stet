// Reads and writes links.csv.
import csv
import ./fabric { Fabric, SegmentId }
import ./link_cells { Misfit }
import ./register { Clash, Link, Register }
import ./search { Route }
import ./sheet { Mistake }
import ./tags

// A link is between two different members.
spec fn has_two_members(fabric: Fabric, link: Link) -> Bool {
  fabric.member_of(link.route.port_a) is some(a)
    and fabric.member_of(link.route.port_b) is some(b)
    and a != b
}

// The members are empty in a file of the older form, which has neither column.
data SavedLink {
  link: Text,
  port_a: Text,
  port_b: Text,
  tag: Text,
  via: Text,
  tags: Text,
  member_a: Text = "",
  member_b: Text = "",
}

SavedLink is csv.Csv { is_saved = true }

// Each member that the row names still has that end of the link.
spec fn has_saved_members(fabric: Fabric, link: Link, saved: SavedLink) -> Bool {
  (saved.member_a.is_empty() or fabric.member_of(link.route.port_a) == saved.member_a)
    and (saved.member_b.is_empty() or fabric.member_of(link.route.port_b) == saved.member_b)
}

// Reads what `to_csv` wrote. The fabric may have been edited since, so each link has to fit it
// still.
pub fn parse(fabric: Fabric, text: Str) -> Register {
  claim if succeeds {
    every link in result.links { link.fits(fabric) and has_two_members(fabric, link) }
  }

  claim if succeeds {
    last sheet.read<SavedLink>(_, _) returned saved
      and result.links.size == saved.size
      and every i, link in result.links { has_saved_members(fabric, link, saved[i].cells) }
  }

  member_columns: List<Str> = ["member_a", "member_b"]
  has_members = member_columns.any(column => sheet.has_column(text, column))
  rows = sheet.read<SavedLink>(text, optional: if has_members { [] } else { member_columns })
  var links = List<Link>(), names = Set<Text>()
  for row in rows {
    (line, name) = (row.line, row.cells.link)
    if not sheet.is_name(name) { fail Mistake { line, message: "the link needs a name" } }
    if not names.add(name) {
      fail Mistake { line, message: "link {name} is listed twice" }
    }

    if has_members and (row.cells.member_a.is_empty() or row.cells.member_b.is_empty()) {
      fail Mistake { line, message: "link {name}: a member is blank" }
    }

    links.push(parse_link(fabric, row.cells) catch Misfit { reason } {
      fail Mistake { line, message: "link {name}: {reason}" }
    })
  }

  Register.of(links) catch Clash { earlier, later, segment } {
    (first, second) = (rows[earlier].cells, rows[later].cells)
    held = "tag {second.tag} on {fabric.name_of(segment)}"
    fail Mistake { line: rows[later].line, message: "{first.link} and {second.link} share {held}" }
  }
}

fn parse_link(fabric: Fabric, saved: SavedLink) -> Link {
  claim if succeeds { result.fits(fabric) and has_two_members(fabric, result) }
  claim if succeeds { has_saved_members(fabric, result, saved) }

  (port_a, port_b) = link_cells.parse_ports(fabric, saved.port_a, saved.port_b)
  check_saved_member(fabric, port_a, saved.member_a)
  check_saved_member(fabric, port_b, saved.member_b)
  link_cells.check_two_members(fabric, port_a, port_b)

  trunks = link_cells.parse_via(fabric, port_a, port_b, saved.via)
  range = link_cells.parse_tags(saved.tags)
  tag = tags.parse_tag(saved.tag) else fail Misfit { reason: "its tag isn't from 2 to 4094" }
  if not range.has(tag) { fail Misfit { reason: "its tag isn't in {range}" } }
  Link { name: saved.link, tags: range, route: Route { tag, port_a, trunks, port_b } }
}

fn check_saved_member(fabric: Fabric, id: SegmentId, saved: Str) {
  member = fabric.port_at(id).member
  if not saved.is_empty() and saved != member {
    name = fabric.name_of(id)
    fail Misfit { reason: "port {name} was {saved}'s, but ports.csv gives it to {member}" }
  }
}

pub fn to_csv(fabric: Fabric, register: Register) -> Text {
  sheet.write(register.links.size, i => saved_row(fabric, register.links[i]))
}

fn saved_row(fabric: Fabric, link: Link) -> SavedLink {
  route = link.route
  SavedLink {
    link: link.name,
    port_a: fabric.name_of(route.port_a),
    port_b: fabric.name_of(route.port_b),
    tag: "{route.tag}",
    via: link_cells.via_text(fabric, route.trunks),
    tags: "{link.tags}",
    member_a: fabric.port_at(route.port_a).member,
    member_b: fabric.port_at(route.port_b).member,
  }
}

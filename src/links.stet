// The links that exist between batches, and the CSV text that they're saved as.
import csv
import ./fabric { Fabric, SegmentId }
import ./paths
import ./search { Route }
import ./sheet { Mistake }
import ./tags { Tag, TagRange }

// `tags` is the range that was asked for, which a later move has to stay in.
pub data Link { name: Text, tags: TagRange, route: Route }

// Whether a link's trunks are a path between its ports, and its tag is in its range.
pub spec fn Link.fits(self, fabric: Fabric) -> Bool {
  @route.is_path(fabric) and @tags.low <= @route.tag <= @tags.high
}

// A link is between two different members.
spec fn Link.has_two_members(self, fabric: Fabric) -> Bool {
  fabric.member_of(@route.port_a) is some(a)
    and fabric.member_of(@route.port_b) is some(b)
    and a != b
}

// Only a Register can be saved or made into plans, so neither can have a clash.
pub type Register { pub readonly links: List<Link> }
  claim are_apart(@links)

// No two links have the same tag on the same trunk or port.
spec fn are_apart(links: [Link]) -> Bool {
  every i in 0..links.size {
    every j in 0..i {
      if links[i].route.tag == links[j].route.tag {
        every id: SegmentId {
          not (links[i].route.crosses(id) and links[j].route.crosses(id))
        }
      }
    }
  }
}

// Two links, by their indexes, that have the same tag on a segment.
pub data Clash { earlier: Size, later: Size, segment: SegmentId }

pub fn Register.empty() -> Register { Register { links: [] } }

pub fn Register.of(take links: List<Link>) -> Register {
  claim succeeds == are_apart(old links)
  claim if succeeds { result.links == old links }

  if find_clash(links) is some(clash) { fail clash }
  Register { links }
}

fn find_clash(links: [Link]) -> Clash? {
  claim if result is none { are_apart(links) }
  claim if result is some(clash) {
    clash.earlier < clash.later < links.size
      and links[clash.earlier].route.tag == links[clash.later].route.tag
      and links[clash.earlier].route.crosses(clash.segment)
      and links[clash.later].route.crosses(clash.segment)
  }

  var owners = Map<(SegmentId, Tag), Size>()
  for later, link in links {
    invariant are_apart(links[..later])  // and `owners` has just what those links hold
    invariant every key, j in owners {
      j < later and links[j].route.crosses(key.0) and links[j].route.tag == key.1
    }

    invariant every j in 0..later {
      every id: SegmentId {
        if links[j].route.crosses(id) { owners.has((id, links[j].route.tag)) }
      }
    }

    segments = link.route.segments()
    for segment in segments {
      if owners.get((segment, link.route.tag)) is some(earlier) {
        return Clash { earlier, later, segment }
      }
    }

    mark_owner(edit owners, segments, link.route.tag, later)
  }

  none
}

fn mark_owner(
  edit owners: Map<(SegmentId, Tag), Size>,
  segments: [SegmentId],
  tag: Tag,
  link: Size,
) {
  claim every key: (SegmentId, Tag) {
    owners.get(key)
      == if segments.has(key.0) and key.1 == tag { link } else { (old owners).get(key) }
  }

  for segment in segments { owners[(segment, tag)] = link }
}

// The members are empty in a file of the older form, which has neither column.
data SavedLink {
  link: Text,
  port_a: Text,
  port_b: Text,
  tag: Text,
  via: Text,
  tags: Text,
  member_a: Text = "",
  member_b: Text = "",
}

SavedLink is csv.Csv { is_saved = true }

// Each member that the row names still has that end of the link.
spec fn Link.keeps_members(self, fabric: Fabric, saved: SavedLink) -> Bool {
  (saved.member_a.is_empty() or fabric.member_of(@route.port_a) == saved.member_a)
    and (saved.member_b.is_empty() or fabric.member_of(@route.port_b) == saved.member_b)
}

// Reads what `Register.to_csv` wrote. The fabric may have been edited since, so each link has to
// fit it still.
pub fn parse(fabric: Fabric, text: Str) -> Register {
  claim if succeeds {
    every link in result.links { link.fits(fabric) and link.has_two_members(fabric) }
  }

  claim if succeeds {
    last sheet.read<SavedLink>(_, _) returned saved
      and result.links.size == saved.size
      and every i, link in result.links { link.keeps_members(fabric, saved[i].cells) }
  }

  member_columns: List<Str> = ["member_a", "member_b"]
  has_members = member_columns.any(column => sheet.has_column(text, column))
  rows = sheet.read<SavedLink>(text, optional: if has_members { [] } else { member_columns })
  var links = List<Link>(), names = Set<Text>()
  for row in rows {
    (line, name) = (row.line, row.cells.link)
    if not sheet.is_name(name) { fail Mistake { line, message: "the link needs a name" } }
    if not names.add(name) {
      fail Mistake { line, message: "link {name} is listed twice" }
    }

    if has_members and (row.cells.member_a.is_empty() or row.cells.member_b.is_empty()) {
      fail Mistake { line, message: "link {name}: a member is blank" }
    }

    links.push(parse_link(fabric, row.cells) catch Misfit { reason } {
      fail Mistake { line, message: "link {name}: {reason}" }
    })
  }

  Register.of(links) catch Clash { earlier, later, segment } {
    (first, second) = (rows[earlier].cells, rows[later].cells)
    held = "tag {second.tag} on {fabric.name_of(segment)}"
    fail Mistake { line: rows[later].line, message: "{first.link} and {second.link} share {held}" }
  }
}

fn parse_link(fabric: Fabric, saved: SavedLink) -> Link {
  claim if succeeds { result.fits(fabric) and result.has_two_members(fabric) }
  claim if succeeds { result.keeps_members(fabric, saved) }

  (port_a, port_b) = parse_ports(fabric, saved.port_a, saved.port_b)
  check_saved_member(fabric, port_a, saved.member_a)
  check_saved_member(fabric, port_b, saved.member_b)
  check_two_members(fabric, port_a, port_b)

  trunks = parse_via(fabric, port_a, port_b, saved.via)
  range = parse_tags(saved.tags)
  tag = tags.parse_tag(saved.tag) else fail Misfit { reason: "its tag isn't from 2 to 4094" }
  if not range.has(tag) { fail Misfit { reason: "its tag isn't in {range}" } }
  Link { name: saved.link, tags: range, route: Route { tag, port_a, trunks, port_b } }
}

fn check_saved_member(fabric: Fabric, id: SegmentId, saved: Str) {
  member = fabric.port_at(id).member
  if not saved.is_empty() and saved != member {
    name = fabric.name_of(id)
    fail Misfit { reason: "port {name} was {saved}'s, but ports.csv gives it to {member}" }
  }
}

// Why a row's cells don't describe a link in this fabric.
pub data Misfit { reason: Text }

pub fn parse_ports(fabric: Fabric, a: Str, b: Str) -> (SegmentId, SegmentId) {
  if a.is_empty() or b.is_empty() { fail Misfit { reason: "a link needs two ports" } }
  port_a = fabric.find_port(a) else fail Misfit { reason: "there's no port {a}" }
  port_b = fabric.find_port(b) else fail Misfit { reason: "there's no port {b}" }
  if port_a == port_b { fail Misfit { reason: "a link needs two different ports" } }
  (port_a, port_b)
}

pub fn check_two_members(fabric: Fabric, port_a: SegmentId, port_b: SegmentId) {
  member = fabric.port_at(port_a).member
  if member == fabric.port_at(port_b).member {
    fail Misfit { reason: "both ports belong to {member}" }
  }
}

// Reads the names of the trunks from one port to the other, with spaces between them.
pub fn parse_via(
  fabric: Fabric,
  port_a: SegmentId,
  port_b: SegmentId,
  text: Str,
) -> List<SegmentId> {
  claim if succeeds {
    fabric.switch_of(port_a) is some(from)
      and fabric.switch_of(port_b) is some(to)
      and paths.leads(fabric, from, to, result)
  }

  trunks = text.words().map(name => {
    fabric.find_trunk(name) else fail Misfit { reason: "there's no trunk {name}" }
  })

  (from, to) = (fabric.port_at(port_a).switch, fabric.port_at(port_b).switch)
  if not paths.is_path(fabric, from, to, trunks) {
    (first, last) = (fabric.switches[from].name, fabric.switches[to].name)
    fail Misfit { reason: "via isn't a path from switch {first} to switch {last}" }
  }

  trunks
}

pub fn parse_tags(text: Str) -> TagRange {
  tags.parse_range(text) else fail Misfit { reason: "tags isn't a tag or a range within 2-4094" }
}

pub fn via_text(fabric: Fabric, trunks: [SegmentId]) -> Text {
  trunks.map(id => "{fabric.name_of(id)}").join(" ")
}

pub fn Register.to_csv(self, fabric: Fabric) -> Text {
  var out = csv.Writer.for_programs(',', line_ending: :lf)
  out.write_header<SavedLink>()
  for link in @links {
    route = link.route
    out.write_record(SavedLink {
      link: link.name,
      port_a: fabric.name_of(route.port_a),
      port_b: fabric.name_of(route.port_b),
      tag: "{route.tag}",
      via: via_text(fabric, route.trunks),
      tags: "{link.tags}",
      member_a: fabric.port_at(route.port_a).member,
      member_b: fabric.port_at(route.port_b).member,
    }) catch _ {
      panic("a cell can hold any text")
    }
  }

  out.take_text()
}

// The cells that describe a link, which links.csv, a batch and the reports all spell the same way.
import ./fabric { Fabric, SegmentId }
import ./paths
import ./tags { TagRange }

// Why a row's cells don't describe a link in this fabric.
pub data Misfit { reason: Text }

pub fn parse_ports(fabric: Fabric, a: Str, b: Str) -> (SegmentId, SegmentId) {
  if a.is_empty() or b.is_empty() { fail Misfit { reason: "a link needs two ports" } }
  port_a = fabric.find_port(a) else fail Misfit { reason: "there's no port {a}" }
  port_b = fabric.find_port(b) else fail Misfit { reason: "there's no port {b}" }
  if port_a == port_b { fail Misfit { reason: "a link needs two different ports" } }
  (port_a, port_b)
}

pub fn check_two_members(fabric: Fabric, port_a: SegmentId, port_b: SegmentId) {
  member = fabric.port_at(port_a).member
  if member == fabric.port_at(port_b).member {
    fail Misfit { reason: "both ports belong to {member}" }
  }
}

// Reads the names of the trunks from one port to the other, with spaces between them.
pub fn parse_via(
  fabric: Fabric,
  port_a: SegmentId,
  port_b: SegmentId,
  text: Str,
) -> List<SegmentId> {
  claim if succeeds {
    fabric.switch_of(port_a) is some(from)
      and fabric.switch_of(port_b) is some(to)
      and paths.leads(fabric, from, to, result)
  }

  trunks = text.words().map(name => {
    fabric.find_trunk(name) else fail Misfit { reason: "there's no trunk {name}" }
  })

  (from, to) = (fabric.port_at(port_a).switch, fabric.port_at(port_b).switch)
  if not paths.is_path(fabric, from, to, trunks) {
    (first, last) = (fabric.switches[from].name, fabric.switches[to].name)
    fail Misfit { reason: "via isn't a path from switch {first} to switch {last}" }
  }

  trunks
}

pub fn parse_tags(text: Str) -> TagRange {
  tags.parse_range(text) else fail Misfit { reason: "tags isn't a tag or a range within 2-4094" }
}

pub fn via_text(fabric: Fabric, trunks: [SegmentId]) -> Text {
  trunks.map(id => "{fabric.name_of(id)}").join(" ")
}

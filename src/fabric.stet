// The exchange's switches, the trunks between them and the members' ports.
import csv
import unicode
import ./sheet { Mistake }

// An index into `Fabric.switches`.
pub type SwitchId = Size

// An index into `Fabric.segments`.
pub type SegmentId = Size

// A trunk or a member's port. Each has tags of its own, and a link needs its tag on both kinds.
// A closed trunk keeps the links that it has, and takes no more.
pub data Segment { name: Text, kind: Kind, is_closed: Bool = false }

pub type Kind = trunk(SwitchId, SwitchId) | member_port(Port)

pub data Port { member: Text, switch: SwitchId }

// A way out of a switch.
pub data Hop { trunk: SegmentId, to: SwitchId }

// `hops` is in the order of the trunks' rows, which is what settles a tie between paths.
pub data Switch { name: Text, hops: List<Hop> = [] }

pub type Fabric {
  pub readonly switches: List<Switch> = [],
  pub readonly segments: List<Segment> = [],
  pub readonly open_trunks: List<SegmentId> = [],
  switch_ids: Map<Text, SwitchId> = Map(),  // by `unicode.name_key`
  segment_ids: Map<Text, SegmentId> = Map(),
}
  // `hops` and `open_trunks` only repeat what the segments say, and leave nothing out.
  claim every from, switch in @switches {
    every hop in switch.hops { far_end(@segments, hop.trunk, from) == hop.to }
  }
  claim every trunk, segment in @segments {
    if segment.kind is :trunk(a, b) {
      a < @switches.size
        and b < @switches.size
        and @switches[a].hops.has(Hop { trunk, to: b })
        and @switches[b].hops.has(Hop { trunk, to: a })
        and (segment.is_closed or @open_trunks.has(trunk))
    }
  }
  claim every trunk in @open_trunks { trunk < @segments.size and not @segments[trunk].is_closed }

// The switch that a trunk joins to `from`, or none if it isn't a trunk of that switch.
pub spec fn far_end(segments: [Segment], trunk: Int, from: Int) -> SwitchId? {
  :trunk(a, b) = (try segments.get(trunk)).kind else return none
  if from == a { b } else if from == b { a } else { none }
}

data TrunkRow { trunk: Text, switch_a: Text, switch_b: Text, state: Text = "" }
TrunkRow is csv.Csv

data PortRow { name: Text, member: Text, switch: Text }
PortRow is csv.Csv { name as "port" }

// A switch's plan is saved as NAME.csv, and a file's name has at most 255 bytes.
const max_switch_name_bytes = 251

pub fn Fabric.new() -> Fabric { Fabric {} }

// Adds the trunks that a CSV text lists, and any switch that it's the first to name. If there's
// no state column, they're all open, unless `needs_state` makes that a mistake.
pub fn Fabric.add_trunks(edit self, text: Str, needs_state: Bool = false) {
  optional: List<Str> = if needs_state { [] } else { ["state"] }
  for row in sheet.read<TrunkRow>(text, optional) {
    (line, name) = (row.line, row.cells.trunk)

    // A path is written as its trunks' names with spaces between them.
    if name.has(' ') {
      fail Mistake { line, message: "a trunk's name can't have a space" }
    }

    a = @switch_named(row.cells.switch_a, line)
    b = @switch_named(row.cells.switch_b, line)
    if a == b {
      fail Mistake { line, message: "trunk {name} joins a switch to itself" }
    }

    is_closed = match row.cells.state.lower_ascii() {
      "open" | "" => false
      "closed" => true
      else => fail Mistake { line, message: "trunk {name}: its state isn't open or closed" }
    }

    @add_segment(Segment { name, kind: :trunk(a, b), is_closed }, line)
  }
}

// Adds the ports that a CSV text lists, and any switch that it's the first to name.
pub fn Fabric.add_ports(edit self, text: Str) {
  for row in sheet.read<PortRow>(text) {
    (line, member) = (row.line, row.cells.member)
    if not sheet.is_name(member) { fail Mistake { line, message: "the member needs a name" } }
    switch = @switch_named(row.cells.switch, line)
    kind = Kind.member_port(Port { member, switch })
    @add_segment(Segment { name: row.cells.name, kind }, line)
  }
}

fn Fabric.add_segment(edit self, take segment: Segment, line: Int) {
  if not sheet.is_name(segment.name) {
    fail Mistake { line, message: "a name can't be blank or have a control character" }
  }

  if @segment_ids.has(segment.name) {
    fail Mistake { line, message: "there's already a trunk or a port called {segment.name}" }
  }

  id = @segments.size
  @segment_ids[segment.name] = id
  if segment.kind is :trunk(a, b) {
    if not segment.is_closed { @open_trunks.push(id) }
    @switches[a].hops.push(Hop { trunk: id, to: b })
    @switches[b].hops.push(Hop { trunk: id, to: a })
  }

  @segments.push(segment)
}

fn Fabric.switch_named(edit self, name: Str, line: Int) -> SwitchId {
  if not sheet.is_name(name) or name.has('/') or name.size > max_switch_name_bytes {
    fail Mistake { line, message: "a switch needs a name that a file could have" }
  }

  id = @switch_ids.get_or_insert(unicode.name_key(name), @switches.size)
  if id == @switches.size { @switches.push(Switch { name }) }

  // On some disks, two names that differ only in case, or in how an accent is encoded, would share
  // one plan.
  known = @switches[id].name
  if known != name {
    fail Mistake { line, message: "switch {name} is also spelled {known}" }
  }

  id
}

pub fn Fabric.find_port(self, name: Str) -> SegmentId? {
  id = try @segment_ids.get(name)
  if @segments[id].kind is :member_port(_) { id } else { none }
}

pub fn Fabric.find_trunk(self, name: Str) -> SegmentId? {
  id = try @segment_ids.get(name)
  if @segments[id].kind is :trunk(_, _) { id } else { none }
}

pub fn Fabric.name_of(self, id: SegmentId) -> Str { @segments[id].name }

pub fn Fabric.is_closed(self, id: SegmentId) -> Bool { @segments[id].is_closed }

pub spec fn Fabric.is_open(self, id: SegmentId) -> Bool {
  @segments.get(id) is some(segment) and not segment.is_closed
}

pub spec fn Fabric.are_open(self, trunks: [SegmentId]) -> Bool {
  every trunk in trunks { @is_open(trunk) }
}

pub fn Fabric.first_closed(self, trunks: [SegmentId]) -> SegmentId? {
  claim (result is none) == @are_open(trunks)
  claim if result is some(trunk) {
    not @is_open(trunk)
      and any i in 0..trunks.size { trunks[i] == trunk and @are_open(trunks[..i]) }
  }

  trunks.first_where(trunk => @is_closed(trunk))
}

pub fn Fabric.port_at(self, id: SegmentId) -> read Port {
  :member_port(found) = @segments[id].kind else panic("the id came from find_port")
  found
}

// The switch that a port is on, or none if the id isn't a port's.
pub spec fn Fabric.switch_of(self, id: SegmentId) -> SwitchId? {
  :member_port(found) = (try @segments.get(id)).kind else return none
  found.switch
}

// The member that a port belongs to, or none if the id isn't a port's.
pub spec fn Fabric.member_of(self, id: SegmentId) -> Text? {
  :member_port(found) = (try @segments.get(id)).kind else return none
  found.member
}

// Returns the switch at the other end of a trunk, or none if the trunk doesn't touch `from`.
pub fn Fabric.across(self, trunk: SegmentId, from: SwitchId) -> SwitchId? {
  claim result == far_end(@segments, trunk, from)

  :trunk(a, b) = @segments[trunk].kind else return none
  if from == a { b } else if from == b { a } else { none }
}

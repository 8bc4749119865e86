// Small fabrics for the tests, their ports and trunks by name, and a slow way to list their paths.
import ./fabric { Fabric, SegmentId, SwitchId }
import ./search { Route }
import ./tags { Tag }

pub type SmallSwitch = Size where it < 5
pub type Mesh = List<(SmallSwitch, SmallSwitch)> where it.size <= 9

// These join all five switches, and a test may add a few random trunks to them.
pub const line: Mesh = [(0, 1), (1, 2), (2, 3), (3, 4)]
pub const ring: Mesh = line + [(4, 0)]

// The trunks are t0, t1 and so on. A pair that names one switch twice is left out.
pub fn trunks_csv(mesh: Mesh, closed: [Text] = []) -> Text {
  var text = "trunk,switch_a,switch_b,state\n"
  for i, (a, b) in mesh.filter(((a, b)) => a != b) {
    text.add("t{i},s{a},s{b},{if closed.has("t{i}") { "closed" } else { "" }}\n")
  }

  text
}

// Each member has a port on each switch, such as b3 for Bo on s3.
pub table Member | title: Str {
  a              | "Ann"
  b              | "Bo"
  c              | "Cy"
}

pub fn ports_csv() -> Text {
  var text = "port,member,switch\n"
  for i in 0..5 {
    for member in Member.all { text.add("{member}{i},{member.title},s{i}\n") }
  }

  text
}

// The ports come first, so that switch s3 has the id 3.
pub fn fabric_of(mesh: Mesh, closed: [Text] = []) -> Fabric {
  var fabric = Fabric.new()
  fabric.add_ports(ports_csv())
  fabric.add_trunks(trunks_csv(mesh, closed))
  fabric
}

pub fn id_of(fabric: Fabric, name: Str) -> SegmentId {
  fabric.find_port(name) else fabric.find_trunk(name) else panic("there's no port or trunk {name}")
}

// The names have spaces between them.
pub fn ids_of(fabric: Fabric, names: Str) -> List<SegmentId> {
  names.words().map(name => id_of(fabric, name))
}

pub fn names_of(fabric: Fabric, ids: [SegmentId]) -> Text {
  ids.map(id => "{fabric.name_of(id)}").join(" ")
}

// Reads a port, some trunks and another port, such as "a0 t0 t1 b2".
pub fn route_of(fabric: Fabric, tag: Tag, names: Str) -> Route {
  ids = ids_of(fabric, names)
  last = ids.size - 1
  Route { tag, port_a: ids[0], trunks: ids[1..last], port_b: ids[last] }
}

// Returns Ann's port on one switch, and Bo's on another.
pub fn ends_on(fabric: Fabric, from: SwitchId, to: SwitchId) -> (SegmentId, SegmentId) {
  (id_of(fabric, "a{from}"), id_of(fabric, "b{to}"))
}

// Returns every path that passes no switch twice, the shortest first.
pub fn all_paths(fabric: Fabric, from: SwitchId, to: SwitchId) -> List<List<SegmentId>> {
  paths_avoiding(fabric, from, to, []).sorted().sorted_by(path => path.size)
}

fn paths_avoiding(
  fabric: Fabric,
  from: SwitchId,
  to: SwitchId,
  passed: List<SwitchId>,
) -> List<List<SegmentId>> {
  if passed.has(from) { return [] }
  if from == to { return [[]] }
  var found = List<List<SegmentId>>()
  for id, segment in fabric.segments {
    :trunk(a, b) = segment.kind else continue
    if a != from and b != from { continue }
    for rest in paths_avoiding(fabric, if a == from { b } else { a }, to, passed + [from]) {
      found.push([id] + rest)
    }
  }

  found
}

// Small fabrics for the tests, and a slow way to list their paths.
import ./fabric { Fabric, SegmentId, SwitchId }

pub type SmallSwitch = Size where it < 5
pub type Mesh = List<(SmallSwitch, SmallSwitch)> where it.size <= 9

// The trunks are t0, t1 and so on. A pair that names one switch twice is left out.
pub fn trunks_csv(mesh: Mesh, closed: [Text] = []) -> Text {
  var text = "trunk,switch_a,switch_b,state\n"
  for i, (a, b) in mesh.filter(((a, b)) => a != b) {
    text.add("t{i},s{a},s{b},{if closed.has("t{i}") { "closed" } else { "" }}\n")
  }

  text
}

// Switch s3 has Ann's port a3 and Bo's port b3, and so on.
pub fn ports_csv() -> Text {
  var text = "port,member,switch\n"
  for i in 0..5 { text.add("a{i},Ann,s{i}\nb{i},Bo,s{i}\n") }
  text
}

// The ports come first, so that switch s3 has the id 3, and its ports have the ids 6 and 7.
pub fn fabric_of(mesh: Mesh, closed: [Text] = []) -> Fabric {
  var fabric = Fabric.new()
  fabric.add_ports(ports_csv())
  fabric.add_trunks(trunks_csv(mesh, closed))
  fabric
}

// Returns every path that passes no switch twice, the shortest first.
pub fn all_paths(fabric: Fabric, from: SwitchId, to: SwitchId) -> List<List<SegmentId>> {
  paths_avoiding(fabric, from, to, []).sorted().sorted_by(path => path.size)
}

fn paths_avoiding(
  fabric: Fabric,
  from: SwitchId,
  to: SwitchId,
  passed: List<SwitchId>,
) -> List<List<SegmentId>> {
  if passed.has(from) { return [] }
  if from == to { return [[]] }
  var found = List<List<SegmentId>>()
  for id, segment in fabric.segments {
    :trunk(a, b) = segment.kind else continue
    if a != from and b != from { continue }
    for rest in paths_avoiding(fabric, if a == from { b } else { a }, to, passed + [from]) {
      found.push([id] + rest)
    }
  }

  found
}

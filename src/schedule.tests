import ./samples { Mesh }

// Unless a test adds trunks, the switches are in a line from 0 to 4.
fn rounds_for(rows: List<Text>, saved: Str = "", more: Mesh = []) -> List<Round> {
  line: Mesh = [(0, 1), (1, 2), (2, 3), (3, 4)]
  fabric = samples.fabric_of(line + more)
  before = links.parse(fabric, "link,port_a,port_b,tag,via,tags\n{saved}")
  divide(fabric, before, batch.parse(fabric, "action,link,port_a,port_b,tags\n{rows.join("\n")}"))
}

test "each part of the fabric gets a task of its own" {
  rows: List<Text> = ["reserve,w,a0,b1,", "reserve,x,a3,b4,", "reserve,y,b0,a1,", "cancel,x,,,"]
  expect rounds_for(rows) == [[[0, 2], [1, 3]]]
}

test "a request that spans two parts waits for both" {
  rows: List<Text> = ["reserve,w,a0,b1,", "reserve,x,a3,b4,", "reserve,y,b0,a4,"]
  expect rounds_for(rows) == [[[0], [1]], [[2]]]
}

test "a move or a cancellation stays ahead of the rows that may want the tag that it frees" {
  first = each("cancel,x,,,", "move,x,a3,b4,")
  expect rounds_for([first, "reserve,y,b0,a1,"], saved: "x,a0,b1,2,t0,2\n") == [[[0, 1]]]
}

test "a link's rows keep their order even if they touch nothing" {
  expect rounds_for(["cancel,x,,,", "reserve,x,a0,b1,"]) == [[[0, 1]]]
}

test "a request stays ahead of the rows on any of its shortest paths" {
  // From 0 to 2, the first choice is through 1, and the second is through 3.
  expect rounds_for(["reserve,x,a0,b2,", "reserve,y,a3,b0,"], more: [(3, 0)]) == [[[0, 1]]]
}

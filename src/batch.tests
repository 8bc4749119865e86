import ./samples
import ./sheet { Mistake }

// Switches 0, 1 and 2 are a triangle, and the others have no trunks.
fn triangle() -> Fabric { samples.fabric_of([(0, 1), (1, 2), (2, 0)]) }

fn summary(order: Order) -> Text {
  range = order.tags.map(range => "{range}") else "any"
  corridor = order.corridor else panic("the triangle has no closed trunk")
  "{samples.names_of(triangle(), [order.port_a] + corridor.path + [order.port_b])} {range}"
}

fn read_row(row: Str) -> Text {
  [request] =
    parse(triangle(), "action,link,port_a,port_b,tags,via\n{row}\n") else panic("there's one row")
  match request.action {
    :reserve(order) => "reserve {summary(order)}"
    :move(order) => "move {summary(order)}"
    :cancel => "cancel"
    :invalid(reason) => reason
  }
}

test read_row {
  "reserve,x,a0,b1,,"            => "reserve a0 t0 b1 any"
  "Reserve,x,a0,b0,7,"           => "reserve a0 b0 7"
  "move,x,a0,b1,7-9,t2 t1"       => "move a0 t2 t1 b1 7-9"
  "cancel,x,,,,"                 => "cancel"
  "cancel,,,,,"                  => "the link needs a name"
  "delete,x,,,,"                 => "the action isn't reserve or move or cancel"
  "move,x,a0,,,"                 => "a link needs two ports"
  "reserve,x,a0,t0,,"            => "there's no port t0"
  "reserve,x,a0,a1,,"            => "both ports belong to Ann"
  "reserve,x,a0,b3,,"            => "no trunks join the two ports' switches"
  "reserve,x,a0,b1,1-9,"         => "tags isn't a tag or a range within 2-4094"
  "reserve,x,a0,b1,4095,"        => "tags isn't a tag or a range within 2-4094"
  "reserve,x,a0,b1,,t1 t2"       => "via isn't a path from switch s0 to switch s1"
  "reserve,x,a0,b1,,t0 t1 t2 t0" => "via isn't a path from switch s0 to switch s1"
}

test "a batch may leave out via, but a misspelled tags column isn't ignored" {
  expect parse(triangle(), "action,link,port_a,port_b,tags\ncancel,x,,,\n").size == 1
  expect parse(triangle(), "action,link,port_a,port_b,tag\n") fails Mistake { line: 1, .. }
}

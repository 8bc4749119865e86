// Reads a batch of requests, as the member portal exports it.
import csv
import ./fabric { Fabric, SegmentId, SwitchId }
import ./link_cells { Misfit }
import ./paths { Corridor }
import ./sheet
import ./tags { TagRange }

pub data Request { line: Int, link: Text, action: Action }

// One member's bad row doesn't hold up the others', so it's kept as `invalid`, with the reason.
pub type Action = reserve(Order) | move(Order) | cancel | invalid(Text)

// Where a link should be.
pub data Order {
  port_a: SegmentId,
  port_b: SegmentId,
  tags: TagRange?,
  corridor: Frozen<Corridor>?,  // none if there's no via, and every path has a closed trunk
  has_via: Bool,                // whether the row chose the path
}

// The ports are two members', and the corridor is the row's own path or else all the shortest open
// ones.
spec fn Order.fits(self, fabric: Fabric) -> Bool {
  fabric.segments.get(@port_a)?.kind is some(:member_port(a))
    and fabric.segments.get(@port_b)?.kind is some(:member_port(b))
    and a.member != b.member
    and if @has_via {
      @corridor is some(via)
        and paths.leads(fabric, a.switch, b.switch, via.path)
        and via.trunks == via.path
    } else {
      is_shortest(fabric, a.switch, b.switch, @corridor)
    }
}

spec fn is_shortest(
  fabric: Fabric,
  from: SwitchId,
  to: SwitchId,
  found: Frozen<Corridor>?,
) -> Bool {
  if found is some(corridor) {
    corridor.has_shortest(fabric, from, to)
  } else {
    every other: List<SegmentId> { not paths.is_open_path(fabric, from, to, other) }
  }
}

spec fn Action.fits(self, fabric: Fabric) -> Bool {
  if self is :reserve(order) | :move(order) { order.fits(fabric) } else { true }
}

data Cells { action: Text, link: Text, port_a: Text, port_b: Text, tags: Text, via: Text = "" }
Cells is csv.Csv

// The shortest open paths between two switches, and whether there's any path, open or not.
data Reach { corridor: Frozen<Corridor>?, is_joined: Bool }

// The shortest paths that have been found so far. Many requests join the same two switches.
type Corridors = Map<(SwitchId, SwitchId), Reach>

spec fn are_shortest(fabric: Fabric, corridors: Corridors) -> Bool {
  every ends, known in corridors { is_shortest(fabric, ends.0, ends.1, known.corridor) }
}

pub fn parse(fabric: Fabric, text: Str) -> List<Request> {
  claim if succeeds {
    every request in result { request.action.fits(fabric) }
  }

  var requests = List<Request>(), corridors: Corridors = Map()
  for row in sheet.read<Cells>(text, optional: ["via"]) {
    action = parse_action(fabric, row.cells, edit corridors) catch Misfit { reason } {
      Action.invalid(reason)
    }

    requests.push(Request { line: row.line, link: row.cells.link, action })
  }

  requests
}

fn parse_action(fabric: Fabric, cells: Cells, edit corridors: Corridors) -> Action {
  proved require are_shortest(fabric, corridors)
  claim are_shortest(fabric, corridors) and if succeeds { result.fits(fabric) }

  if not sheet.is_name(cells.link) { fail Misfit { reason: "the link needs a name" } }
  match cells.action.lower_ascii() {
    "reserve" => :reserve(parse_order(fabric, cells, edit corridors))
    "move" => :move(parse_order(fabric, cells, edit corridors))
    "cancel" => :cancel
    else => fail Misfit { reason: "the action isn't reserve or move or cancel" }
  }
}

fn parse_order(fabric: Fabric, cells: Cells, edit corridors: Corridors) -> Order {
  proved require are_shortest(fabric, corridors)
  claim are_shortest(fabric, corridors) and if succeeds { result.fits(fabric) }

  (port_a, port_b) = link_cells.parse_ports(fabric, cells.port_a, cells.port_b)
  link_cells.check_two_members(fabric, port_a, port_b)

  (a, b) = (fabric.port_at(port_a), fabric.port_at(port_b))
  range: TagRange? = if cells.tags.is_empty() { none } else { link_cells.parse_tags(cells.tags) }
  has_via = not cells.via.is_empty()
  corridor: Frozen<Corridor>? = if has_via {
    path = link_cells.parse_via(fabric, port_a, port_b, cells.via)
    Frozen.of(Corridor { path, trunks: path })
  } else {
    reach = corridors.get_or_insert_by((a.switch, b.switch), () => {
      shortest = paths.shortest(fabric, a.switch, b.switch).map(found => Frozen.of(found))
      is_joined = shortest is not none or paths.are_joined(fabric, a.switch, b.switch)
      Reach { corridor: shortest, is_joined }
    })

    if not reach.is_joined {
      fail Misfit { reason: "no trunks join the two ports' switches" }
    }

    reach.corridor
  }

  Order { port_a, port_b, tags: range, corridor, has_via }
}

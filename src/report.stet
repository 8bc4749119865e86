// What became of each request of a batch, or each link of a drain, as CSV.
import csv
import printf
import ./batch { Request }
import ./drain { Move, Obstacle, Stuck }
import ./fabric { Fabric }
import ./link_cells { via_text }
import ./outcome { Outcome }
import ./register { Link }
import ./search { Blocker, Shortage }
import ./sheet

data Row {
  line: Int,
  link: Text,
  result: Text = "refused",
  tag: Int? = none,
  via: Text = "",
  trunk: Text = "",
  reason: Text = "",
  proposed_tag: Int? = none,
  proposed_via: Text = "",
}

Row is csv.Csv

const no_open_path = "no open trunks join the two ports' switches"

pub fn to_csv(fabric: Fabric, requests: [Request], outcomes: [Outcome]) -> Text {
  require outcomes.size == requests.size

  sheet.write(requests.size, i => row_for(fabric, requests[i], outcomes[i]))
}

fn row_for(fabric: Fabric, request: Request, outcome: Outcome) -> Row {
  // A rejected request may have any text in it, and the report often goes to a terminal.
  row = Row { line: request.line, link: printf.replace_control_chars(request.link) }
  match outcome {
    :reserved(link) => granted(fabric, row, "reserved", link)
    :moved(link) => granted(fabric, row, "moved", link)
    :canceled(link) => granted(fabric, row, "canceled", link)
    :unchanged(link) => granted(fabric, row, "unchanged", link)
    :accepted(link) => {
      result = if request.action is :move(_) { "moved" } else { "reserved" }
      Row { ..granted(fabric, row, result, link), reason: "accepted the proposal" }
    }
    :rejected(reason) => Row { ..row, reason: printf.replace_control_chars(reason) }
    :cut_off => Row { ..row, reason: no_open_path }
    :closed_trunk(id) => {
      trunk = fabric.name_of(id)
      Row { ..row, trunk, reason: "trunk {trunk} is closed" }
    }
    :blocked(refusal) => Row {
      ..row,
      trunk: refusal.shortage.at_trunk.map(at => "{fabric.name_of(at.segment)}") else "",
      reason: shortage_text(fabric, refusal.shortage),
      proposed_tag: refusal.proposal?.tag,
      proposed_via: refusal.proposal.map(route => via_text(fabric, route.trunks)) else "",
    }
  }
}

fn granted(fabric: Fabric, row: Row, result: Str, link: Link) -> Row {
  Row { ..row, result, tag: link.route.tag, via: via_text(fabric, link.route.trunks) }
}

fn shortage_text(fabric: Fabric, shortage: Shortage) -> Text {
  var parts = List<Text>()
  if shortage.at_port is some(at) { parts.push(blocker_text(fabric, "port", at)) }
  if shortage.at_trunk is some(at) { parts.push(blocker_text(fabric, "trunk", at)) }
  parts.join("; ")
}

fn blocker_text(fabric: Fabric, kind: Str, blocker: Blocker) -> Text {
  which = if blocker.has_all { "every candidate tag" } else { "every remaining candidate tag" }
  "{which} is taken on {kind} {fabric.name_of(blocker.segment)}"
}

data DrainRow {
  link: Text,
  result: Text,
  member_a: Text,
  member_b: Text,
  old_tag: Int,
  tag: Int? = none,
  old_via: Text,
  via: Text = "",
  reason: Text = "",
}

DrainRow is csv.Csv

pub fn drain_to_csv(fabric: Fabric, outcome: drain.Outcome) -> Text {
  match outcome {
    :drained(moves) => sheet.write(moves.size, i => moved_row(fabric, moves[i]))
    :stuck(left) => sheet.write(left.size, i => stuck_row(fabric, left[i]))
  }
}

fn moved_row(fabric: Fabric, move: Move) -> DrainRow {
  result = if move.to.tag == move.link.route.tag { "moved" } else { "retagged" }
  via = via_text(fabric, move.to.trunks)
  DrainRow { ..drain_row(fabric, move.link, result), tag: move.to.tag, via }
}

fn stuck_row(fabric: Fabric, stuck: Stuck) -> DrainRow {
  DrainRow { ..drain_row(fabric, stuck.link, "stuck"), reason: obstacle_text(stuck.obstacle) }
}

// Returns a row with the cells that say what the link was before the drain.
fn drain_row(fabric: Fabric, link: Link, result: Str) -> DrainRow {
  DrainRow {
    link: link.name,
    result,
    member_a: fabric.port_at(link.route.port_a).member,
    member_b: fabric.port_at(link.route.port_b).member,
    old_tag: link.route.tag,
    old_via: via_text(fabric, link.route.trunks),
  }
}

table obstacle_text(obstacle: Obstacle) -> Str {
  :cut_off     => no_open_path
  :tag_taken   => "no open path has its tag free"
  :range_taken => "no open path has a free tag in its range"
}

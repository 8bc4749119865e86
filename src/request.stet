// Carries out one request against the ledger.
import ./batch { Order, Request }
import ./fabric { Fabric }
import ./ledger
import ./outcome { Outcome, Refusal }
import ./register { Link }
import ./search { Route, Wish }
import ./tags

// `current` is the link that has the request's name, if there is one.
pub fn carry_out(fabric: Fabric, request: Request, current: Link?) -> Outcome {
  // Only a cancellation releases a link, and it releases the route that the link has.
  claim before ledger.release(name, route) {
    request.action is :cancel
      and current is some(link)
      and name == link.name
      and route == link.route
  }

  claim if request.action is :cancel and current is some(link) {
    result == :canceled(link) and ledger.release called
  }

  claim if result is :canceled(_) { ledger.release called }

  // A link is placed where its row asks, in exchange for the route that it has.
  claim before ledger.place(_, name, wish, corridor, replaced) {
    name == request.link
      and replaced == current?.route
      and request.action is :reserve(order) | :move(order)
      and wish.port_a == order.port_a
      and wish.port_b == order.port_b
      and wish.tags == (order.tags else current?.tags else tags.all)
      and order.corridor is some(asked)
      and corridor.path == asked.path
      and corridor.trunks == asked.trunks
  }

  // The outcome has the route that the ledger reserved. Any other outcome reserved nothing.
  claim if result is :reserved(link) | :moved(link) {
    link.name == request.link
      and link.fits(fabric)
      and ledger.reserve(link.name, link.route, current?.route) returned true
  } else {
    ledger.reserve never returned true
  }

  // No link is put on a closed trunk.
  claim if result is :reserved(link) | :moved(link) { fabric.are_open(link.route.trunks) }

  // A new link is only refused for a closed trunk or for lack of a tag, and the reason is true.
  claim if request.action is :reserve(_) and current is none {
    result is :reserved(_) | :blocked(_) | :closed_trunk(_) | :cut_off
  }

  claim if result is :closed_trunk(trunk) {
    request.action is :reserve(order) | :move(order)
      and order.corridor is some(asked)
      and asked.trunks.has(trunk)
      and not fabric.is_open(trunk)
  }

  claim if result is :cut_off {
    request.action is :reserve(order) | :move(order) and order.corridor is none
  }

  claim if result is :blocked(refusal) {
    last ledger.place returned :blocked(shortage) and shortage == refusal.shortage
  }

  claim result is not :accepted(_)

  // No row can take over another link, or hand one to other members.
  claim if result is :reserved(_) { current is none }
  claim if result is :moved(link) {
    request.action is :move(_) and current is some(had) and every member: Text {
      has_member(fabric, link.route, member) == has_member(fabric, had.route, member)
    }
  }

  match request.action {
    :invalid(reason) => :rejected(reason)
    :reserve(order) => {
      link = current else return place(fabric, request.link, order, none)
      if is_met(order, link) { :unchanged(link) } else { :rejected("another link has that name") }
    }
    :move(order) => {
      link = current else return :rejected("there's no such link")
      if is_met(order, link) { return :unchanged(link) }
      if not has_same_members(fabric, order, link) {
        return :rejected("a move can't change the link's members")
      }

      place(fabric, request.link, order, link)
    }
    :cancel => {
      link = current else return :rejected("there's no such link")
      ledger.release(link.name, link.route)
      :canceled(link)
    }
  }
}

spec fn has_member(fabric: Fabric, route: Route, member: Text) -> Bool {
  any id in [route.port_a, route.port_b] {
    fabric.segments.get(id)?.kind is some(:member_port(end)) and end.member == member
  }
}

fn place(fabric: Fabric, name: Str, order: Order, current: Link?) -> Outcome {
  corridor = order.corridor else return :cut_off
  if fabric.first_closed(corridor.trunks) is some(trunk) { return :closed_trunk(trunk) }

  wish = wish_for(order, current)
  match ledger.place(fabric, name, wish, corridor, current?.route) {
    :blocked(shortage) => :blocked(Refusal { wish, shortage })
    :placed(route) => {
      link = Link { name, tags: wish.tags, route }
      if current is none { :reserved(link) } else { :moved(link) }
    }
  }
}

fn wish_for(order: Order, current: Link?) -> Wish {
  range = order.tags else current?.tags else tags.all
  Wish { port_a: order.port_a, port_b: order.port_b, tags: range, current: current?.route.tag }
}

// Whether a link is all that an order asks for, whichever port the order names first.
fn is_met(order: Order, link: Link) -> Bool {
  route = link.route
  is_same_pair(order.port_a, order.port_b, route.port_a, route.port_b)
    and (order.tags is none or order.tags == link.tags)
    and (not order.has_via or order.corridor?.path.sorted() == route.trunks.sorted())
}

// Whether an order is for the two members that a link joins, in either order.
pub fn has_same_members(fabric: Fabric, order: Order, link: Link) -> Bool {
  is_same_pair(
    fabric.port_at(order.port_a).member,
    fabric.port_at(order.port_b).member,
    fabric.port_at(link.route.port_a).member,
    fabric.port_at(link.route.port_b).member,
  )
}

fn is_same_pair<T: Equal>(a: T, b: T, c: T, d: T) -> Bool {
  (a == c and b == d) or (a == d and b == c)
}

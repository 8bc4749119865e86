// What happens to the requests that found no tag, once the rest of their batch has run. Each is
// proposed a route, and may then be granted it.
import ./batch { Request }
import ./fabric { Fabric }
import ./ledger
import ./outcome { Book, Outcome, Refusal, record }
import ./register { Link }
import ./request { has_same_members }
import ./search { Route }

// A proposal is an open path between the ports that were asked for, on a tag that was asked for.
spec fn is_fit(fabric: Fabric, refusal: Refusal) -> Bool {
  if refusal.proposal is some(route) {
    route.meets(fabric, refusal.wish) and fabric.are_open(route.trunks)
  } else {
    true
  }
}

spec fn have_fit_proposals(fabric: Fabric, outcomes: [Outcome]) -> Bool {
  every outcome in outcomes {
    if outcome is :blocked(refusal) { is_fit(fabric, refusal) }
  }
}

// Gives each blocked request the shortest route that's free now, if there is one.
pub fn make(fabric: Fabric, book: Book, requests: [Request], edit outcomes: List<Outcome>) {
  proved require outcomes.size == requests.size
  proved require every outcome in outcomes { outcome is not :accepted(_) }
  claim outcomes.size == requests.size and have_fit_proposals(fabric, outcomes)
  claim every outcome in outcomes { outcome is not :accepted(_) }

  for index, request in requests {
    if edit outcomes[index] is :blocked(refusal) {
      own = route_to_replace(fabric, book, request)
      refusal.proposal = ledger.propose(fabric, refusal.wish, own)
    }
  }
}

// The row didn't choose its path, and is the last to name its link.
spec fn is_last_word(requests: [Request], index: Int) -> Bool {
  requests.get(index) is some(request)
    and not (request.action is :reserve(order) | :move(order) and order.has_via)
    and every later in index + 1..requests.size { requests[later].link != request.link }
}

pub spec fn is_acceptable(fabric: Fabric, requests: [Request], index: Int, link: Link) -> Bool {
  is_last_word(requests, index)
    and link.name == requests[index].link
    and link.fits(fabric)
    and fabric.are_open(link.route.trunks)
}

// All that accepting may do to a row. Only one that was refused with a proposal changes, and it's
// either granted the ports and range that it asked for, or still refused for the same reason.
spec fn may_become(was: Outcome, now: Outcome) -> Bool {
  now == was
    or (was is :blocked(refusal) and refusal.proposal is not none and match now {
      :accepted(link) => link.tags == refusal.wish.tags
        and link.route.port_a == refusal.wish.port_a
        and link.route.port_b == refusal.wish.port_b
      :blocked(still) => still.wish == refusal.wish and still.shortage == refusal.shortage
      else => false
    })
}

spec fn may_all_become(was: [Outcome], now: [Outcome]) -> Bool {
  now.size == was.size and every i in 0..was.size { may_become(was[i], now[i]) }
}

spec fn are_booked(fabric: Fabric, book: Book, requests: [Request], outcomes: [Outcome]) -> Bool {
  every i, outcome in outcomes {
    if outcome is :accepted(link) {
      is_acceptable(fabric, requests, i, link) and book.get(link.name) == link
    }
  }
}

// Every link is as it was, except those of the accepted rows.
spec fn keeps_other_links(was: Book, now: Book, outcomes: [Outcome]) -> Bool {
  every name: Text {
    now.get(name) == was.get(name)
      or any outcome in outcomes { outcome is :accepted(link) and link.name == name }
  }
}

// Grants the blocked requests their proposals, in row order. It passes over a row that chose its
// path, and one whose link is named again by a later row.
pub fn accept(fabric: Fabric, edit book: Book, requests: [Request], edit outcomes: List<Outcome>) {
  proved require outcomes.size == requests.size and have_fit_proposals(fabric, outcomes)
  proved require every outcome in outcomes { outcome is not :accepted(_) }
  claim may_all_become(old outcomes, outcomes) and are_booked(fabric, book, requests, outcomes)
  claim keeps_other_links(old book, book, outcomes)

  var last_rows = Map<Text, Size>()
  for index, request in requests {
    invariant every i in 0..index { last_rows.get(requests[i].link) is some(last) and last >= i }

    last_rows[request.link] = index
  }

  var outbid = List<Size>()  // the rows whose proposal an earlier row has taken
  for index, request in requests {
    invariant may_all_become(old outcomes, outcomes) and have_fit_proposals(fabric, outcomes)
    invariant every i in outbid {
      is_last_word(requests, i) and (old outcomes)[i] is :blocked(had) and had.proposal is not none
    }

    :blocked(refusal) = outcomes[index] else continue
    if refusal.proposal is none or has_via(request) { continue }
    if last_rows.get(request.link) != index { continue }

    outcomes[index] = grant(fabric, edit book, request, refusal)
    if outcomes[index] is :blocked(_) { outbid.push(index) }
  }

  // These wait until now, so that a new proposal doesn't take one that a later row was to get.
  for index in outbid {
    request = requests[index]
    :blocked(refusal) = outcomes[index] else panic("an outbid row is still blocked")
    own = route_to_replace(fabric, book, request)
    proposal = ledger.propose(fabric, refusal.wish, own)
    outcomes[index] = grant(fabric, edit book, request, Refusal { ..refusal, proposal })
  }
}

fn has_via(request: Request) -> Bool {
  request.action is :reserve(order) | :move(order) and order.has_via
}

// Gives a request's link its proposal, if there is one and it's still free.
fn grant(fabric: Fabric, edit book: Book, request: Request, refusal: Refusal) -> Outcome {
  // It takes just the proposal, in exchange for the route that a move's link has.
  claim before ledger.reserve(name, route, replaced) {
    name == request.link
      and route == refusal.proposal
      and replaced == route_to_replace(fabric, old book, request)
  }

  claim if result is :accepted(link) {
    link.name == request.link
      and link.tags == refusal.wish.tags
      and link.route == refusal.proposal
      and ledger.reserve returned true
      and book.get(request.link) == link
  } else {
    result == :blocked(refusal)
      and ledger.reserve never returned true
      and (refusal.proposal is none or ledger.reserve returned false)
      and book.get(request.link) == (old book).get(request.link)
  }

  claim every other: Text {
    if other != request.link { book.get(other) == (old book).get(other) }
  }

  route = refusal.proposal else return :blocked(refusal)
  own = route_to_replace(fabric, book, request)
  if not ledger.reserve(request.link, route, own) { return :blocked(refusal) }

  outcome = Outcome.accepted(Link { name: request.link, tags: refusal.wish.tags, route })
  record(edit book, outcome)
  outcome
}

// Replaces each proposal that an accepted row has taken, since a refusal only proposes what's free.
pub fn renew(fabric: Fabric, book: Book, requests: [Request], edit outcomes: List<Outcome>) {
  claim may_all_become(old outcomes, outcomes)
  claim every i, outcome in outcomes {
    if outcome is :accepted(_) { (old outcomes)[i] == outcome }
  }

  claim ledger.reserve never called and ledger.release never called

  for index, request in requests {
    if edit outcomes[index] is :blocked(refusal) {
      route = refusal.proposal else continue
      own = route_to_replace(fabric, book, request)
      if not ledger.is_free(route, own) {
        refusal.proposal = ledger.propose(fabric, refusal.wish, own)
      }
    }
  }
}

// Returns the route that a request would give up if it were sent again. A later row may have given
// its name to some other link, whose tag isn't the request's to use.
fn route_to_replace(fabric: Fabric, book: Book, request: Request) -> Route? {
  link = try book.get(request.link)
  if request.action is :move(order) and has_same_members(fabric, order, link) {
    link.route
  } else {
    none
  }
}

// Carries out a batch's requests against the ledger, on several cores.
import cores
import ./batch { Request }
import ./fabric { Fabric }
import ./ledger { Segments }
import ./links { Link, Register }
import ./outcome { Book, Outcome, Refusal, record }
import ./request { carry_out, has_same_members }
import ./schedule { Lane }
import ./search { Route }

// A proposal is an open path between the ports that were asked for, on a tag that was asked for.
spec fn is_fit(fabric: Fabric, refusal: Refusal) -> Bool {
  if refusal.proposal is some(route) {
    route.meets(fabric, refusal.wish) and fabric.are_open(route.trunks)
  } else {
    true
  }
}

spec fn have_fit_proposals(fabric: Fabric, outcomes: [Outcome]) -> Bool {
  every outcome in outcomes {
    if outcome is :blocked(refusal) { is_fit(fabric, refusal) }
  }
}

// `outcomes` has one item for each request, and `register` has the links that are left.
pub data Result { outcomes: List<Outcome>, register: Register }

pub fn run(
  fabric: Fabric,
  before: Register,
  requests: [Request],
  may_accept: Bool = false,
) -> Result {
  // A row is only accepted if the operator said so, and then its link is kept as it's reported.
  claim result.outcomes.size == requests.size and every i, outcome in result.outcomes {
    if outcome is :accepted(link) {
      may_accept and is_acceptable(fabric, requests, i, link) and result.register.links.has(link)
    }
  }

  claim if not may_accept {
    accept_proposals never called and renew_proposals never called
  }

  with Segments = ledger.empty(fabric) {
    for link in before.links {
      if not ledger.reserve(link.name, link.route) { panic("a register's links don't clash") }
    }

    var book: Book = Map.of(before.links, link => (link.name, link))
    var outcomes = run_lanes(fabric, before, edit book, requests)

    // Proposals come last, so that no later row takes a tag that was proposed.
    make_proposals(fabric, book, requests, edit outcomes)
    if may_accept {
      accept_proposals(fabric, edit book, requests, edit outcomes)
      renew_proposals(fabric, book, requests, edit outcomes)
    }

    register = Register.of(book.values().sorted_by(link => link.name[..])) catch _ {
      panic("the ledger gave one tag to two links")
    }

    Result { outcomes, register }
  }
}

// Carries out the requests round by round, with a task for each lane, and returns their outcomes.
fn run_lanes(
  fabric: Fabric,
  before: Register,
  edit book: Book,
  requests: [Request],
) -> List<Outcome> {
  claim result.size == requests.size and every outcome in result { outcome is not :accepted(_) }

  var answers = List<Outcome?>.filled(requests.size, none)
  for round in schedule.divide(fabric, before, requests) {
    invariant every answer in answers { answer is not some(:accepted(_)) }

    results = cores.map(round, lane => run_lane(fabric, book, requests, lane))
    prove every answered in results {
      every answer in answered { answer.1 is not :accepted(_) }
    }

    prove every answer in results.flatten() { answer.1 is not :accepted(_) }
    for (index, outcome) in results.flatten() {
      invariant every answer in answers { answer is not some(:accepted(_)) }

      record(edit book, outcome)
      answers[index] = outcome
    }
  }

  outcomes = answers.map(answer => answer else panic("every request is in a lane"))
  prove every i in 0..outcomes.size { answers[i] == outcomes[i] }
  outcomes
}

// Returns each of a lane's requests, by its index, with its outcome.
fn run_lane(fabric: Fabric, book: Book, requests: [Request], lane: Lane) -> List<(Size, Outcome)> {
  claim every answer in result { answer.1 is not :accepted(_) }

  // No other lane of this round has a request for these links, so a copy of them stays right.
  var own: Book = Map()
  for index in lane {
    if book.get(requests[index].link) is some(link) { own[link.name] = link }
  }

  lane.map(index => {
    outcome = carry_out(fabric, requests[index], own.get(requests[index].link))
    record(edit own, outcome)
    (index, outcome)
  })
}

// Gives each blocked request the shortest route that's free now, if there is one.
fn make_proposals(fabric: Fabric, book: Book, requests: [Request], edit outcomes: List<Outcome>) {
  proved require outcomes.size == requests.size
  proved require every outcome in outcomes { outcome is not :accepted(_) }
  claim outcomes.size == requests.size and have_fit_proposals(fabric, outcomes)
  claim every outcome in outcomes { outcome is not :accepted(_) }

  for index, request in requests {
    invariant every outcome in outcomes { outcome is not :accepted(_) }
    invariant outcomes.size == requests.size and have_fit_proposals(fabric, outcomes[..index])

    if edit outcomes[index] is :blocked(refusal) {
      own = route_to_replace(fabric, book, request)
      refusal.proposal = ledger.propose(fabric, refusal.wish, own)
    }
  }
}

// The row didn't choose its path, and is the last to name its link.
spec fn is_last_word(requests: [Request], index: Int) -> Bool {
  requests.get(index) is some(request)
    and not (request.action is :reserve(order) | :move(order) and order.has_via)
    and every later in index + 1..requests.size { requests[later].link != request.link }
}

spec fn is_acceptable(fabric: Fabric, requests: [Request], index: Int, link: Link) -> Bool {
  is_last_word(requests, index)
    and link.name == requests[index].link
    and link.fits(fabric)
    and fabric.are_open(link.route.trunks)
}

// All that accepting may do to a row. Only one that was refused with a proposal changes, and it's
// either granted the ports and range that it asked for, or still refused for the same reason.
spec fn may_become(was: Outcome, now: Outcome) -> Bool {
  now == was
    or (was is :blocked(refusal) and refusal.proposal is not none and match now {
      :accepted(link) => link.tags == refusal.wish.tags
        and link.route.port_a == refusal.wish.port_a
        and link.route.port_b == refusal.wish.port_b
      :blocked(still) => still.wish == refusal.wish and still.shortage == refusal.shortage
      else => false
    })
}

spec fn may_all_become(was: [Outcome], now: [Outcome]) -> Bool {
  now.size == was.size and every i in 0..was.size { may_become(was[i], now[i]) }
}

spec fn are_booked(fabric: Fabric, book: Book, requests: [Request], outcomes: [Outcome]) -> Bool {
  every i, outcome in outcomes {
    if outcome is :accepted(link) {
      is_acceptable(fabric, requests, i, link) and book.get(link.name) == link
    }
  }
}

// Every link is as it was, except those of the accepted rows.
spec fn keeps_other_links(was: Book, now: Book, outcomes: [Outcome]) -> Bool {
  every name: Text {
    now.get(name) == was.get(name)
      or any outcome in outcomes { outcome is :accepted(link) and link.name == name }
  }
}

// Grants the blocked requests their proposals, in row order. It passes over a row that chose its
// path, and one whose link is named again by a later row.
fn accept_proposals(
  fabric: Fabric,
  edit book: Book,
  requests: [Request],
  edit outcomes: List<Outcome>,
) {
  proved require outcomes.size == requests.size and have_fit_proposals(fabric, outcomes)
  proved require every outcome in outcomes { outcome is not :accepted(_) }
  claim may_all_become(old outcomes, outcomes) and are_booked(fabric, book, requests, outcomes)
  claim keeps_other_links(old book, book, outcomes)

  var last_rows = Map<Text, Size>()
  for index, request in requests {
    invariant every i in 0..index { last_rows.get(requests[i].link) is some(last) and last >= i }

    last_rows[request.link] = index
  }

  var outbid = List<Size>()  // the rows whose proposal an earlier row has taken
  for index, request in requests {
    invariant may_all_become(old outcomes, outcomes) and have_fit_proposals(fabric, outcomes)
    invariant every i in outbid {
      is_last_word(requests, i) and (old outcomes)[i] is :blocked(had) and had.proposal is not none
    }

    :blocked(refusal) = outcomes[index] else continue
    if refusal.proposal is none or has_via(request) { continue }
    if last_rows.get(request.link) != index { continue }

    outcomes[index] = accept(fabric, edit book, request, refusal)
    if outcomes[index] is :blocked(_) { outbid.push(index) }
  }

  // These wait until now, so that a new proposal doesn't take one that a later row was to get.
  for index in outbid {
    invariant may_all_become(old outcomes, outcomes)
    invariant are_booked(fabric, book, requests, outcomes)
      and keeps_other_links(old book, book, outcomes)

    request = requests[index]
    :blocked(refusal) = outcomes[index] else panic("an outbid row is still blocked")
    own = route_to_replace(fabric, book, request)
    proposal = ledger.propose(fabric, refusal.wish, own)
    outcomes[index] = accept(fabric, edit book, request, Refusal { ..refusal, proposal })
  }
}

fn has_via(request: Request) -> Bool {
  request.action is :reserve(order) | :move(order) and order.has_via
}

// Gives a request's link its proposal, if there is one and it's still free.
fn accept(fabric: Fabric, edit book: Book, request: Request, refusal: Refusal) -> Outcome {
  // It takes just the proposal, in exchange for the route that a move's link has.
  claim before ledger.reserve(name, route, replaced) {
    name == request.link
      and route == refusal.proposal
      and replaced == route_to_replace(fabric, old book, request)
  }

  claim if result is :accepted(link) {
    link.name == request.link
      and link.tags == refusal.wish.tags
      and link.route == refusal.proposal
      and ledger.reserve returned true
      and book.get(request.link) == link
  } else {
    result == :blocked(refusal)
      and ledger.reserve never returned true
      and (refusal.proposal is none or ledger.reserve returned false)
      and book.get(request.link) == (old book).get(request.link)
  }

  claim every other: Text {
    if other != request.link { book.get(other) == (old book).get(other) }
  }

  route = refusal.proposal else return :blocked(refusal)
  own = route_to_replace(fabric, book, request)
  if not ledger.reserve(request.link, route, own) { return :blocked(refusal) }

  outcome = Outcome.accepted(Link { name: request.link, tags: refusal.wish.tags, route })
  record(edit book, outcome)
  outcome
}

// Replaces each proposal that an accepted row has taken, since a refusal only proposes what's free.
fn renew_proposals(fabric: Fabric, book: Book, requests: [Request], edit outcomes: List<Outcome>) {
  claim may_all_become(old outcomes, outcomes)
  claim every i, outcome in outcomes {
    if outcome is :accepted(_) { (old outcomes)[i] == outcome }
  }

  claim ledger.reserve never called and ledger.release never called

  for index, request in requests {
    if edit outcomes[index] is :blocked(refusal) {
      route = refusal.proposal else continue
      own = route_to_replace(fabric, book, request)
      if not ledger.is_free(route, own) {
        refusal.proposal = ledger.propose(fabric, refusal.wish, own)
      }
    }
  }
}

// Returns the route that a request would give up if it were sent again. A later row may have given
// its name to some other link, whose tag isn't the request's to use.
fn route_to_replace(fabric: Fabric, book: Book, request: Request) -> Route? {
  link = try book.get(request.link)
  if request.action is :move(order) and has_same_members(fabric, order, link) {
    link.route
  } else {
    none
  }
}

// Runs a batch: first its requests, in lanes on several cores, and then the proposals.
import cores
import ./batch { Request }
import ./fabric { Fabric }
import ./ledger { Segments }
import ./outcome { Book, Outcome, record }
import ./proposals { is_acceptable }
import ./register { Register }
import ./request { carry_out }
import ./schedule { Lane }

// `outcomes` has one item for each request, and `register` has the links that are left.
pub data Result { outcomes: List<Outcome>, register: Register }

pub fn run(
  fabric: Fabric,
  before: Register,
  requests: [Request],
  may_accept: Bool = false,
) -> Result {
  // A row is only accepted if the operator said so, and then its link is kept as it's reported.
  claim result.outcomes.size == requests.size and every i, outcome in result.outcomes {
    if outcome is :accepted(link) {
      may_accept and is_acceptable(fabric, requests, i, link) and result.register.links.has(link)
    }
  }

  claim if not may_accept {
    proposals.accept never called and proposals.renew never called
  }

  with Segments = ledger.empty(fabric) {
    for link in before.links {
      if not ledger.reserve(link.name, link.route) { panic("a register's links don't clash") }
    }

    var book: Book = Map.of(before.links, link => (link.name, link))
    var outcomes = run_lanes(fabric, before, edit book, requests)

    // Proposals come last, so that no later row takes a tag that was proposed.
    proposals.make(fabric, book, requests, edit outcomes)
    if may_accept {
      proposals.accept(fabric, edit book, requests, edit outcomes)
      proposals.renew(fabric, book, requests, edit outcomes)
    }

    register = Register.of(book.values().sorted_by(link => link.name[..])) catch _ {
      panic("the ledger gave one tag to two links")
    }

    Result { outcomes, register }
  }
}

// Carries out the requests round by round, with a task for each lane, and returns their outcomes.
fn run_lanes(
  fabric: Fabric,
  before: Register,
  edit book: Book,
  requests: [Request],
) -> List<Outcome> {
  claim result.size == requests.size and every outcome in result { outcome is not :accepted(_) }

  var answers = List<Outcome?>.filled(requests.size, none)
  for round in schedule.divide(fabric, before, requests) {
    results = cores.map(round, lane => run_lane(fabric, book, requests, lane))
    prove every answered in results {
      every answer in answered { answer.1 is not :accepted(_) }
    }

    for (index, outcome) in results.flatten() {
      invariant every answer in answers { answer is not some(:accepted(_)) }

      record(edit book, outcome)
      answers[index] = outcome
    }
  }

  answers.map(answer => answer else panic("every request is in a lane"))
}

// Returns each of a lane's requests, by its index, with its outcome.
fn run_lane(fabric: Fabric, book: Book, requests: [Request], lane: Lane) -> List<(Size, Outcome)> {
  claim every answer in result { answer.1 is not :accepted(_) }

  // No other lane of this round has a request for these links, so a copy of them stays right.
  var own: Book = Map()
  for index in lane {
    if book.get(requests[index].link) is some(link) { own[link.name] = link }
  }

  lane.map(index => {
    outcome = carry_out(fabric, requests[index], own.get(requests[index].link))
    record(edit own, outcome)
    (index, outcome)
  })
}

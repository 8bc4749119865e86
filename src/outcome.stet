// What became of a request, and the book of links that it's recorded in.
import ./fabric { SegmentId }
import ./register { Link }
import ./search { Route, Shortage, Wish }

pub type Outcome =
  | reserved(Link)
  | moved(Link)
  | canceled(Link)
  | unchanged(Link)  // the link was already as the request asks
  | accepted(Link)   // the request was blocked, and has been granted its proposal
  | blocked(Refusal)
  | closed_trunk(SegmentId)  // the first in the request's via
  | cut_off                  // every path has a closed trunk
  | rejected(Text)

// A request that found no tag. `proposal` is its shortest open route that's free after the batch.
pub data Refusal { wish: Wish, shortage: Shortage, proposal: Route? = none }

pub fn Outcome.is_refusal(self) -> Bool {
  self is :blocked(_) | :closed_trunk(_) | :cut_off | :rejected(_)
}

// The links that exist, by name.
pub type Book = Map<Text, Link>

pub fn record(edit book: Book, outcome: Outcome) {
  match outcome {
    :reserved(link) | :moved(link) | :accepted(link) => book[link.name] = link
    :canceled(link) => _ = book.swap_remove(link.name)
    :unchanged(_) | :blocked(_) | :closed_trunk(_) | :cut_off | :rejected(_) => {}
  }
}

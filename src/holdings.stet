// Which link holds each tag on one trunk or port.
import bitset { BitSet }
import ./tags { Tag }

// `taken` repeats the keys of `holders`, so that a search can look at all the tags at once.
pub type Holdings {
  pub readonly holders: Map<Tag, Text> = Map(),
  pub readonly taken: BitSet = BitSet.new(),
}
  claim every tag: Tag { @taken.has(tag) == @holders.has(tag) }

pub fn Holdings.new() -> Holdings { Holdings {} }

// Whether a tag is free, or is the link's already.
pub fn Holdings.can_hold(self, tag: Tag, link: Str) -> Bool {
  @holders.get(tag) is none or @holders.get(tag) == link
}

pub fn Holdings.hold(edit self, tag: Tag, link: Str) {
  require @can_hold(tag, link)
  claim @holders.get(tag) == link

  // No link loses a tag, and no other tag is taken.
  claim every held, holder in old @holders { @holders.get(held) == holder }
  claim every held, _ in @holders { held == tag or (old @holders).has(held) }

  @holders[tag] = link
  @taken.add(tag)
}

pub fn Holdings.release(edit self, tag: Tag, link: Str) {
  require @holders.get(tag) == link
  claim not @holders.has(tag)
  claim every other: Tag {
    if other != tag { @holders.get(other) == (old @holders).get(other) }
  }

  @holders.swap_remove(tag)
  @taken.remove(tag)
}

pub spec fn Holdings.differs_only_at(self, tag: Tag, before: Holdings) -> Bool {
  every other: Tag {
    if other != tag { @holders.get(other) == before.holders.get(other) }
  }
}

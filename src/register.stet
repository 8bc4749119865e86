// The links that exist between batches, and the check that no two of them clash.
import ./fabric { Fabric, SegmentId }
import ./search { Route }
import ./tags { Tag, TagRange }

// `tags` is the range that was asked for, which a later move has to stay in.
pub data Link { name: Text, tags: TagRange, route: Route }

// Whether a link's trunks are a path between its ports, and its tag is in its range.
pub spec fn Link.fits(self, fabric: Fabric) -> Bool {
  @route.is_path(fabric) and @tags.low <= @route.tag <= @tags.high
}

// Only a Register can be saved or made into plans, so neither can have a clash.
pub type Register { pub readonly links: List<Link> }
  claim are_apart(@links)

// No two links have the same tag on the same trunk or port.
spec fn are_apart(links: [Link]) -> Bool {
  every i in 0..links.size {
    every j in 0..i {
      if links[i].route.tag == links[j].route.tag {
        every id: SegmentId {
          not (links[i].route.crosses(id) and links[j].route.crosses(id))
        }
      }
    }
  }
}

// Two links, by their indexes, that have the same tag on a segment.
pub data Clash { earlier: Size, later: Size, segment: SegmentId }

pub fn Register.empty() -> Register { Register { links: [] } }

pub fn Register.of(take links: List<Link>) -> Register {
  claim succeeds == are_apart(old links)
  claim if succeeds { result.links == old links }

  if find_clash(links) is some(clash) { fail clash }
  Register { links }
}

fn find_clash(links: [Link]) -> Clash? {
  claim if result is none { are_apart(links) }
  claim if result is some(clash) {
    clash.earlier < clash.later < links.size
      and links[clash.earlier].route.tag == links[clash.later].route.tag
      and links[clash.earlier].route.crosses(clash.segment)
      and links[clash.later].route.crosses(clash.segment)
  }

  var owners = Map<(SegmentId, Tag), Size>()
  for later, link in links {
    invariant are_apart(links[..later])  // and `owners` has just what those links hold
    invariant every key, j in owners {
      j < later and links[j].route.crosses(key.0) and links[j].route.tag == key.1
    }

    invariant every j in 0..later {
      every id: SegmentId {
        if links[j].route.crosses(id) { owners.has((id, links[j].route.tag)) }
      }
    }

    segments = link.route.segments()
    for segment in segments {
      if owners.get((segment, link.route.tag)) is some(earlier) {
        return Clash { earlier, later, segment }
      }
    }

    mark_owner(edit owners, segments, link.route.tag, later)
  }

  none
}

fn mark_owner(
  edit owners: Map<(SegmentId, Tag), Size>,
  segments: [SegmentId],
  tag: Tag,
  link: Size,
) {
  claim every key: (SegmentId, Tag) {
    owners.get(key)
      == if segments.has(key.0) and key.1 == tag { link } else { (old owners).get(key) }
  }

  for segment in segments { owners[(segment, tag)] = link }
}

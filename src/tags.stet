// VLAN tags, and the ranges of them that a request may ask for.
import bitset { BitSet }

// 802.1Q reserves 0 and 4095, and 1 is a switch's default VLAN.
pub type Tag = Int where 2 <= it <= 4094

pub data TagRange { low: Tag, high: Tag } where low <= high

pub const all = TagRange { low: 2, high: 4094 }

TagRange is Shown {
  fn text(self) -> Text {
    if @low == @high { "{@low}" } else { "{@low}-{@high}" }
  }
}

pub fn parse_tag(text: Str) -> Tag? { Tag.of(try text.parse_digits(10)) }

// Reads one tag, such as "100", or a range, such as "100-199".
pub fn parse_range(text: Str) -> TagRange? {
  (first, last) = text.cut('-')
  low = try parse_tag(first)
  high = try parse_tag(last else first)
  if low <= high { TagRange { low, high } } else { none }
}

pub fn TagRange.has(self, tag: Int) -> Bool { @low <= tag <= @high }

pub fn TagRange.to_set(self) -> BitSet {
  claim every tag: Int { result.has(tag) == (@low <= tag <= @high) }

  var set = BitSet.new()
  _ = set.add_range(@low, @high + 1)
  set
}

test parse_range {
  "2"       => TagRange { low: 2, high: 2 }
  "2-4094"  => all
  "1"       => none
  "4095"    => none
  "0-10"    => none
  "10-4095" => none
  "9-8"     => none
  "5-"      => none
  "-5"      => none
  "5-6-7"   => none
  ""        => none
}

test "a range reads back from its text, and its set has just its tags" (range: TagRange) {
  expect parse_range("{range}") == range
  expect range.to_set().list() == List.filled_by(range.high - range.low + 1, i => range.low + i)
}

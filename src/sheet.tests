data Pair { left: Text, right: Text = "" }
Pair is csv.Csv

test "rows keep their lines, and lose blank rows and spaces" {
  rows = read<Pair>("note, Right ,left\r\n\r\nx, b ,a\r\n,,\r\ny,d,c\r\n")
  expect rows.map(row => "{row.line} {row.cells.left} {row.cells.right}") == ["3 a b", "5 c d"]
}

test "only an optional column may be missing" {
  expect read<Pair>("left\na\n", optional: ["right"])[0].cells.right == ""
  expect read<Pair>("left\n") fails Mistake {
    line: 1,
    message: "the header has no column called right",
  }

  expect read<Pair>("") fails Mistake { line: 1, .. }
}

test "broken CSV is a mistake on its line" {
  expect read<Pair>("left,right\na,b\nc\n") fails Mistake { line: 3, .. }
  expect read<Pair>("left,right\na,\"b\n") fails Mistake { line: 2, .. }
}

test is_name {
  "xe-0/0/1"  => true
  "Télé Nord" => true
  ""          => false
  "a\nb"      => false
}

// Some of these are alike, and one takes two lines.
const other_headings: List<Text> = ["", " ", "note", "Note", "0", "1 note", "\"a,b\"", "\"a\nb\""]
type Choice = Size where it < 8
data OtherColumn { heading: Choice, place: Choice }
type OtherColumns = List<OtherColumn> where it.size <= 6

test "whatever other columns a file has, its rows and their lines are the same" (
  others: OtherColumns,
  has_mark: Bool,
) {
  var header: List<Text> = ["Left", " right"], row: List<Text> = ["a", "b"]
  for other in others {
    at = other.place % (header.size + 1)
    header.insert(at, other_headings[other.heading])
    row.insert(at, "other")
  }

  top = "{if has_mark { "\u{feff}" } else { "" }}\n{header.join(",")}\r\n"
  expect read<Pair>(top + row.join(","))
    == [Row { line: top.count("\n") + 1, cells: Pair { left: "a", right: "b" } }]
  expect has_column(top, "left") and has_column(top, "right") and not has_column(top, "middle")
}

test "a column that's needed can't be there twice, since either might be meant" {
  header = each("left,right,left", "left,right, LEFT", "Right,left,right")
  expect read<Pair>("{header}\na,b,c\n", optional: ["right"]) fails Mistake { line: 1, .. }
}

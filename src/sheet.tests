data Pair { left: Text, right: Text = "" }
Pair is csv.Csv

test "rows keep their lines, and lose blank rows and spaces" {
  rows = read<Pair>("note, Right ,left\r\n\r\nx, b ,a\r\n,,\r\ny,d,c\r\n")
  expect rows.map(row => "{row.line} {row.cells.left} {row.cells.right}") == ["3 a b", "5 c d"]
}

test "only an optional column may be missing" {
  expect read<Pair>("left\na\n", optional: ["right"])[0].cells.right == ""
  expect read<Pair>("left\n") fails Mistake {
    line: 1,
    message: "the header has no column called right",
  }

  expect read<Pair>("") fails Mistake { line: 1, .. }
}

test "broken CSV is a mistake on its line" {
  expect read<Pair>("left,right\na,b\nc\n") fails Mistake { line: 3, .. }
  expect read<Pair>("left,right\na,\"b\n") fails Mistake { line: 2, .. }
}

test is_name {
  "xe-0/0/1"  => true
  "Télé Nord" => true
  ""          => false
  "a\nb"      => false
}

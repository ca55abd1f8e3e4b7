fn value_of(text: Str) -> Value { Value { name: "size", text } }

expect value_of("12.3456").length() == 12_346
expect value_of("-10000").coordinate() == -max_length
expect value_of("0.05").length(at_least: 50) == 50

expect value_of("-1").length() fails Mistake {
  message: "size should be from 0 to 10000, but is '-1'",
}

expect value_of("nan").length() fails Mistake { message: "size should be a number, but is 'nan'" }

expect Statement("#a comment").is_finished()
expect Statement(" pen\tink color #123 # a comment").words == ["pen", "ink", "color", "#123"]

fn rim_of(line: Str) -> Int {
  var statement = Statement(line)
  _ = statement.points()
  statement.options(["rim", "pen"]).required("rim").length()
}

test "options follow the points, in any order, and once each" {
  expect rim_of("1 2 -3 .4 pen red rim 5") == 5000
  expect rim_of("1 2") fails Mistake { message: "rim is missing" }
  expect rim_of("1 2 3") fails Mistake { message: "y is missing" }
  expect rim_of("1 2 rim") fails Mistake { message: "the value of rim is missing" }
  expect rim_of("rim 1 rim 2") fails Mistake { message: "rim is given twice" }
  expect rim_of("brim 1") fails Mistake { message: "expected rim or pen, but found 'brim'" }
}

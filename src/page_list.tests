import ./samples { sample }

test "pages come out in order, once each" { expect parse("3,1-2,2", sample()) == [1, 2, 3] }

test "a list has to be well formed, and name pages that exist" {
  expect parse(each("", "1,", "2-1", "-1", "1-", "1-2-3", "two"), sample()) fails BadPages { .. }
  expect parse("2-9000000000000000000", sample()) fails BadPages {
    message: "page 4 isn't in this file",
  }
}

expect describe([7, 2, 3]) == "pages 2-3,7"
expect describe([4]) == "page 4"

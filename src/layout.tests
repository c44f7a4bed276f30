import ./samples { sample }

fn flaw_after(damage: fn(edit Layout)) -> Text? {
  var layout = sample()
  damage(edit layout)
  layout.flaw(is_whole_book: true)
}

test "each way for a book to fall apart is noticed" {
  expect sample().flaw(is_whole_book: true) is none
  expect flaw_after(book => book.styles["caption"].parent = "x") == "a style's parent is missing"
  expect flaw_after(book => book.pages[9] = "Nine") == "a page is missing"
  expect flaw_after(book => book.stories["team"].chain[0].style = "x")
    == "box 5 has a missing style"
  expect flaw_after(book => book.stories["team"].chain[0].page = 4) == "box 5 is on a missing page"
  expect flaw_after(book => book.pictures[6].page = 4) == "picture 6 is on a missing page"
  expect flaw_after(book => book.next_number = Int.max_value()) == "its next number is impossible"
  expect flaw_after(book => book.next_number = 7) == "the number 7 was never given out"
  expect flaw_after(book => book.stories["team"].chain[0].number = 6)
    == "two objects have the number 6"
}

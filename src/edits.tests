import ./samples { chain_numbers, edited, sample }

fn refusal(script: Str) -> Text {
  _ = edited(sample(), script) catch e { return e.message }
  "accepted"
}

test "boxes and pictures are numbered in the order that they're added" {
  layout = sample()
  expect layout.stories["team"].chain
    == [TextBox { number: 5, page: 2, capacity: 10, style: "caption" }]
  expect layout.pictures[7] == Picture { page: 3, file: "cup.jpg" }
  expect layout.next_number == 8
}

test "a new box goes last, or beside the one that's named" {
  layout = edited(sample(), """
    add-box season 1 5 body
    add-box season 1 5 body before 2
    add-box season 2 5 body after 3
    """)
  expect chain_numbers(layout, "season") == [9, 2, 3, 10, 4, 8]
}

test "an addition has to name what's there, and can't take a name twice" {
  expect refusal("\nadd-page 5 Five") == "line 2: the next page is 4, not 5"
  expect refusal("add-style body") == "line 1: there's already a style body"
  expect refusal("add-style a from a") == "line 1: there's no style a"
  expect refusal("add-story team x") == "line 1: there's already a story team"
  expect refusal(`add-story "" x`) == "line 1: a story needs a name"
  expect refusal("add-box nope 1 5 body") == "line 1: there's no story nope"
  expect refusal("add-box team 4 5 body") == "line 1: page 4 isn't in this file"
  expect refusal("add-box team 1 5 nope") == "line 1: there's no style nope"
  expect refusal("add-box team 1 5 body after 2") == "line 1: that story has no box 2"
  expect refusal("add-picture 0 a.jpg") == "line 1: page 0 isn't in this file"
  expect refusal(`add-picture 1 ""`) == "line 1: a picture needs a file name"
}

test "a mistake in writing an edit says what was expected" {
  expect refusal("add-story two words here") == "line 1: expected add-story STORY TEXT"
  expect refusal("add-box team 1 0 body") == "line 1: a box holds at least 1 character"
  expect refusal("add-box team -1 5 body") == "line 1: expected a number, not -1"
  expect refusal("add-style a bold") == "line 1: expected PROPERTY=VALUE, not bold"
  expect refusal("add-style a weight=heavy") == "line 1: weight has to be regular or bold"
  expect refusal("add-style a b=c").starts_with("line 1: b isn't one of the properties: font, size")
  expect refusal("paint 1").starts_with("line 1: paint isn't one of these edits:\n  add-page")
  expect refusal(`add-story a "b`) == "line 1: this quote is never closed"
}

import ./samples { chain_numbers, edited, sample }

fn refusal(script: Str) -> Text {
  _ = edited(sample(), script) catch e { return e.message }
  "accepted"
}

test "boxes and pictures are numbered in the order that they're added" {
  layout = sample()
  expect layout.stories["team"].chain
    == [TextBox { number: 5, page: 2, capacity: 10, style: "caption" }]
  expect layout.pictures[7] == Picture { page: 3, file: "cup.jpg" }
  expect layout.next_number == 8
}

test "a new box goes last, or beside the one that's named" {
  layout = edited(sample(), """
    add-box season 1 5 body
    add-box season 1 5 body before 2
    add-box season 2 5 body after 3
    """)
  expect chain_numbers(layout, "season") == [9, 2, 3, 10, 4, 8]
}

test "an addition has to name what's there, and can't take a name twice" {
  expect refusal("\nadd-page 5 Five") == "line 2: the next page is 4, not 5"
  expect refusal("add-style body") == "line 1: there's already a style body"
  expect refusal("add-style a from a") == "line 1: there's no style a"
  expect refusal("add-story team x") == "line 1: there's already a story team"
  expect refusal(`add-story "" x`) == "line 1: a story needs a name"
  expect refusal("add-box nope 1 5 body") == "line 1: there's no story nope"
  expect refusal("add-box team 4 5 body") == "line 1: page 4 isn't in this file"
  expect refusal("add-box team 1 5 nope") == "line 1: there's no style nope"
  expect refusal("add-box team 1 5 body after 2") == "line 1: that story has no box 2"
  expect refusal("add-picture 0 a.jpg") == "line 1: page 0 isn't in this file"
  expect refusal(`add-picture 1 ""`) == "line 1: a picture needs a file name"
}

test "a mistake in writing an edit says what was expected" {
  expect refusal("add-story two words here") == "line 1: expected add-story STORY TEXT"
  expect refusal("add-box team 1 0 body") == "line 1: a box holds at least 1 character"
  expect refusal("add-box team -1 5 body") == "line 1: expected a number, not -1"
  expect refusal("add-style a bold") == "line 1: expected PROPERTY=VALUE, not bold"
  expect refusal("add-style a weight=heavy") == "line 1: weight has to be regular or bold"
  expect refusal("add-style a b=c").starts_with("line 1: b isn't one of the properties: font, size")
  expect refusal("paint 1").starts_with("line 1: paint isn't one of these edits:\n  add-page")
  expect refusal(`add-story a "b`) == "line 1: this quote is never closed"
}

test "each change touches only what it names" {
  var expected = sample()
  expected.pages[1] = "Hello"
  expected.styles["heading"].settings = Map.of_pairs([(:weight, "bold"), (:font, "Gill Sans")])
  expected.stories["team"].text = "Our team!"
  expected.stories["season"].chain[1] = TextBox {
    number: 3,
    page: 2,
    capacity: 4,
    style: "heading",
  }

  expected.pictures[7].file = "medal.jpg"
  expect edited(sample(), """
    set-title 1 Hello
    set-style heading size= font="Gill Sans"
    set-text team "Our team"
    append-text team !
    resize-box 3 4
    restyle-box 3 heading
    set-picture 7 medal.jpg
    """)
    == expected
}

test "removing a box closes up its chain, and its number isn't used again" {
  layout = edited(sample(), "remove-box 3\nremove-picture 7\nremove-story hello\nadd-picture 1 a")
  expect chain_numbers(layout, "season") == [2, 4]
  expect layout.stories.keys() == ["season", "team"] and layout.pictures.keys() == [6, 8]
}

test "a change has to name what's there" {
  expect refusal("set-title 4 x") == "line 1: page 4 isn't in this file"
  expect refusal(each("set-style x size=9", "restyle-box 1 x")) == "line 1: there's no style x"
  expect refusal(each("set-text x y", "append-text x y", "remove-story x"))
    == "line 1: there's no story x"
  expect refusal(each("resize-box 6 1", "restyle-box 6 body", "remove-box 6"))
    == "line 1: there's no box 6"
  expect refusal(each("set-picture 1 a", "remove-picture 1")) == "line 1: there's no picture 1"
}

test "no edit leaves a book that doesn't hold together" (changes: List<Edit>) {
  var layout = sample()
  for change in changes {
    apply(edit layout, change) catch _ {}
    expect layout.flaw(is_whole_book: true) is none
  }
}

test "quotation marks that aren't escaped are refused, and not dropped" {
  expect refusal(each(`set-text team "They call him "Tank"."`, `set-text team "He said ""hi"""`))
    == `line 1: a quote ends partway through a word. Inside quotes, write \" for a quotation mark`
  expect refusal("set-title 1 6\"\nset-title 2 4\"")
    == `line 1: a quote starts partway through a word. Inside quotes, write \" for a quotation mark`
}

// Every text of up to `size` of these pieces.
fn texts_of(pieces: [Text], size: Int) -> List<Text> {
  if size == 0 { return [""] }
  [""] + texts_of(pieces, size - 1).flat_map(rest => pieces.map(piece => "{piece}{rest}"))
}

// Returns the text that a story gets from these words, or none if they're refused.
fn stored(words: Str) -> Text? {
  layout = edited(Layout {}, "add-story s {words}") catch _ { return none }
  layout.stories["s"].text
}

test "a text that's typed into a script is refused, or stored just as it was typed" {
  for text in texts_of(["a", " ", "\"", "\n"], 6) {
    if stored("\"{text}\"") is some(story) { expect story == text }
    if stored("a{text}") is some(story) { expect story == "a{text}".trim() }
  }
}

fn parsed(line: Str) -> Choices { parse(line.words().map(part => "{part}")) }

test "choices are read three words at a time" {
  expect parsed("").is_empty()
  expect parsed("title 2 home box 2 master picture 7 home story 2 master").keys()
    == [:title(2), :box(2), :picture(7), :story("2")]
  expect parsed("story home master story master home").values() == [:master, :home]
}

test "a malformed or repeated choice is refused" {
  (line, message) = each(
    ("title 2", "a choice has three words, as in: title 2 home"),
    ("title 2 home box", "a choice has three words, as in: title 2 home"),
    ("style body home", "expected story, box, picture or title, not style"),
    ("box two home", "expected a number, not two"),
    ("box -2 home", "expected a number, not -2"),
    ("box 2 mine", "expected master or home, not mine"),
    ("story a mine", "expected master, home or both, not mine"),
    ("box 2 both", "expected master or home, not both"),
    ("box 2 home box 02 home", "box 2 has two choices"),
    ("story a home title 1 home story a master", "story a has two choices"),
  )
  expect parsed(line) fails BadChoice(refusal) and refusal.message == message
}

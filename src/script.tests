test "comments and blank lines are skipped, and lines keep their numbers" {
  expect lines("\u{feff}# a comment\r\n\r\n  a\tb  color=#f00\r\nc \"two\r\nlines\"\nd") == [
    Line { number: 3, words: ["a", "b", "color=#f00"] },
    Line { number: 4, words: ["c", "two\nlines"] },
    Line { number: 6, words: ["d"] },
  ]
}

test "quotes hold spaces and escapes" {
  expect lines(`font="Gill Sans" "" it's "\"\\\n\t\u00e9" a\b`)[0].words
    == ["font=Gill Sans", "", "it's", "\"\\\n\té", `a\b`]
}

test "a mistake says where it is" {
  expect lines("a\nb \"open\nc\n") fails scan.ParseError { line: 2, column: 3, .. }
  expect lines(each(`"\x"`, `"\u12"`, `"\ud800"`, `"\`)) fails scan.ParseError { line: 1, .. }
}

test "a quoted text can't drive a terminal" {
  expect quote("a\u{1b}[2J\r\n\u{202e}") == `"a\u001b[2J\u000d\n\u202e"`
  expect word("Georgia") == "Georgia" and word("Gill Sans") == `"Gill Sans"`
}

test "any text reads back as it was" (text: Text) {
  expect lines("x {quote(text)} {word(text)}") == [Line { number: 1, words: ["x", text, text] }]
}

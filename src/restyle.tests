import uuid
import ./checkout { Checkout }
import ./listing
import ./samples { edited, sample }

// Returns the book and the notes, once these pages' style changes are brought back to the master.
fn after(pages: [Int], in_master: Str, at_home: Str) -> (Layout, List<Text>) {
  base = Layout { ..sample(), pages: sample().pages.filter((page, _) => pages.has(page)) }
  var book = edited(sample(), in_master)
  checkout = Checkout { id: uuid.nil, book_id: uuid.nil, base, work: edited(base, at_home) }
  home = samples.caught_up(book, checkout).at_home
  notes = reconcile(edit book, base.pages, home).notes
  expect book.flaw(is_whole_book: true) is none
  (book, notes)
}

fn style_lines(book: Layout) -> List<Text> {
  listing.whole(book).filter(line => line.starts_with("style "))
}

fn box_styles(book: Layout) -> List<Text> { book.boxes().map(box => box.style) }

test "a style that only the returned pages depend on is changed where it is" {
  expect after([2], "", "set-style caption size=7")
    == (edited(sample(), "set-style caption size=7"), [])
  expect after([1, 2, 3], "", "set-style body size=7")
    == (edited(sample(), "set-style body size=7"), [])
}

test "a style that another page uses is copied" {
  (book, notes) = after([2], "", "set-style body font=Futura")
  expect style_lines(book) == [
    "style body font=Georgia size=10",
    "style body-2 font=Futura size=10",
    "style heading from body size=24 weight=bold",
    "style caption from body size=8",
    "style caption-2 from body-2 size=8",
  ]
  expect box_styles(book) == ["heading", "body", "body-2", "body", "caption-2"]
  expect notes == [
    "style body stays as it is, and the returned pages have their own version, body-2",
    "style caption stays as it is, and the returned pages have their own version, caption-2",
  ]
}

test "a style that another page only inherits from is copied" {
  (book, _) = after([2, 3], "remove-box 2", "set-style body font=Futura")
  expect listing.pages(book, [1]) == listing.pages(edited(sample(), "remove-box 2"), [1])
  expect box_styles(book) == ["heading", "body-2", "body-2", "caption-2"]
}

test "a child that both kinds of page use is copied with its parent" {
  (book, _) = after([2], "restyle-box 4 caption", "set-style body font=Futura")
  expect box_styles(book) == ["heading", "body", "body-2", "caption", "caption-2"]
  expect book.styles["caption"].parent == "body" and book.styles["caption-2"].parent == "body-2"
}

test "a child that's changed along with its copied parent stays as it is" {
  (book, _) = after([2], "", "set-style body font=Futura\nset-style caption size=7")
  expect style_lines(book)[3..]
    == ["style caption from body size=8", "style caption-2 from body-2 size=7"]
}

test "changes to different properties are combined" {
  (book, notes) = after([2], "set-style caption color=red", "set-style caption size=")
  expect book == edited(sample(), "set-style caption color=red size=") and notes == []
}

test "the same change in both places needs no copy" {
  change = "set-style body size=11"
  expect after([2], change, change) == (edited(sample(), change), [])
}

test "different values for one property are reported, and both are kept" {
  (book, notes) = after([2], "set-style caption size=9", "set-style caption size=")
  expect style_lines(book)[2..] == ["style caption from body size=9", "style caption-2 from body"]
  expect box_styles(book)[4] == "caption-2"
  expect notes[0]
    == "conflict: style caption's size is 9 in the master and unset at home, so both are kept"
}

import ./samples { chain_numbers, edited, sample, taken_home }

// Checks out page 2, applies a script in each place, and fits the page back in.
fn after(in_master: Str, at_home: Str) -> Merged {
  checkout = taken_home(sample(), 0, [2], at_home)
  master = edited(sample(), in_master)
  fit(master, Sources(), checkout.base, checkout.work, samples.caught_up(master, checkout).at_home)
}

const changes: List<Text> = [
  "",
  "set-title 2 Football",
  "set-text season Lost.",
  "add-box season 2 5 heading before 3",
  "resize-box 3 4\nrestyle-box 3 caption",
  "remove-box 3",
  "remove-story team",
  "add-story new x\nadd-style new from body\nadd-box new 2 1 new",
  "set-picture 6 other.jpg\nadd-picture 2 more.jpg",
  "remove-picture 6",
  "set-style caption size=7",
]

test "untouched pages leave the book as it is, whatever happened there meanwhile" {
  change = changes[each(0..changes.size)]
  expect after(change, "")
    == Merged { book: edited(sample(), change), sources: Sources(), notes: [] }
}

test "an edit at home does what it would have done in the master" {
  change = changes[each(0..changes.size)]
  expect after("", change).book == edited(sample(), change)
}

test "an edit in the master survives an unrelated one at home" {
  change = changes[each(0..changes.size)]
  expect after(change, "add-story z z").book == edited(sample(), "{change}\nadd-story z z")
}

test "boxes that both places added are renumbered and linked in" {
  merged = after("add-box season 3 4 body before 4", "add-box season 2 2 body after 3")
  expect chain_numbers(merged.book, "season") == [2, 3, 9, 8, 4]
  expect merged.notes == ["box 8 is now box 9", "story season also reflows on page 3"]
}

test "a new story doesn't replace one of its name that stayed behind" {
  book = after("", "add-story hello Hi").book
  expect book.stories["hello"] == sample().stories["hello"] and book.stories["hello-2"].text == "Hi"
}

test "a new style follows its parent's copy" {
  book = after("", "set-style body size=12\nadd-style pull from body\nrestyle-box 3 pull").book
  expect book.styles["pull"].parent == "body-2" and book.flaw(is_whole_book: true) is none
}

test "a page that comes back to other styles is pointed out" {
  expect after("set-style body font=Futura", "set-title 2 x").notes
    == ["styles that changed in the master alter the look of page 2"]
}

test "a conflict refuses the whole return" {
  expect after("set-text team a", "set-text team b\nset-title 2 x") fails Conflicts {
    found: [:story("team", "a", "b")],
  }
}

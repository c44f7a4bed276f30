import uuid
import ./checkout { Checkout }
import ./samples { caught_up, chain_numbers, edited, sample }

// Gives home's styles their names, as a return does first, and then renumbers the rest.
fn after(in_master: Str, at_home: Str) -> Renumbered {
  master = edited(sample(), in_master)
  work = edited(sample(), at_home)
  ready = caught_up(master, Checkout { id: uuid.nil, book_id: uuid.nil, base: sample(), work })
  fitted = for_return(ready.checkout.base, master, ready.checkout.work)
  Renumbered { ..fitted, notes: ready.at_home.notes_on_names() + fitted.notes }
}

test "nothing moves if the master has added nothing" {
  at_home = "add-style a\nadd-story a x\nadd-box a 1 1 a\nadd-picture 1 a"
  expect after("", at_home) == Renumbered { home: edited(sample(), at_home), notes: [] }
}

test "new objects are numbered after the master's, and old ones keep their numbers" {
  fitted = after("add-picture 1 a", "add-box season 2 5 body after 3\nadd-picture 2 b")
  expect chain_numbers(fitted.home, "season") == [2, 3, 9, 4]
  expect fitted.home.pictures.keys() == [6, 7, 10] and fitted.home.next_number == 11
  expect fitted.notes == ["box 8 is now box 9", "picture 9 is now picture 10"]
}

test "a new story or style gives way to the master's of the same name" {
  fitted = after(
    "add-style a size=9\nadd-style a-2\nadd-style b from a\nadd-story s theirs",
    "add-style a size=7\nadd-style a-3\nadd-style b from a\nadd-story s mine\nadd-box s 1 4 a",
  )
  expect fitted.home.styles["b-2"].parent == "a-4"
  expect fitted.home.stories["s-2"].chain[0].style == "a-4"
  expect fitted.notes == [
    "the new style a is now a-4, since the master has one of that name",
    "the new style b is now b-2, since the master has one of that name",
    "the new story s is now s-2, since the master has one of that name",
  ]
}

test "a style that both places added alike is shared" {
  expect after("add-style a from body size=9", "add-style a from body size=9").notes == []
}

test "a new story doesn't take the name of one that both places removed" {
  base = edited(sample(), "add-story s-2 old")
  changed = edited(base, "remove-story s-2\nadd-story s new")
  expect for_return(base, changed, changed).home.stories.keys().last() == "s-3"
}

import ./choices { BadChoice }
import ./samples { chain_numbers, edited, sample, taken_home }
import ./settle { Unsettled }

// Checks out page 2, applies a script in each place, and refreshes with these choices.
fn after(in_master: Str, at_home: Str, chosen: Str) -> Refreshed {
  checkout = taken_home(sample(), 0, [2], at_home)
  words: List<Text> = chosen.words().map(part => "{part}")
  master = edited(sample(), in_master)
  redo(master, samples.caught_up(master, checkout), choices.parse(words))
}

// Page 2, as it would be checked out after these edits to the book.
fn page_after(script: Str) -> Layout { lift(edited(sample(), script), [2]) }

test "the chosen side wins" {
  (subject, in_master, at_home) = each(
    ("title 2", "set-title 2 A", "set-title 2 B"),
    ("picture 6", "set-picture 6 a.jpg", "set-picture 6 b.jpg"),
    ("picture 6", "set-picture 6 a.jpg", "remove-picture 6"),
    ("box 3", "resize-box 3 1", "resize-box 3 2"),
    ("box 3", "restyle-box 3 heading", "restyle-box 3 caption"),
    ("box 3", "resize-box 3 1", "remove-box 3"),
    ("story team", "set-text team A", "set-text team B"),
    ("story team", "set-text team A\nresize-box 5 1", "remove-story team"),
  )
  (side, script) = each(("master", in_master), ("home", at_home))
  work = after(in_master, at_home, "{subject} {side}").checkout.work
  expected = page_after(script)
  expect work.pages == expected.pages and work.pictures == expected.pictures
  expect work.stories["season"].chain == edited(sample(), script).stories["season"].chain
  expect work.stories.get("team") == expected.stories.get("team")
}

test "a side wins only what's disputed" {
  expect after(
    "resize-box 3 1",
    "resize-box 3 2\nrestyle-box 3 caption",
    "box 3 master",
  ).checkout.work == page_after("resize-box 3 1\nrestyle-box 3 caption")
  expect after(
    "resize-box 3 1\nrestyle-box 3 caption",
    "resize-box 3 2",
    "box 3 home",
  ).checkout.work == page_after("resize-box 3 2\nrestyle-box 3 caption")
  expect after(
    "set-text team A",
    "set-text team B\nresize-box 5 1",
    "story team master",
  ).checkout.work == page_after("set-text team A\nresize-box 5 1")
}

test "what home added to a story that stays removed is gone, with no line about its number" {
  refreshed =
    after("remove-story season\nadd-picture 1 a", "add-box season 2 1 body", "story season master")
  expect refreshed.checkout.work.stories.keys() == ["team"] and refreshed.notes.size == 1
}

test "either text can be chosen for a story that the master replaced" {
  (side, text) = each(("master", "Chess"), ("home", "The team"))
  replacing = "remove-story team\nadd-story team Chess\nadd-box team 3 5 body"
  work = after(replacing, "add-box team 2 1 body", "story team {side}").checkout.work
  expect work.stories["team"].text == text and chain_numbers(work, "team") == [9, 8]
}

test "a story stays in the checkout when it has no box left there" {
  checkout = after("remove-box 3", "remove-box 5\nadd-story note x", "").checkout
  expect checkout.work.stories.keys() == ["season", "team", "note"]
}

test "a mistaken choice is reported before a missing one" {
  in_master = "add-box team 3 1 body\nset-title 2 A"
  at_home = "remove-story team\nset-title 2 B"
  expect after(in_master, at_home, "story team home") fails BadChoice {
    message: "story team can't be removed, since it now has a box on page 3",
  }

  expect after(in_master, at_home, "box 5 master") fails BadChoice {
    message: "there's no conflict over box 5",
  }

  expect after(in_master, at_home, "story team master") fails Unsettled {
    found: [:title(2, "A", "B")],
    advice: [],
  }
}

test "what the master removed and home keeps is numbered after home's other additions" {
  refreshed = after(
    "remove-picture 6\nremove-box 3\nremove-story team\nadd-picture 1 a.jpg",
    "set-picture 6 b.jpg\nresize-box 3 1\nadd-box team 2 1 body\nadd-picture 2 c.jpg",
    "picture 6 home story team home box 3 home",
  )
  work = refreshed.checkout.work
  expect chain_numbers(work, "season") == [2, 11, 4] and chain_numbers(work, "team") == [12, 9]
  expect work.pictures.map((number, picture) => "{number} {picture.file}")
    == ["10 c.jpg", "13 b.jpg"]
  expect refreshed.notes[3..] == [
    "box 3 is now box 11",
    "box 5 is now box 12",
    "box 8 is now box 9",
    "picture 9 is now picture 10",
    "picture 6 is now picture 13",
  ]
}

test "a story comes back with only its boxes on the checkout's pages" {
  refreshed = after("remove-story season", "set-text season Won", "story season home")
  expect refreshed.checkout.work.stories["season"].text == "Won"
  expect chain_numbers(refreshed.checkout.work, "season") == [8]
  expect refreshed.notes[1..] == ["box 3 is now box 8"]
}

test "a choice can't bring back what home never touched" {
  (in_master, chosen) = each(
    ("remove-story team", "story team home"),
    ("remove-box 3", "box 3 home"),
    ("remove-picture 6", "picture 6 home"),
  )
  expect after(in_master, "", chosen) fails BadChoice { .. }
}

test "a box that home keeps doesn't join a story that the master replaced, without a choice" {
  replacing = "remove-story team\nadd-story team Chess"
  expect after(replacing, "resize-box 5 9", "box 5 home") fails Unsettled {
    found: [:story("team", "Chess", "The team")],
    advice: [],
  }

  work = after(replacing, "resize-box 5 9", "box 5 home story team home").checkout.work
  expect work.stories["team"].text == "The team" and chain_numbers(work, "team") == [8]
  expect after(replacing, "resize-box 5 9", "box 5 master").checkout.work.stories["team"].text
    == "Chess"
}

test "keeping a story's only old box doesn't count as replacing the story" {
  refreshed =
    after("remove-box 5\nadd-box team 2 1 body", "set-text team A\nresize-box 5 9", "box 5 home")
  expect chain_numbers(refreshed.checkout.work, "team") == [8, 9]
}

test "both leaves a story unsettled unless it can make two changes to the text" {
  (in_master, at_home) = each(
    ("set-text team The", "set-text team Them"),
    ("remove-story team", "set-text team Ours"),
    ("set-text team Ours", "remove-story team"),
    ("remove-box 5\nset-text team Ours", "add-box team 2 1 body"),
  )
  expect after(in_master, at_home, "story team both") fails Unsettled {
    found: [:story("team", _, _)],
    advice: ["both can't settle story team"],
  }
}

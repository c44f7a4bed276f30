import ./samples { edited, sample }

// Returns the conflicts after one script is applied in the master, and another at home.
fn after(in_master: Str, at_home: Str) -> Text {
  conflicts = find(sample(), edited(sample(), in_master), edited(sample(), at_home))
  conflicts.map(conflict => conflict.text()).join("\n")
}

test "a story that changed in both places shows both texts" {
  expect after("set-text team Ours", `append-text team "\n2027"`) == """
    conflict: story team changed in both places
      master: "Ours"
      home:   "The team\\n2027"
    """
}

test "every conflict is reported" {
  expect after(
    "resize-box 3 5\nrestyle-box 5 body\nset-picture 6 a.jpg\nset-title 2 A",
    "resize-box 3 1\nrestyle-box 5 heading\nremove-picture 6\nset-title 2 B",
  ) == """
    conflict: box 3 changed in both places
      master: 5 characters, style body
      home:   1 character, style body
    conflict: box 5 changed in both places
      master: 10 characters, style body
      home:   10 characters, style heading
    conflict: picture 6 changed in both places
      master: "a.jpg"
      home:   removed
    conflict: page 2's title changed in both places
      master: "A"
      home:   "B"
    """
}

test "removing what the other place changed is a conflict" {
  (removal, change, subject) = each(
    ("remove-story team", "set-text team x", "story team"),
    ("remove-story team", "resize-box 5 1", "story team"),
    ("remove-story team", "restyle-box 5 body", "story team"),
    ("remove-story team", "add-box team 1 1 body", "story team"),
    ("remove-story team", "remove-box 5\nadd-box team 2 10 caption", "story team"),
    ("remove-box 3", "resize-box 3 1", "box 3"),
    ("remove-picture 6", "set-picture 6 a", "picture 6"),
  )
  expect after(removal, change).starts_with("conflict: {subject} ")
  expect after(change, removal).starts_with("conflict: {subject} ")
}

test "removing a story is no conflict with removing some or all of its boxes" {
  boxes = each("remove-box 3", "remove-box 2\nremove-box 3\nremove-box 4")
  expect after("remove-story season", boxes) == "" and after(boxes, "remove-story season") == ""
}

test "adding a box to a story that the other place replaced is a conflict" {
  replacement = each(
    "remove-story team\nadd-story team Chess\nadd-box team 3 9 body",
    "remove-story team\nadd-story team Chess",
    "remove-box 5\nset-text team Chess",
  )
  addition = "add-box team 2 1 body"
  expect after(replacement, addition).starts_with("conflict: story team ")
  expect after(addition, replacement).starts_with("conflict: story team ")
  expect after(replacement, "{addition}\nset-text team Chess") == ""
}

test "a story that still has its text, or one of its boxes, wasn't replaced" {
  (change, addition) = each(
    ("remove-story team\nadd-story team \"The team\"", "add-box team 2 1 body"),
    ("set-text season Chess\nremove-box 3\nremove-box 4", "add-box season 2 1 body"),
  )
  expect after(change, addition) == "" and after(addition, change) == ""
}

test "a change in one place, or the same change in both, is no conflict" {
  change = each(
    "set-text team x",
    "remove-story team",
    "resize-box 3 1",
    "remove-box 3",
    "set-picture 6 a",
    "remove-picture 6",
    "set-title 2 A",
  )
  expect after(change, "") == "" and after("", change) == "" and after(change, change) == ""
}

test "changes to different things are no conflict" {
  expect after("set-text season x", "set-text team y") == ""
  expect after("set-text season x", "remove-box 3\nadd-box season 2 5 body") == ""
  expect after("resize-box 3 1", "restyle-box 3 heading") == ""
}

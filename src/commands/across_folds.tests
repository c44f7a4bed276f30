// Tests of `return` and `refresh`, for pages that were checked out before a fold, or that go to a
// backup from before one.
import server/scenarios { read_file_bytes, run_command }
import /src/main {
  copy_file, looks_in, older_copy, output_of, refused, take_home, with_book, with_like_copy,
}

// Takes page 2 home, makes a script's edits to it, and folds the book.
fn with_page_from_before_fold(script: Str, scene: fn()) {
  with_like_copy(() => {
    take_home("home", "2", script)
    expect output_of("fold book") == "folded body-2 into body\nfolded caption-2 into caption"
    scene()
  })
}

// Returns `caption` and its copies once page 2 is back. They were three styles at home, and are one
// since a fold. Box 5 has caption-2 there, and no other box has any of them.
fn captions_after_fold(children: Str, at_home: Str) -> Text {
  _ = output_of("edit book restyle-box 4 caption")
  take_home("ann", "2", "set-style caption size=7")
  _ = output_of("return book ann")
  take_home("bo", "1", "set-style caption size=7")
  _ = output_of("return book bo")
  _ = output_of("apply book -", "restyle-box 4 body\nset-style caption size=7\n{children}")
  take_home("cy", "2", at_home)
  _ = output_of("fold book")
  _ = output_of("return book cy")
  captions = output_of("show book").lines().filter(line => line.starts_with("style caption"))
  captions.map(line => line.trim_prefix("style ").replace(" from body size=7", "")).join(", ")
}

// Runs a test's commands once body-2, on page 2, has been folded into page 3's body-3. `backup` is
// the book from just before that.
fn with_backup_of_two_copies(scene: fn()) {
  with_book(() => {
    for (student, page) in [("ann", "2"), ("bo", "3")] {
      take_home(student, page, "set-style body font=Futura")
      _ = output_of("return book {student}")
    }

    copy_file("book", "backup")
    expect output_of("fold book") == "folded body-2 into body-3"
    scene()
  })
}

test "untouched pages from before a fold change nothing, and returned ones are known"
    with scenarios {
  with_page_from_before_fold("", () => {
    before = read_file_bytes("book")
    expect output_of("return book home") == "returned page 2, which changed nothing"
    expect output_of("return book first") == "already returned page 2, so nothing was done"
    expect read_file_bytes("book") == before
  })
}

test "a fold causes no conflict, and what home added follows it" with scenarios {
  change = each("remove-box 3", "restyle-box 3 heading")
  additions = "add-style pull from body-2\nadd-box season 2 20 body-2"
  with_page_from_before_fold("{change}\n{additions}", () => {
    _ = output_of("return book home")
    expect looks_in("book", "2").last() == "body font=Futura size=10"
    shown = output_of("show book")
    expect shown.contains("style pull from body\n") and not shown.contains("body-2")
  })
}

test "home's change to a folded style reaches just the boxes that had it" with scenarios {
  with_page_from_before_fold("set-style body-2 color=red", () => {
    _ = output_of("edit book set-style body size=11")
    others = output_of("show book 1,3")
    expect output_of("return book home") == """
      returned page 2
      style body stays as it is, and the returned pages have their own version, body-2
      style caption stays as it is, and the returned pages have their own version, caption-2
      styles that changed in the master alter the look of page 2
      """
    expect looks_in("book", "2") == [
      "body-2 font=Futura size=11 color=red",
      "caption-2 font=Futura size=8 color=red",
      "body font=Futura size=11",
    ]
    expect output_of("show book 1,3") == others
  })
}

test "home's change to the style that remains doesn't spread to the folded one's boxes"
    with scenarios {
  with_page_from_before_fold("set-style body color=red", () => {
    _ = output_of("return book home")
    expect looks_in("book", "2") == [
      "body font=Futura size=10",
      "caption font=Futura size=8",
      "body-2 font=Futura size=10 color=red",
    ]
  })
}

test "the same change to both styles of a fold makes one copy" with scenarios {
  with_page_from_before_fold("set-style body size=9\nset-style body-2 size=9", () => {
    _ = output_of("edit book set-style body size=11")
    expect output_of("return book home") == """
      returned page 2
      conflict: style body's size is 11 in the master and 9 at home, so both are kept
      style body stays as it is, and the returned pages have their own version, body-2
      style caption stays as it is, and the returned pages have their own version, caption-2
      """
  })
}

test "home's change to a folded style doesn't reach the other's unused child" with scenarios {
  with_book(() => {
    _ = output_of("apply book -", "add-style credit from caption\nrestyle-box 4 caption")
    take_home("ann", "2", "set-style caption size=7")
    _ = output_of("return book ann")
    _ = output_of("apply book -", "restyle-box 4 body\nset-style caption size=7")
    take_home("bo", "2", "set-style caption-2 color=red")
    expect output_of("fold book") == "folded caption-2 into caption"
    report = output_of("return book bo")
    _ = output_of("edit book restyle-box 4 credit")
    expect looks_in("book", "2-3")[1..]
      == ["caption-2 font=Georgia size=7 color=red", "credit font=Georgia size=7"]
    expect report == """
      returned page 2
      style caption stays as it is, and the returned pages have their own version, caption-2
      """
  })
}

test "a refresh doesn't spread home's change to the other's unused child" with scenarios {
  with_book(() => {
    take_home("ann", "2", "set-style body size=12")
    _ = output_of("return book ann")
    _ = output_of("edit book set-style body size=12")
    take_home("bo", "2", "set-style body-2 color=red")
    _ = output_of("fold book")
    report = output_of("refresh book bo")
    _ = output_of("edit bo restyle-box 5 heading")
    _ = output_of("return book bo")
    expect looks_in("book", "2")
      == ["body-2 font=Georgia size=12 color=red", "heading font=Georgia size=24 weight=bold"]
    expect report == """
      refreshed page 2
      style body stays as it is, and the returned pages have their own version, body-2
      style caption stays as it is, and the returned pages have their own version, caption-2
      """
  })
}

test "a joined style is changed where it is only if that suits all its heirs" with scenarios {
  red = "set-style caption-2 color=red"
  alike = "set-style caption-2 color=red\nset-style caption color=red"
  unlike = "set-style caption-2 color=red\nset-style caption color=blue"
  both_children = "add-style a from caption\nadd-style b from caption-2"
  (children, at_home, expected) = each(
    ("", red, "caption color=red"),
    ("add-style a from caption-2", red, "caption color=red"),
    ("add-style a from caption", alike, "caption color=red"),
    ("add-style a from caption-3", red, "caption, caption-2 color=red"),
    ("add-style a from caption color=black", red, "caption, caption-2 color=red"),
    (both_children, red, "caption, caption-2 color=red"),
    ("add-style a from caption", unlike, "caption color=blue, caption-2 color=red"),
    (both_children, unlike, "caption, caption-2 color=red, caption-3 color=blue"),
  )
  with_book(() => { expect captions_after_fold(children, at_home) == expected })
}

test "a child that was joined too inherited from both, but its own child didn't" with scenarios {
  has_grandchild = each(false, true)
  with_book(() => {
    _ = output_of("edit book restyle-box 3 heading")
    take_home("ann", "2", "set-style body size=12")
    _ = output_of("return book ann")
    _ = output_of("edit book set-style body size=12")
    if has_grandchild { _ = output_of("edit book add-style credit from caption") }
    take_home("bo", "2", "set-style body-2 color=red")
    _ = output_of("fold book")
    _ = output_of("refresh book bo")
    expect looks_in("bo", "2")[1]
      == "{if has_grandchild { "caption-2" } else { "caption" }} font=Georgia size=8 color=red"
  })
}

test "a box that the master added after a fold goes with the boxes beside it" with scenarios {
  with_page_from_before_fold("remove-box 8\nset-style body-2 size=9", () => {
    _ = output_of("edit book add-box team 2 1 body")
    _ = output_of("return book home")
    expect looks_in("book", "2").last() == "body-2 font=Futura size=9"
  })
}

test "a style that reuses a folded name isn't taken for the old one" with scenarios {
  with_page_from_before_fold("set-style body-2 size=9\nadd-box team 2 1 body-2", () => {
    _ = output_of("apply book -", "add-style body-2 font=Didot\nrestyle-box 8 body-2")
    _ = output_of("return book home")
    expect looks_in("book", "2") == [
      "body-3 font=Futura size=9",
      "caption-2 font=Futura size=8",
      "body-2 font=Didot",
      "body-3 font=Futura size=9",
    ]
  })
}

test "a backup from before a fold takes later pages, unless they know a reused name"
    with scenarios {
  with_like_copy(() => {
    copy_file("book", "backup")
    _ = output_of("fold book")
    take_home("home", "2", "set-title 2 Football")
    _ = output_of("edit book add-style body-2")
    take_home("late", "3", "set-title 3 Scores")
    expect output_of("return backup home") == "returned page 2"
    expect run_command("return backup late") == refused("return", older_copy)
  })
}

test "a backup gives a page the changes to the style that it had at home" with scenarios {
  with_backup_of_two_copies(() => {
    take_home("cy", "2", "set-style body-3 color=red\nset-style body size=30")
    others = output_of("show backup 1,3")
    as_at_home: List<Text> = [
      "body-2 font=Futura size=10 color=red",
      "caption-2 font=Futura size=8 color=red",
    ]
    if each(false, true) {
      _ = output_of("refresh backup cy")
      expect looks_in("cy", "2") == as_at_home
    }

    _ = output_of("return backup cy")
    expect looks_in("backup", "2") == as_at_home and output_of("show backup 1,3") == others
  })
}

test "a box that only a fold moved is no conflict in a backup" with scenarios {
  with_backup_of_two_copies(() => {
    take_home("cy", "2", each("restyle-box 3 heading", "remove-box 3"))
    _ = output_of("return backup cy")
    expect output_of("show backup 2") == output_of("show cy 2")
  })
}

test "a backup takes pages from two folds later" with scenarios {
  with_backup_of_two_copies(() => {
    _ = output_of("edit book set-style body font=Futura")
    _ = output_of("fold book")
    take_home("cy", "2", "set-style body color=red\nremove-box 5")
    _ = output_of("return backup cy")
    expect looks_in("backup", "2") == ["body-2 font=Futura size=10 color=red"]
  })
}

test "a backup that has since been folded another way still knows the page's style" with scenarios {
  with_backup_of_two_copies(() => {
    take_home("cy", "2", "set-style body-3 color=red\nset-style body size=30")
    _ = output_of("apply backup -", "set-style body font=Futura\nset-style body-3 size=11")
    expect output_of("fold backup") == "folded body-2 into body\nfolded caption-2 into caption"
    _ = output_of("return backup cy")
    expect looks_in("backup", "2")[0].ends_with(" font=Futura size=10 color=red")
  })
}

test "a refresh brings a fold home" with scenarios {
  changes = "remove-box 8\nset-style body-2 size=9\nset-style body size=9"
  with_page_from_before_fold(changes, () => {
    expect output_of("refresh book home") == "refreshed page 2"
    expect looks_in("home", "2") == ["body font=Futura size=9", "caption font=Futura size=8"]
    expect not output_of("show home").contains("body-2")
  })
}

test "a refresh keeps apart what home made different, in copies that can be folded" with scenarios {
  with_page_from_before_fold("set-style body-2 font=Didot", () => {
    _ = output_of("edit book set-style body font=Arial")
    expect output_of("refresh book home") == """
      refreshed page 2
      conflict: style body's font is Arial in the master and Didot at home, so both are kept
      style body stays as it is, and the returned pages have their own version, body-2
      style caption stays as it is, and the returned pages have their own version, caption-2
      """
    _ = output_of("edit book add-style body-2")
    _ = output_of("refresh book home")
    expect output_of("return book home") == "returned page 2"
    expect looks_in("book", "2")
      == ["body-2-2 font=Didot size=10", "caption-2 font=Didot size=8", "body font=Arial size=10"]
    _ = output_of("edit book set-style body font=Didot")
    expect output_of("fold book") == "folded body-2-2 into body\nfolded caption-2 into caption"
  })
}

test "a refresh's copy can be renamed after another fold" with scenarios {
  with_page_from_before_fold("set-style body-2 font=Didot", () => {
    _ = output_of("refresh book home")
    take_home("other", "3", "set-style body size=9")
    _ = output_of("return book other")
    _ = output_of("edit book set-style body size=9")
    expect output_of("fold book") == "folded body-2 into body"
    _ = output_of("edit book add-style body-2")
    expect output_of("return book home").contains("the new style body-2 is now body-2-2")
    expect looks_in("book", "2")[0] == "body-2-2 font=Didot size=10"
  })
}

test "a box that home keeps has home's changes to its folded style" with scenarios {
  with_page_from_before_fold("resize-box 3 20\nset-style body-2 size=9", () => {
    _ = output_of("edit book remove-box 3")
    _ = output_of("refresh book home box 3 home")
    expect looks_in("home", "2")[1..] == ["body font=Futura size=10", "body-2 font=Futura size=9"]
  })
}

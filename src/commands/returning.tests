// Tests of `return`. Those with a fold since the checkout are in across_folds.tests.
import server/scenarios { CommandResult, read_file_bytes, run_command, write_file }
import /src/main {
  copy_file, edited_repeat, looks_in, mistake, older_copy, output_of, refused, take_home, with_book,
  with_checkout, with_no_files,
}

// Returns what the last return printed, once these students have each changed `body` on page 2.
fn after_restyling(settings: [Text]) -> Text {
  before = output_of("show book 1,3")
  for student, setting in settings {
    _ = output_of("checkout book 2 home{student}")
    _ = output_of("edit home{student} set-style body {setting}")
  }

  var printed = ""
  for student in 0..settings.size { printed = output_of("return book home{student}") }
  expect output_of("show book 1,3") == before
  printed
}

test "returning untouched pages leaves every byte of the master as it was" with scenarios {
  with_checkout(() => {
    _ = output_of(
      "apply book -",
      each("", "set-text season x\nset-style body size=9\nremove-box 3"),
    )
    before = read_file_bytes("book")
    expect output_of("return book home") == "returned page 2, which changed nothing"
    expect read_file_bytes("book") == before
  })
}

test "a return renumbers, reconnects, and reports overflow" with scenarios {
  with_checkout(() => {
    _ = output_of("edit book add-picture 1 crest.png")
    _ = output_of("edit home add-box season 2 4 body after 3")
    _ = output_of("edit home append-text season ' What a day!'")
    expect output_of("return book home") == """
      returned page 2
      box 8 is now box 9
      story season also reflows on page 3
      overflow: story season has 5 characters too many
      """
    expect output_of("show book")
      .contains("story season: box 2 (page 1) > box 3 (page 2) > box 9 (page 2) > box 4 (page 3)\n")
  })
}

test "a style changed at home changes the returned page, and no other" with scenarios {
  with_checkout(() => {
    before = output_of("show book 1,3")
    _ = output_of("edit home set-style body font=Futura")
    _ = output_of("return book home")
    expect output_of("show book 1,3") == before
    expect output_of("show book 2")
      == output_of("show home 2").replace("body", "body-2").replace("caption", "caption-2")
  })
}

test "students who change one style on the same page all see their changes there" with scenarios {
  with_book(() => {
    _ = after_restyling(["font=Futura", "color=red", "align=right"])
    page = output_of("show book 2")
    expect page.contains("style body-2 font=Futura size=10 color=red align=right\n")
    expect page.contains("style caption-2 font=Futura size=8 color=red align=right\n")
  })
}

test "a return doesn't say that the pages have a copy which no box uses" with scenarios {
  with_book(() => {
    expect after_restyling(["size=7", "color=red"]).contains(
      "style body stays as it is, and home's version is kept as body-3, which no box uses\n"
    )
    expect not output_of("show book 2").contains("body-3")
  })
}

test "students who disagree about a style on the same page are told so" with scenarios {
  with_book(() => {
    expect after_restyling(["size=7", "size=9"])
      .contains("conflict: style body-2's size is 7 in the master and 9 at home")
    expect output_of("show book 2").contains("style body-2-2 font=Georgia size=9\n")
  })
}

test "a style change reaches a copy, even if home has added a style just like it" with scenarios {
  with_checkout(() => {
    _ = after_restyling(["size=7"])
    _ = output_of(
      "apply home -",
      "add-style body-2 font=Georgia size=7\nadd-box team 2 1 body-2\nset-style body color=red",
    )
    _ = output_of("return book home")
    page = output_of("show book 2")
    expect page.contains("story season, 11/11, style body-2 font=Georgia size=7 color=red\n")
    expect page.contains("story team, 0/1, style body-2-2 font=Georgia size=7\n")
  })
}

test "a story that changed in both places is refused, until they agree" with scenarios {
  with_checkout(() => {
    _ = output_of("edit book set-text team 'Our team'")
    _ = output_of("apply home -", "set-text team Champions\nset-title 2 Football")
    before = read_file_bytes("book")
    expect run_command("return book home") == CommandResult {
      exit_code: 1,
      stdout: """
        conflict: story team changed in both places
          master: "Our team"
          home:   "Champions"\n
        """,
      stderr: "yearbook: the return is refused. Settle these with `yearbook refresh`, and try again\n",
    }

    expect read_file_bytes("book") == before

    _ = output_of("edit home set-text team 'Our team'")
    expect output_of("return book home") == "returned page 2"
  })
}

test "a student agrees with the editor's text, and her return reports all that it did"
    with scenarios {
  with_no_files(() => {
    write_file(
      "book.txt",
      """
        add-style body font=Georgia size=10
        add-style caption from body size=8
        add-page 1 Welcome
        add-page 2 Soccer
        add-page 3 Results
        add-story hello "Hello, Tigers!"
        add-box hello 1 20 body
        add-story cup "We won the cup, two to one."
        add-box cup 2 16 body
        add-box cup 3 12 body
        add-story team "The team"
        add-box team 2 10 caption
        """,
    )
    expect output_of("build book.txt book.yb") == "built book.yb with pages 1-3"
    expect output_of("checkout book.yb 2 ann.yb") == "checked out page 2 to ann.yb"
    at_home = """
      set-text team Champions
      resize-box 2 11
      set-style caption size=7
      add-story hello "Go!"
      add-box hello 2 5 body
      """
    overflow = "overflow: story cup has 4 characters too many"
    expect output_of("apply ann.yb -", at_home) == "added box 5 to page 2\n{overflow}"
    in_master = "set-text team \"Our team\"\nset-style caption size=9\nadd-picture 3 cup.jpg\n"
    expect output_of("apply book.yb -", in_master) == "added picture 5 to page 3"

    refusal = run_command("return book.yb ann.yb")
    expect refusal.exit_code == 1 and refusal.stderr.contains("refused")
    expect refusal.stdout == """
      conflict: story team changed in both places
        master: "Our team"
        home:   "Champions"\n
      """
    expect output_of("edit ann.yb set-text team 'Our team'") == overflow
    expect output_of("return book.yb ann.yb") == """
      returned page 2
      the new story hello is now hello-2, since the master has one of that name
      box 5 is now box 6
      conflict: style caption's size is 9 in the master and 7 at home, so both are kept
      style caption stays as it is, and the returned pages have their own version, caption-2
      story cup also reflows on page 3
      {overflow}
      """
    expect output_of("show book.yb 2-3") == """
      page 2 "Soccer"
        box 2: story cup, 11/11, style body font=Georgia size=10
          "We won the "
        box 4: story team, 8/10, style caption-2 font=Georgia size=7
          "Our team"
        box 6: story hello-2, 3/5, style body font=Georgia size=10
          "Go!"
      page 3 "Results"
        box 3: story cup, 12/12, style body font=Georgia size=10
          "cup, two to "
        picture 5: cup.jpg
      """
  })
}

test "a box that was added to a story doesn't join a new one of that name" with scenarios {
  with_book(() => {
    take_home("cy", "2", "add-box team 2 10 caption")
    take_home("ann", "2", "remove-story team")
    _ = output_of("return book ann")
    take_home("bo", "3", "add-story team \"Chess team takes state\"\nadd-box team 3 30 caption")
    _ = output_of("return book bo")

    before = read_file_bytes("book")
    result = run_command("return book cy")
    expect result.exit_code == 1 and read_file_bytes("book") == before
    expect result.stdout == """
      conflict: story team changed in both places
        master: "Chess team takes state"
        home:   "The team"\n
      """

    _ = output_of("edit cy {each("remove-box 8", "set-text team 'Chess team takes state'")}")
    expect output_of("return book cy").starts_with("returned page 2")
  })
}

test "a new box has the copy of its style that its page has, whoever returns first" with scenarios {
  with_book(() => {
    take_home("ann", "2", "set-style body size=12")
    take_home("bo", "2", "add-box season 2 10 body after 3")
    (first, second) = each(("ann", "bo"), ("bo", "ann"))
    _ = output_of("return book {first}")
    _ = output_of("return book {second}")
    page = output_of("show book 2")
    expect page.contains("box 3: story season, 11/11, style body-2 font=Georgia size=12\n")
    expect page.contains("box 8: story season, 9/10, style body-2 font=Georgia size=12\n")
  })
}

test "a new box follows its page with no note, and gets home's style changes" with scenarios {
  with_book(() => {
    take_home("ann", "2", "set-style body size=12")
    take_home("bo", "2", "add-box season 2 1 body")
    take_home("cy", "2", "add-box season 2 1 body\nset-style body color=red")
    others = output_of("show book 1,3")
    _ = output_of("return book ann")
    expect output_of("return book bo")
      == "returned page 2\nstyles that changed in the master alter the look of page 2"
    _ = output_of("return book cy")
    expect output_of("show book 2")
      .contains("box 9: story season, 0/1, style body-2 font=Georgia size=12 color=red\n")
    expect output_of("show book 1,3") == others
  })
}

test "one student's color doesn't reach another's page through a parent" with scenarios {
  with_book(() => {
    take_home("ann", "2", "set-style body color=red")
    take_home("bo", "3", "restyle-box 4 caption")
    (first, second) = each(("ann", "bo"), ("bo", "ann"))
    _ = output_of("return book {first}")
    _ = output_of("return book {second}")
    expect looks_in("book", "3") == ["caption font=Georgia size=8"]
    expect looks_in("book", "2")
      == ["body-2 font=Georgia size=10 color=red", "caption-2 font=Georgia size=8 color=red"]
  })
}

test "a box can be removed at home from a story that the master removed" with scenarios {
  with_book(() => {
    take_home("ann", "2", "remove-box 3")
    _ = output_of("edit book remove-story season")
    before = read_file_bytes("book")
    expect output_of("return book ann") == "returned page 2, which changed nothing"
    expect read_file_bytes("book") == before
  })
}

test "one return can remove a box of a story that's gone, and add another" with scenarios {
  with_no_files(() => {
    _ = output_of(
      "build - book",
      """
        add-style body font=Georgia size=10
        add-style caption font=Futura size=8
        add-page 1 Welcome
        add-page 2 Soccer
        add-story season "It rained all fall. We won the cup anyway."
        add-box season 1 20 body
        add-box season 2 15 body
        add-story quote "Go Tigers!"
        add-box quote 2 10 caption
        add-box quote 2 10 caption
        """,
    )
    take_home("ann", "2", "set-style body size=12\nremove-story quote")
    take_home("bo", "2", "remove-box 4\nadd-box season 2 10 body")
    expect output_of("return book ann") == """
      returned page 2
      style body stays as it is, and the returned pages have their own version, body-2
      overflow: story season has 7 characters too many
      """
    expect output_of("return book bo")
      == "returned page 2\nstyles that changed in the master alter the look of page 2"
    expect output_of("show book") == """
      master with pages 1-2
      page 1 "Welcome"
        box 1: story season, 20/20, style body font=Georgia size=10
          "It rained all fall. "
      page 2 "Soccer"
        box 2: story season, 15/15, style body-2 font=Georgia size=12
          "We won the cup "
        box 5: story season, 7/10, style body-2 font=Georgia size=12
          "anyway."
      style body font=Georgia size=10
      style body-2 font=Georgia size=12
      style caption font=Futura size=8
      story season: box 1 (page 1) > box 2 (page 2) > box 5 (page 2)
      """
  })
}

test "a checkout changes the book only once" with scenarios {
  with_checkout(() => {
    _ = output_of("edit home add-picture 2 goal.jpg")
    expect output_of("return book home") == "returned page 2"
    before = read_file_bytes("book")
    expect output_of("return book home") == "already returned page 2, so nothing was done"
    _ = output_of("edit home set-title 2 Football")
    expect run_command("return book home") == refused("return", edited_repeat)
    expect read_file_bytes("book") == before
  })
}

test "pages only go back to the master that they came from" with scenarios {
  with_checkout(() => {
    _ = output_of("build script other")
    expect run_command("return other home")
      == refused("return", "these pages are from another book")
    expect run_command("return home book") == mistake("book: it isn't a checkout")
    expect run_command("return home home") == mistake("home: it isn't a master")

    copy_file("book", "backup")
    _ = output_of("edit book add-picture 2 a.jpg")
    _ = output_of("checkout book 2 later")
    expect run_command("return backup later") == refused("return", older_copy)
  })
}

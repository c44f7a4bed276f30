// These tests run the real main on a simulated machine.
import server/scenarios { CommandResult, read_file_bytes, run_command, write_file }
import ./samples { sample_script }

// Runs a test's commands on a machine where `book` is a master of the sample book.
fn with_book(scene: fn()) {
  scenarios.run(main, autostart: false, files: [("script", sample_script)], () => {
    expect output_of("build script book") == "built book with pages 1-3"
    scene()
  })
}

// Runs a command that has to succeed, and returns its output without the last line break.
fn output_of(arguments: Str, input: Str = "") -> Text {
  result = run_command(arguments, input)
  expect result.stderr == "" and result.exit_code == 0
  result.stdout.trim_suffix("\n")
}

fn mistake(message: Str) -> CommandResult {
  CommandResult { exit_code: 2, stderr: "yearbook: {message}\n" }
}

test "show lists the book that was built" with scenarios {
  with_book(() => {
    expect output_of("show book") == """
      master with pages 1-3
      page 1 "Welcome"
        box 1: story hello, 13/20, style heading font=Georgia size=24 weight=bold
          "Hello, Tigers"
        box 2: story season, 7/7, style body font=Georgia size=10
          "We won "
      page 2 "Soccer"
        box 3: story season, 11/11, style body font=Georgia size=10
          "the cup in "
        box 5: story team, 8/10, style caption font=Georgia size=8
          "The team"
        picture 6: team.jpg
      page 3 "Results"
        box 4: story season, 9/12, style body font=Georgia size=10
          "the rain."
        picture 7: cup.jpg
      style body font=Georgia size=10
      style heading from body size=24 weight=bold
      style caption from body size=8
      story hello: box 1 (page 1)
      story season: box 2 (page 1) > box 3 (page 2) > box 4 (page 3)
      story team: box 5 (page 2)
      """
    expect output_of("show book 3") == """
      page 3 "Results"
        box 4: story season, 9/12, style body font=Georgia size=10
          "the rain."
        picture 7: cup.jpg
      """
  })
}

test "build reports overflow, and writes nothing after a mistake" with scenarios {
  with_book(() => {
    expect output_of("build - other", "add-story a xyz")
      == "built other with no pages\noverflow: story a has 3 characters too many"
    expect run_command("build - bad", input: "add-page 1 A\nadd-page 1 B")
      == mistake("line 2: the next page is 2, not 1")
    expect read_file_bytes("bad") is none
  })
}

test "a wrong file is refused, and none is replaced" with scenarios {
  with_book(() => {
    write_file("latin", [0xe9])
    expect run_command("build latin new") == mistake("latin: it isn't UTF-8 text")
    expect run_command("build script book") == mistake("book: it already exists")
    expect run_command("show script") == mistake("script: it isn't a yearbook file")
    expect run_command("show none") == mistake("none: no such file or folder")
    expect run_command("show book 4") == mistake("page 4 isn't in this file")
  })
}

test "edit makes one change, and reports new numbers and overflow" with scenarios {
  with_book(() => {
    expect output_of("edit book append-text team '-- all of us'")
      == "overflow: story team has 10 characters too many"
    expect output_of("edit book add-box team 3 10 body") == "added box 8 to page 3"
    expect output_of("story book team") == "The team-- all of us"
    expect run_command("story book x") == mistake("there's no story x")
    expect run_command("edit none remove-box 1") == mistake("none: no such file or folder")
    expect run_command("edit book").stderr.contains("\n  resize-box BOX CHARACTERS\n")
  })
}

test "apply makes all of a script's edits or none" with scenarios {
  with_book(() => {
    before = read_file_bytes("book")
    expect run_command("apply book -", input: "remove-box 1\nremove-box 1")
      == mistake("line 2: there's no box 1")
    expect read_file_bytes("book") == before
    expect output_of("apply book -", "add-picture 1 a.jpg\nadd-box team 1 5 body")
      == "added picture 8 to page 1\nadded box 9 to page 1"
  })
}

test "checkout copies pages to a file that stands alone" with scenarios {
  with_book(() => {
    before = read_file_bytes("book")
    expect output_of("checkout book 2-3 home") == "checked out pages 2-3 to home"
    expect output_of("show home 2-3") == output_of("show book 2-3")
    expect output_of("edit home set-text season 'We all won'") == ""
    expect read_file_bytes("book") == before

    write_file("book", "gone")
    expect output_of("show home").starts_with("""
      checkout with pages 2-3
      page 2 "Soccer"
        box 3: story season, 3/11, style body font=Georgia size=10
          "won"
      """)
  })
}

test "checkout takes pages that exist from a master, and replaces no file" with scenarios {
  with_book(() => {
    _ = output_of("checkout book 2 home")
    expect run_command("checkout book 1 home") == mistake("home: it already exists")
    expect run_command("checkout book 1 book") == mistake("book: it already exists")
    expect run_command("checkout book 3-4 new") == mistake("page 4 isn't in this file")
    expect run_command("checkout home 2 new") == mistake("home: it isn't a master")
    expect run_command("edit home add-page 2 Two")
      == mistake("pages can only be added to the master")
  })
}

// Tests of `build`, `edit` and `apply`.
import server/scenarios { read_file_bytes, run_command, write_file }
import /src/main { mistake, output_of, with_book }

test "build reports overflow, and writes nothing after a mistake" with scenarios {
  with_book(() => {
    expect output_of("build - other", "add-story a xyz")
      == "built other with no pages\noverflow: story a has 3 characters too many"
    expect run_command("build - bad", input: "add-page 1 A\nadd-page 1 B")
      == mistake("line 2: the next page is 2, not 1")
    expect read_file_bytes("bad") is none
  })
}

test "a wrong file is refused, and none is replaced" with scenarios {
  with_book(() => {
    write_file("latin", [0xe9])
    expect run_command("build latin new") == mistake("latin: it isn't UTF-8 text")
    expect run_command("build script book") == mistake("book: it already exists")
    expect run_command("show script") == mistake("script: it isn't a yearbook file")
    expect run_command("show none") == mistake("none: no such file or folder")
    expect run_command("show book 4") == mistake("page 4 isn't in this file")
  })
}

test "edit makes one change, and reports new numbers and overflow" with scenarios {
  with_book(() => {
    expect output_of("edit book append-text team '-- all of us'")
      == "overflow: story team has 10 characters too many"
    expect output_of("edit book add-box team 3 10 body") == "added box 8 to page 3"
    expect output_of("story book team") == "The team-- all of us"
    expect run_command("story book x") == mistake("there's no story x")
    expect run_command("edit none remove-box 1") == mistake("none: no such file or folder")
    expect run_command("edit book").stderr.contains("\n  resize-box BOX CHARACTERS\n")
  })
}

test "apply makes all of a script's edits or none" with scenarios {
  with_book(() => {
    before = read_file_bytes("book")
    expect run_command("apply book -", input: "remove-box 1\nremove-box 1")
      == mistake("line 2: there's no box 1")
    expect read_file_bytes("book") == before
    expect output_of("apply book -", "add-picture 1 a.jpg\nadd-box team 1 5 body")
      == "added picture 8 to page 1\nadded box 9 to page 1"
  })
}

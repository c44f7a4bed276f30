// Tests of `fold`.
import server/scenarios { read_file_bytes, run_command, write_file }
import /src/main { mistake, output_of, take_home, with_book, with_checkout, with_no_files }

test "copies are folded once they have become alike" with scenarios {
  with_no_files(() => {
    write_file(
      "book.txt",
      """
        add-style body font=Georgia size=10
        add-style heading from body size=24 weight=bold
        add-style caption from body size=8
        add-style note color=black
        add-style body-9 font=Futura size=10
        add-page 1 Welcome
        add-page 2 Soccer
        add-story hello "Hello, Tigers!"
        add-box hello 1 20 heading
        add-story cup "We won the cup, two to one."
        add-box cup 1 16 body
        add-box cup 2 20 body
        add-story head Champions
        add-box head 2 12 heading
        add-story team "The team"
        add-box team 2 10 caption
        add-story credit "Photos: staff"
        add-box credit 1 8 note
        add-box credit 2 8 note
        """,
    )
    expect output_of("build book.txt book.yb") == "built book.yb with pages 1-2"
    expect output_of("checkout book.yb 2 ann.yb") == "checked out page 2 to ann.yb"
    expect output_of("apply ann.yb -", "set-style body font=Futura\nset-style note color=red\n")
      == ""
    expect output_of("return book.yb ann.yb") == """
      returned page 2
      style body stays as it is, and the returned pages have their own version, body-2
      style heading stays as it is, and the returned pages have their own version, heading-2
      style caption stays as it is, and the returned pages have their own version, caption-2
      style note stays as it is, and the returned pages have their own version, note-2
      """
    expect output_of("fold book.yb") == "nothing to fold"
    expect output_of("edit book.yb set-style body font=Futura") == ""
    expect output_of("fold book.yb") == """
      folded body-2 into body
      folded heading-2 into heading
      folded caption-2 into caption
      """
    expect output_of("show book.yb") == """
      master with pages 1-2
      page 1 "Welcome"
        box 1: story hello, 14/20, style heading font=Futura size=24 weight=bold
          "Hello, Tigers!"
        box 2: story cup, 16/16, style body font=Futura size=10
          "We won the cup, "
        box 6: story credit, 8/8, style note color=black
          "Photos: "
      page 2 "Soccer"
        box 3: story cup, 11/20, style body font=Futura size=10
          "two to one."
        box 4: story head, 9/12, style heading font=Futura size=24 weight=bold
          "Champions"
        box 5: story team, 8/10, style caption font=Futura size=8
          "The team"
        box 7: story credit, 5/8, style note-2 color=red
          "staff"
      style body font=Futura size=10
      style heading from body size=24 weight=bold
      style caption from body size=8
      style note color=black
      style note-2 color=red
      style body-9 font=Futura size=10
      story hello: box 1 (page 1)
      story cup: box 2 (page 1) > box 3 (page 2)
      story head: box 4 (page 2)
      story team: box 5 (page 2)
      story credit: box 6 (page 1) > box 7 (page 2)
      """
  })
}

test "three students' like copies become one style, which an edit then reaches" with scenarios {
  with_book(() => {
    _ = output_of("apply book -", `add-style "my text"`)
    for page in 1..=3 { _ = output_of("edit book restyle-box {page + 1} 'my text'") }
    for page in 1..=3 {
      take_home("home{page}", "{page}", `set-style "my text" font=Futura`)
    }

    for page in 1..=3 { _ = output_of("return book home{page}") }
    expect output_of("fold book") == """
      folded "my text-3" into "my text"
      folded "my text-2" into "my text"
      """
    expect output_of("fold book") == "nothing to fold"
    _ = output_of("edit book set-style 'my text' size=11")
    expect output_of("show book 1-3").count("font=Futura size=11") == 3
  })
}

test "fold takes only a master, and reports no overflow" with scenarios {
  with_checkout(() => {
    _ = output_of("edit book resize-box 5 1")
    saved = read_file_bytes("book") else panic("it was built")
    write_file("torn", saved[..saved.size - 1])
    expect run_command("fold home") == mistake("home: it isn't a master")
    expect run_command("fold none") == mistake("none: no such file or folder")
    expect run_command("fold torn") == mistake("torn: it's damaged")
    expect output_of("fold book") == "nothing to fold"
    expect read_file_bytes("book") == saved
  })
}

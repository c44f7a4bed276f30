// Tests of `checkout`.
import server/scenarios { read_file_bytes, run_command, write_file }
import /src/main { mistake, output_of, with_book }

test "checkout copies pages to a file that stands alone" with scenarios {
  with_book(() => {
    before = read_file_bytes("book")
    expect output_of("checkout book 2-3 home") == "checked out pages 2-3 to home"
    expect output_of("show home 2-3") == output_of("show book 2-3")
    expect output_of("edit home set-text season 'We all won'") == ""
    expect read_file_bytes("book") == before

    write_file("book", "gone")
    expect output_of("show home").starts_with("""
      checkout with pages 2-3
      page 2 "Soccer"
        box 3: story season, 3/11, style body font=Georgia size=10
          "won"
      """)
  })
}

test "checkout takes pages that exist from a master, and replaces no file" with scenarios {
  with_book(() => {
    _ = output_of("checkout book 2 home")
    expect run_command("checkout book 1 home") == mistake("home: it already exists")
    expect run_command("checkout book 1 book") == mistake("book: it already exists")
    expect run_command("checkout book 3-4 new") == mistake("page 4 isn't in this file")
    expect run_command("checkout home 2 new") == mistake("home: it isn't a master")
    expect run_command("edit home add-page 2 Two")
      == mistake("pages can only be added to the master")
  })
}

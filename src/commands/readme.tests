// Runs README.md's examples.
import server/scenarios { write_file }
import /src/main { output_of, with_no_files }

const tigers: [u8] = embed "../../examples/tigers.txt"

test "the examples in README.md run as they're shown" with scenarios {
  with_no_files(() => {
    write_file("tigers.txt", tigers)
    expect output_of("build tigers.txt book.yb") == "built book.yb with pages 1-3"
    expect output_of("checkout book.yb 2 ann.yb") == "checked out page 2 to ann.yb"
    expect output_of("edit ann.yb set-style body size=12") == ""
    expect output_of("edit ann.yb add-box season 2 10 body after 3") == "added box 7 to page 2"
    expect output_of("edit book.yb add-picture 3 photos/cup.jpg") == "added picture 7 to page 3"
    expect output_of("edit book.yb append-text season ' What a year it was!'")
      == "overflow: story season has 15 characters too many"
    overflow = "overflow: story season has 5 characters too many"
    expect output_of("return book.yb ann.yb") == """
      returned page 2
      box 7 is now box 8
      style body stays as it is, and the returned pages have their own version, body-2
      style caption stays as it is, and the returned pages have their own version, caption-2
      story season also reflows on page 3
      {overflow}
      """

    expect output_of("build tigers.txt draft.yb") == "built draft.yb with pages 1-3"
    expect output_of("checkout draft.yb 2 bo.yb") == "checked out page 2 to bo.yb"
    expect output_of("edit bo.yb set-text team 'The teams'") == ""
    expect output_of("edit draft.yb set-text team 'Our team'") == ""
    expect output_of("refresh draft.yb bo.yb story team both") == """
      refreshed page 2
      conflict: story team changed in both places
        master: "Our team"
        home:   "The teams"
        kept:   both
      """
    expect output_of("story bo.yb team") == "Our teams"

    expect output_of("edit book.yb set-style body size=12") == overflow
    expect output_of("fold book.yb") == "folded body-2 into body\nfolded caption-2 into caption"
    expect output_of("fold book.yb") == "nothing to fold"
  })
}

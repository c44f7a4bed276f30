// These tests run the real main on a simulated machine.
import codec
import server/scenarios {
  CommandResult, check_all_or_nothing, check_concurrent, read_file_bytes, run_command, write_file,
}
import ./samples { sample_script }

// Runs a test's commands on a new machine.
pub fn with_no_files(scene: fn()) { scenarios.run(main, autostart: false, () => scene()) }

// Runs a test's commands on a machine where `book` is a master of the sample book.
pub fn with_book(scene: fn()) {
  scenarios.run(main, autostart: false, files: [("script", sample_script)], () => {
    expect output_of("build script book") == "built book with pages 1-3"
    scene()
  })
}

// Runs a test's commands once page 2 has been checked out to `home`.
pub fn with_checkout(scene: fn()) {
  with_book(() => {
    _ = output_of("checkout book 2 home")
    scene()
  })
}

// Runs a command that has to succeed, and returns its output without the last line break.
pub fn output_of(arguments: Str, input: Str = "") -> Text {
  result = run_command(arguments, input)
  expect result.stderr == "" and result.exit_code == 0
  result.stdout.trim_suffix("\n")
}

// Checks pages out to a file with the student's name, and makes these edits there.
pub fn take_home(student: Str, pages: Str, script: Str) {
  _ = output_of("checkout book {pages} {student}")
  _ = output_of("apply {student} -", script)
}

pub fn copy_file(from: Str, to: Str) {
  write_file(to, read_file_bytes(from) else panic("there's no file {from}"))
}

// The style and the look of each box on these pages.
pub fn looks_in(file: Str, pages: Str) -> List<Text> {
  output_of("show {file} {pages}").lines().filter_map(line => "{try line.cut_text(", style ").1}")
}

pub fn mistake(message: Str) -> CommandResult {
  CommandResult { exit_code: 2, stderr: "yearbook: {message}\n" }
}

// `action` is "return" or "refresh".
pub fn refused(action: Str, reason: Str) -> CommandResult {
  CommandResult { exit_code: 1, stderr: "yearbook: the {action} is refused: {reason}\n" }
}

pub const older_copy =
  "this master is an older or separate copy of the one that these pages came from"

pub const edited_repeat = "these pages were returned before, and edited since. Check them out again"

test "a damaged master or checkout is refused, and nothing is saved" with scenarios {
  with_checkout(() => {
    _ = output_of("edit home set-title 2 Football")
    name = each("book", "home")
    var damaged = read_file_bytes(name) else panic("it was saved")
    damaged[damaged.size / 2] ^= 1
    write_file(name, damaged)
    before = read_file_bytes("book")
    expect run_command("return book home") == mistake("{name}: it's damaged")
    expect run_command("edit {name} set-title 2 Other") == mistake("{name}: it's damaged")
    expect read_file_bytes("book") == before and read_file_bytes(name) == damaged
  })
}

test "copies are folded once they have become alike" with scenarios {
  with_no_files(() => {
    write_file(
      "book.txt",
      """
        add-style body font=Georgia size=10
        add-style heading from body size=24 weight=bold
        add-style caption from body size=8
        add-style note color=black
        add-style body-9 font=Futura size=10
        add-page 1 Welcome
        add-page 2 Soccer
        add-story hello "Hello, Tigers!"
        add-box hello 1 20 heading
        add-story cup "We won the cup, two to one."
        add-box cup 1 16 body
        add-box cup 2 20 body
        add-story head Champions
        add-box head 2 12 heading
        add-story team "The team"
        add-box team 2 10 caption
        add-story credit "Photos: staff"
        add-box credit 1 8 note
        add-box credit 2 8 note
        """,
    )
    expect output_of("build book.txt book.yb") == "built book.yb with pages 1-2"
    expect output_of("checkout book.yb 2 ann.yb") == "checked out page 2 to ann.yb"
    expect output_of("apply ann.yb -", "set-style body font=Futura\nset-style note color=red\n")
      == ""
    expect output_of("return book.yb ann.yb") == """
      returned page 2
      style body stays as it is, and the returned pages have their own version, body-2
      style heading stays as it is, and the returned pages have their own version, heading-2
      style caption stays as it is, and the returned pages have their own version, caption-2
      style note stays as it is, and the returned pages have their own version, note-2
      """
    expect output_of("fold book.yb") == "nothing to fold"
    expect output_of("edit book.yb set-style body font=Futura") == ""
    expect output_of("fold book.yb") == """
      folded body-2 into body
      folded heading-2 into heading
      folded caption-2 into caption
      """
    expect output_of("show book.yb") == """
      master with pages 1-2
      page 1 "Welcome"
        box 1: story hello, 14/20, style heading font=Futura size=24 weight=bold
          "Hello, Tigers!"
        box 2: story cup, 16/16, style body font=Futura size=10
          "We won the cup, "
        box 6: story credit, 8/8, style note color=black
          "Photos: "
      page 2 "Soccer"
        box 3: story cup, 11/20, style body font=Futura size=10
          "two to one."
        box 4: story head, 9/12, style heading font=Futura size=24 weight=bold
          "Champions"
        box 5: story team, 8/10, style caption font=Futura size=8
          "The team"
        box 7: story credit, 5/8, style note-2 color=red
          "staff"
      style body font=Futura size=10
      style heading from body size=24 weight=bold
      style caption from body size=8
      style note color=black
      style note-2 color=red
      style body-9 font=Futura size=10
      story hello: box 1 (page 1)
      story cup: box 2 (page 1) > box 3 (page 2)
      story head: box 4 (page 2)
      story team: box 5 (page 2)
      story credit: box 6 (page 1) > box 7 (page 2)
      """
  })
}

test "three students' like copies become one style, which an edit then reaches" with scenarios {
  with_book(() => {
    _ = output_of("apply book -", `add-style "my text"`)
    for page in 1..=3 { _ = output_of("edit book restyle-box {page + 1} 'my text'") }
    for page in 1..=3 {
      take_home("home{page}", "{page}", `set-style "my text" font=Futura`)
    }

    for page in 1..=3 { _ = output_of("return book home{page}") }
    expect output_of("fold book") == """
      folded "my text-3" into "my text"
      folded "my text-2" into "my text"
      """
    expect output_of("fold book") == "nothing to fold"
    _ = output_of("edit book set-style 'my text' size=11")
    expect output_of("show book 1-3").count("font=Futura size=11") == 3
  })
}

test "fold takes only a master, and reports no overflow" with scenarios {
  with_checkout(() => {
    _ = output_of("edit book resize-box 5 1")
    saved = read_file_bytes("book") else panic("it was built")
    write_file("torn", saved[..saved.size - 1])
    expect run_command("fold home") == mistake("home: it isn't a master")
    expect run_command("fold none") == mistake("none: no such file or folder")
    expect run_command("fold torn") == mistake("torn: it's damaged")
    expect output_of("fold book") == "nothing to fold"
    expect read_file_bytes("book") == saved
  })
}

// Runs a test's commands once boxes 3 and 5 have copies of `body` and `caption` that are just like
// them. Box 8 is on page 2 too, and has `body` itself.
pub fn with_like_copy(scene: fn()) {
  with_book(() => {
    take_home("first", "2", "set-style body font=Futura")
    _ = output_of("return book first")
    _ = output_of("apply book -", "set-style body font=Futura\nadd-box team 2 1 body")
    scene()
  })
}

// Takes page 2 home, makes a script's edits to it, and folds the book.
fn with_page_from_before_fold(script: Str, scene: fn()) {
  with_like_copy(() => {
    take_home("home", "2", script)
    expect output_of("fold book") == "folded body-2 into body\nfolded caption-2 into caption"
    scene()
  })
}

test "untouched pages from before a fold change nothing, and returned ones are known"
    with scenarios {
  with_page_from_before_fold("", () => {
    before = read_file_bytes("book")
    expect output_of("return book home") == "returned page 2, which changed nothing"
    expect output_of("return book first") == "already returned page 2, so nothing was done"
    expect read_file_bytes("book") == before
  })
}

test "a fold causes no conflict, and what home added follows it" with scenarios {
  change = each("remove-box 3", "restyle-box 3 heading")
  additions = "add-style pull from body-2\nadd-box season 2 20 body-2"
  with_page_from_before_fold("{change}\n{additions}", () => {
    _ = output_of("return book home")
    expect looks_in("book", "2").last() == "body font=Futura size=10"
    shown = output_of("show book")
    expect shown.contains("style pull from body\n") and not shown.contains("body-2")
  })
}

test "home's change to a folded style reaches just the boxes that had it" with scenarios {
  with_page_from_before_fold("set-style body-2 color=red", () => {
    _ = output_of("edit book set-style body size=11")
    others = output_of("show book 1,3")
    expect output_of("return book home") == """
      returned page 2
      style body stays as it is, and the returned pages have their own version, body-2
      style caption stays as it is, and the returned pages have their own version, caption-2
      styles that changed in the master alter the look of page 2
      """
    expect looks_in("book", "2") == [
      "body-2 font=Futura size=11 color=red",
      "caption-2 font=Futura size=8 color=red",
      "body font=Futura size=11",
    ]
    expect output_of("show book 1,3") == others
  })
}

test "home's change to the style that remains doesn't spread to the folded one's boxes"
    with scenarios {
  with_page_from_before_fold("set-style body color=red", () => {
    _ = output_of("return book home")
    expect looks_in("book", "2") == [
      "body font=Futura size=10",
      "caption font=Futura size=8",
      "body-2 font=Futura size=10 color=red",
    ]
  })
}

test "the same change to both styles of a fold makes one copy" with scenarios {
  with_page_from_before_fold("set-style body size=9\nset-style body-2 size=9", () => {
    _ = output_of("edit book set-style body size=11")
    expect output_of("return book home") == """
      returned page 2
      conflict: style body's size is 11 in the master and 9 at home, so both are kept
      style body stays as it is, and the returned pages have their own version, body-2
      style caption stays as it is, and the returned pages have their own version, caption-2
      """
  })
}

test "home's change to a folded style doesn't reach the other's unused child" with scenarios {
  with_book(() => {
    _ = output_of("apply book -", "add-style credit from caption\nrestyle-box 4 caption")
    take_home("ann", "2", "set-style caption size=7")
    _ = output_of("return book ann")
    _ = output_of("apply book -", "restyle-box 4 body\nset-style caption size=7")
    take_home("bo", "2", "set-style caption-2 color=red")
    expect output_of("fold book") == "folded caption-2 into caption"
    report = output_of("return book bo")
    _ = output_of("edit book restyle-box 4 credit")
    expect looks_in("book", "2-3")[1..]
      == ["caption-2 font=Georgia size=7 color=red", "credit font=Georgia size=7"]
    expect report == """
      returned page 2
      style caption stays as it is, and the returned pages have their own version, caption-2
      """
  })
}

test "a refresh doesn't spread home's change to the other's unused child" with scenarios {
  with_book(() => {
    take_home("ann", "2", "set-style body size=12")
    _ = output_of("return book ann")
    _ = output_of("edit book set-style body size=12")
    take_home("bo", "2", "set-style body-2 color=red")
    _ = output_of("fold book")
    report = output_of("refresh book bo")
    _ = output_of("edit bo restyle-box 5 heading")
    _ = output_of("return book bo")
    expect looks_in("book", "2")
      == ["body-2 font=Georgia size=12 color=red", "heading font=Georgia size=24 weight=bold"]
    expect report == """
      refreshed page 2
      style body stays as it is, and the returned pages have their own version, body-2
      style caption stays as it is, and the returned pages have their own version, caption-2
      """
  })
}

// Returns `caption` and its copies once page 2 is back. They were three styles at home, and are one
// since a fold. Box 5 has caption-2 there, and no other box has any of them.
fn captions_after_fold(children: Str, at_home: Str) -> Text {
  _ = output_of("edit book restyle-box 4 caption")
  take_home("ann", "2", "set-style caption size=7")
  _ = output_of("return book ann")
  take_home("bo", "1", "set-style caption size=7")
  _ = output_of("return book bo")
  _ = output_of("apply book -", "restyle-box 4 body\nset-style caption size=7\n{children}")
  take_home("cy", "2", at_home)
  _ = output_of("fold book")
  _ = output_of("return book cy")
  captions = output_of("show book").lines().filter(line => line.starts_with("style caption"))
  captions.map(line => line.trim_prefix("style ").replace(" from body size=7", "")).join(", ")
}

test "a joined style is changed where it is only if that suits all its heirs" with scenarios {
  red = "set-style caption-2 color=red"
  alike = "set-style caption-2 color=red\nset-style caption color=red"
  unlike = "set-style caption-2 color=red\nset-style caption color=blue"
  both_children = "add-style a from caption\nadd-style b from caption-2"
  (children, at_home, expected) = each(
    ("", red, "caption color=red"),
    ("add-style a from caption-2", red, "caption color=red"),
    ("add-style a from caption", alike, "caption color=red"),
    ("add-style a from caption-3", red, "caption, caption-2 color=red"),
    ("add-style a from caption color=black", red, "caption, caption-2 color=red"),
    (both_children, red, "caption, caption-2 color=red"),
    ("add-style a from caption", unlike, "caption color=blue, caption-2 color=red"),
    (both_children, unlike, "caption, caption-2 color=red, caption-3 color=blue"),
  )
  with_book(() => { expect captions_after_fold(children, at_home) == expected })
}

test "a child that was joined too inherited from both, but its own child didn't" with scenarios {
  has_grandchild = each(false, true)
  with_book(() => {
    _ = output_of("edit book restyle-box 3 heading")
    take_home("ann", "2", "set-style body size=12")
    _ = output_of("return book ann")
    _ = output_of("edit book set-style body size=12")
    if has_grandchild { _ = output_of("edit book add-style credit from caption") }
    take_home("bo", "2", "set-style body-2 color=red")
    _ = output_of("fold book")
    _ = output_of("refresh book bo")
    expect looks_in("bo", "2")[1]
      == "{if has_grandchild { "caption-2" } else { "caption" }} font=Georgia size=8 color=red"
  })
}

test "a box that the master added after a fold goes with the boxes beside it" with scenarios {
  with_page_from_before_fold("remove-box 8\nset-style body-2 size=9", () => {
    _ = output_of("edit book add-box team 2 1 body")
    _ = output_of("return book home")
    expect looks_in("book", "2").last() == "body-2 font=Futura size=9"
  })
}

test "a style that reuses a folded name isn't taken for the old one" with scenarios {
  with_page_from_before_fold("set-style body-2 size=9\nadd-box team 2 1 body-2", () => {
    _ = output_of("apply book -", "add-style body-2 font=Didot\nrestyle-box 8 body-2")
    _ = output_of("return book home")
    expect looks_in("book", "2") == [
      "body-3 font=Futura size=9",
      "caption-2 font=Futura size=8",
      "body-2 font=Didot",
      "body-3 font=Futura size=9",
    ]
  })
}

test "a backup from before a fold takes later pages, unless they know a reused name"
    with scenarios {
  with_like_copy(() => {
    copy_file("book", "backup")
    _ = output_of("fold book")
    take_home("home", "2", "set-title 2 Football")
    _ = output_of("edit book add-style body-2")
    take_home("late", "3", "set-title 3 Scores")
    expect output_of("return backup home") == "returned page 2"
    expect run_command("return backup late") == refused("return", older_copy)
  })
}

// Runs a test's commands once body-2, on page 2, has been folded into page 3's body-3. `backup` is
// the book from just before that.
fn with_backup_of_two_copies(scene: fn()) {
  with_book(() => {
    for (student, page) in [("ann", "2"), ("bo", "3")] {
      take_home(student, page, "set-style body font=Futura")
      _ = output_of("return book {student}")
    }

    copy_file("book", "backup")
    expect output_of("fold book") == "folded body-2 into body-3"
    scene()
  })
}

test "a backup gives a page the changes to the style that it had at home" with scenarios {
  with_backup_of_two_copies(() => {
    take_home("cy", "2", "set-style body-3 color=red\nset-style body size=30")
    others = output_of("show backup 1,3")
    as_at_home: List<Text> = [
      "body-2 font=Futura size=10 color=red",
      "caption-2 font=Futura size=8 color=red",
    ]
    if each(false, true) {
      _ = output_of("refresh backup cy")
      expect looks_in("cy", "2") == as_at_home
    }

    _ = output_of("return backup cy")
    expect looks_in("backup", "2") == as_at_home and output_of("show backup 1,3") == others
  })
}

test "a box that only a fold moved is no conflict in a backup" with scenarios {
  with_backup_of_two_copies(() => {
    take_home("cy", "2", each("restyle-box 3 heading", "remove-box 3"))
    _ = output_of("return backup cy")
    expect output_of("show backup 2") == output_of("show cy 2")
  })
}

test "a backup takes pages from two folds later" with scenarios {
  with_backup_of_two_copies(() => {
    _ = output_of("edit book set-style body font=Futura")
    _ = output_of("fold book")
    take_home("cy", "2", "set-style body color=red\nremove-box 5")
    _ = output_of("return backup cy")
    expect looks_in("backup", "2") == ["body-2 font=Futura size=10 color=red"]
  })
}

test "a backup that has since been folded another way still knows the page's style" with scenarios {
  with_backup_of_two_copies(() => {
    take_home("cy", "2", "set-style body-3 color=red\nset-style body size=30")
    _ = output_of("apply backup -", "set-style body font=Futura\nset-style body-3 size=11")
    expect output_of("fold backup") == "folded body-2 into body\nfolded caption-2 into caption"
    _ = output_of("return backup cy")
    expect looks_in("backup", "2")[0].ends_with(" font=Futura size=10 color=red")
  })
}

test "a refresh brings a fold home" with scenarios {
  changes = "remove-box 8\nset-style body-2 size=9\nset-style body size=9"
  with_page_from_before_fold(changes, () => {
    expect output_of("refresh book home") == "refreshed page 2"
    expect looks_in("home", "2") == ["body font=Futura size=9", "caption font=Futura size=8"]
    expect not output_of("show home").contains("body-2")
  })
}

test "a refresh keeps apart what home made different, in copies that can be folded" with scenarios {
  with_page_from_before_fold("set-style body-2 font=Didot", () => {
    _ = output_of("edit book set-style body font=Arial")
    expect output_of("refresh book home") == """
      refreshed page 2
      conflict: style body's font is Arial in the master and Didot at home, so both are kept
      style body stays as it is, and the returned pages have their own version, body-2
      style caption stays as it is, and the returned pages have their own version, caption-2
      """
    _ = output_of("edit book add-style body-2")
    _ = output_of("refresh book home")
    expect output_of("return book home") == "returned page 2"
    expect looks_in("book", "2")
      == ["body-2-2 font=Didot size=10", "caption-2 font=Didot size=8", "body font=Arial size=10"]
    _ = output_of("edit book set-style body font=Didot")
    expect output_of("fold book") == "folded body-2-2 into body\nfolded caption-2 into caption"
  })
}

test "a refresh's copy can be renamed after another fold" with scenarios {
  with_page_from_before_fold("set-style body-2 font=Didot", () => {
    _ = output_of("refresh book home")
    take_home("other", "3", "set-style body size=9")
    _ = output_of("return book other")
    _ = output_of("edit book set-style body size=9")
    expect output_of("fold book") == "folded body-2 into body"
    _ = output_of("edit book add-style body-2")
    expect output_of("return book home").contains("the new style body-2 is now body-2-2")
    expect looks_in("book", "2")[0] == "body-2-2 font=Didot size=10"
  })
}

test "a box that home keeps has home's changes to its folded style" with scenarios {
  with_page_from_before_fold("resize-box 3 20\nset-style body-2 size=9", () => {
    _ = output_of("edit book remove-box 3")
    _ = output_of("refresh book home box 3 home")
    expect looks_in("home", "2")[1..] == ["body font=Futura size=10", "body-2 font=Futura size=9"]
  })
}

// Saved before there was a `fold`. Page 1 has style a, and page 2 has its copy, a-2, with size=9.
const old_master = """
  WUVBUkJPT0tJ8NRAwb51hHildac+tinZYmIfEk7VXFIlHhEf43F40gpWFLAbmUuqnmIfdEZwiPmtWU8f58uskTcx
  z4SFLz7Y0MTa6Ohf6WQBQUECQUJiQXOCYsPY86IEdmsre5Gl5tIBAQFBYQICAUNhLTJBeGBkQWGCDhMwFmDgQ2Et
  MoIOEzAWYsD8+kE54ANiQ2EtMkFh
  """

// Page 2 of that master, untouched.
const old_checkout = """
  WUVBUkJPT0vHmBGCwYAahdhd+Il1pwSpLvFiH7NNwy+3dBWEH0yFPOlO64CchS8+2NDE2ujoX+liAkFCYkFzgmLD
  2POiBHZrK3uRpebSAQEBQWECAgFDYS0yQXhgZEFhgg4TMBZg4ENhLTKCDhMwFmLA/PpBOeADYh90RnCI+a1ZTx/n
  y6yRNzHPhIUvPtjQxNro6F/pYgJBQmJBc4Jiw9jzogR2ayt7kaXm0gEBAUFhAgIBQ2EtMkF4YGRBYYIOEzAWYOBD
  YS0ygg4TMBZiwPz6QTngA2A=
  """

// Runs a test's commands on a machine where `book` and `home` are these files, given in base64.
fn with_saved(book: Str, home: Str, scene: fn()) {
  with_no_files(() => {
    for (name, text) in [("book", book), ("home", home)] {
      write_file(name, codec.from_base64(text.replace("\n", "")) else panic("it's base64"))
    }

    scene()
  })
}

test "files in the older format are left alone, folded and returned" with scenarios {
  with_saved(old_master, old_checkout, () => {
    before = read_file_bytes("book")
    expect output_of("fold book") == "nothing to fold"
    expect output_of("return book home") == "returned page 2, which changed nothing"
    expect read_file_bytes("book") == before

    _ = output_of("edit book set-style a size=9")
    expect output_of("fold book") == "folded a-2 into a"
    _ = output_of("edit home add-box s 2 1 a-2")
    expect output_of("return book home") == "returned page 2"
    expect looks_in("book", "2") == ["a size=9", "a size=9"]
  })
}

// Saved when a master kept the checksum of a returned checkout just as that was stored.
const master_after_return = """
  WUVBUkJPT0sREXF2wb51hXlMeKV1pz62KdlgYmIf603XY+Bvz5Yf2l1+UV6UOYwbxMtOkWIfzUX6Qxa45GkfupQk
  pk1qfImFLz7Y0MTa6Ohf6WIBQUFgYGJBYYIOEzAWZMDeNUFGwPz6QTjgAWA=
  """

const returned_checkout = """
  WUVBUkJPT0tbdr9kwYAah3lM2F0kcPiJdacEqS7xYGIf603XY+Bvz5Yf2l1+UV6UOYxghS8+2NDE2ujoX+liAUFB
  YGBiQWGCDhMwFmTA/PpBOMDeNUFG4AFiH81F+kMWuORpH7qUJKZNanyJhS8+2NDE2ujoX+liAUFBYGBiQWGCDhMw
  FmLA/PpBOOABYA==
  """

test "pages that an earlier version took back are still known" with scenarios {
  with_saved(master_after_return, returned_checkout, () => {
    expect output_of("return book home") == "already returned page 1, so nothing was done"
    _ = output_of("edit home set-title 1 B")
    expect run_command("return book home").exit_code == 1
  })
}

// Runs a test's commands once two students have each added a box to `season`, on their own pages.
fn with_two_students(scene: fn()) {
  with_book(() => {
    _ = output_of("checkout book 1 ann")
    _ = output_of("checkout book 2 bo")
    _ = output_of("apply ann -", "add-box season 1 2 body after 2\nset-style body size=11")
    _ = output_of("apply bo -", "add-box season 2 3 body before 3\nset-text team Champions")
    scene()
  })
}

table Concurrent | arguments: Str {
  ann_returns    | "return book ann"
  bo_returns     | "return book bo"
  master_edit    | "edit book set-text team Winners"
  home_edit      | "edit bo add-picture 2 goal.jpg"
  show           | "show book"
}

test "two commands at once act as if one ran after the other" (
  first: Concurrent,
  second: Concurrent,
) with scenarios {
  set_time_limit(120s)
  with_two_students(() => check_concurrent(first.arguments, second.arguments))
}

test "a refresh and another command at once act as if one ran after the other" with scenarios {
  set_time_limit(120s)
  other = each("edit bo add-picture 2 goal.jpg", "refresh book bo", "return book ann")
  with_two_students(() => {
    _ = output_of("edit book add-picture 2 crest.png")
    check_concurrent("refresh book bo", other)
  })
}

test "whatever fails, the master is the old one or the new one" with scenarios {
  set_time_limit(120s)
  command = each("return book ann", "edit book set-text team Winners")
  with_two_students(() => check_all_or_nothing(command, reads: ["show book"]))
}

test "whatever fails in a refresh, the checkout is the old one or the new one" with scenarios {
  set_time_limit(120s)
  with_two_students(() => {
    _ = output_of("apply book -", "set-text team Winners\nadd-picture 2 goal.jpg")
    check_all_or_nothing("refresh book bo story team home", reads: ["show book", "show bo"])
  })
}

test "a fold and another command at once act as if one ran after the other" with scenarios {
  set_time_limit(120s)
  other = each("fold book", "return book home", "edit book set-style body-2 size=9")
  with_like_copy(() => {
    take_home("home", "2", "set-style body-2 color=red")
    check_concurrent("fold book", other)
  })
}

test "whatever fails in a fold, the master is the old one or the new one" with scenarios {
  set_time_limit(120s)
  with_like_copy(() => check_all_or_nothing("fold book", reads: ["show book"]))
}

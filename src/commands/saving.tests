// Tests of how the commands read and save: damaged files, older formats, commands that run at once,
// and failures partway through.
import codec
import server/scenarios {
  check_all_or_nothing, check_concurrent, read_file_bytes, run_command, write_file,
}
import /src/main {
  looks_in, mistake, output_of, take_home, with_book, with_checkout, with_like_copy, with_no_files,
}

// Saved before there was a `fold`. Page 1 has style a, and page 2 has its copy, a-2, with size=9.
const old_master = """
  WUVBUkJPT0tJ8NRAwb51hHildac+tinZYmIfEk7VXFIlHhEf43F40gpWFLAbmUuqnmIfdEZwiPmtWU8f58uskTcx
  z4SFLz7Y0MTa6Ohf6WQBQUECQUJiQXOCYsPY86IEdmsre5Gl5tIBAQFBYQICAUNhLTJBeGBkQWGCDhMwFmDgQ2Et
  MoIOEzAWYsD8+kE54ANiQ2EtMkFh
  """

// Page 2 of that master, untouched.
const old_checkout = """
  WUVBUkJPT0vHmBGCwYAahdhd+Il1pwSpLvFiH7NNwy+3dBWEH0yFPOlO64CchS8+2NDE2ujoX+liAkFCYkFzgmLD
  2POiBHZrK3uRpebSAQEBQWECAgFDYS0yQXhgZEFhgg4TMBZg4ENhLTKCDhMwFmLA/PpBOeADYh90RnCI+a1ZTx/n
  y6yRNzHPhIUvPtjQxNro6F/pYgJBQmJBc4Jiw9jzogR2ayt7kaXm0gEBAUFhAgIBQ2EtMkF4YGRBYYIOEzAWYOBD
  YS0ygg4TMBZiwPz6QTngA2A=
  """

// Runs a test's commands on a machine where `book` and `home` are these files, given in base64.
fn with_saved(book: Str, home: Str, scene: fn()) {
  with_no_files(() => {
    for (name, text) in [("book", book), ("home", home)] {
      write_file(name, codec.from_base64(text.replace("\n", "")) else panic("it's base64"))
    }

    scene()
  })
}

// Saved when a master kept the checksum of a returned checkout just as that was stored.
const master_after_return = """
  WUVBUkJPT0sREXF2wb51hXlMeKV1pz62KdlgYmIf603XY+Bvz5Yf2l1+UV6UOYwbxMtOkWIfzUX6Qxa45GkfupQk
  pk1qfImFLz7Y0MTa6Ohf6WIBQUFgYGJBYYIOEzAWZMDeNUFGwPz6QTjgAWA=
  """

const returned_checkout = """
  WUVBUkJPT0tbdr9kwYAah3lM2F0kcPiJdacEqS7xYGIf603XY+Bvz5Yf2l1+UV6UOYxghS8+2NDE2ujoX+liAUFB
  YGBiQWGCDhMwFmTA/PpBOMDeNUFG4AFiH81F+kMWuORpH7qUJKZNanyJhS8+2NDE2ujoX+liAUFBYGBiQWGCDhMw
  FmLA/PpBOOABYA==
  """

// Runs a test's commands once two students have each added a box to `season`, on their own pages.
fn with_two_students(scene: fn()) {
  with_book(() => {
    _ = output_of("checkout book 1 ann")
    _ = output_of("checkout book 2 bo")
    _ = output_of("apply ann -", "add-box season 1 2 body after 2\nset-style body size=11")
    _ = output_of("apply bo -", "add-box season 2 3 body before 3\nset-text team Champions")
    scene()
  })
}

table Concurrent | arguments: Str {
  ann_returns    | "return book ann"
  bo_returns     | "return book bo"
  master_edit    | "edit book set-text team Winners"
  home_edit      | "edit bo add-picture 2 goal.jpg"
  show           | "show book"
}

test "a damaged master or checkout is refused, and nothing is saved" with scenarios {
  with_checkout(() => {
    _ = output_of("edit home set-title 2 Football")
    name = each("book", "home")
    var damaged = read_file_bytes(name) else panic("it was saved")
    damaged[damaged.size / 2] ^= 1
    write_file(name, damaged)
    before = read_file_bytes("book")
    expect run_command("return book home") == mistake("{name}: it's damaged")
    expect run_command("edit {name} set-title 2 Other") == mistake("{name}: it's damaged")
    expect read_file_bytes("book") == before and read_file_bytes(name) == damaged
  })
}

test "files in the older format are left alone, folded and returned" with scenarios {
  with_saved(old_master, old_checkout, () => {
    before = read_file_bytes("book")
    expect output_of("fold book") == "nothing to fold"
    expect output_of("return book home") == "returned page 2, which changed nothing"
    expect read_file_bytes("book") == before

    _ = output_of("edit book set-style a size=9")
    expect output_of("fold book") == "folded a-2 into a"
    _ = output_of("edit home add-box s 2 1 a-2")
    expect output_of("return book home") == "returned page 2"
    expect looks_in("book", "2") == ["a size=9", "a size=9"]
  })
}

test "pages that an earlier version took back are still known" with scenarios {
  with_saved(master_after_return, returned_checkout, () => {
    expect output_of("return book home") == "already returned page 1, so nothing was done"
    _ = output_of("edit home set-title 1 B")
    expect run_command("return book home").exit_code == 1
  })
}

test "two commands at once act as if one ran after the other" (
  first: Concurrent,
  second: Concurrent,
) with scenarios {
  set_time_limit(120s)
  with_two_students(() => check_concurrent(first.arguments, second.arguments))
}

test "a refresh and another command at once act as if one ran after the other" with scenarios {
  set_time_limit(120s)
  other = each("edit bo add-picture 2 goal.jpg", "refresh book bo", "return book ann")
  with_two_students(() => {
    _ = output_of("edit book add-picture 2 crest.png")
    check_concurrent("refresh book bo", other)
  })
}

test "whatever fails, the master is the old one or the new one" with scenarios {
  set_time_limit(120s)
  command = each("return book ann", "edit book set-text team Winners")
  with_two_students(() => check_all_or_nothing(command, reads: ["show book"]))
}

test "whatever fails in a refresh, the checkout is the old one or the new one" with scenarios {
  set_time_limit(120s)
  with_two_students(() => {
    _ = output_of("apply book -", "set-text team Winners\nadd-picture 2 goal.jpg")
    check_all_or_nothing("refresh book bo story team home", reads: ["show book", "show bo"])
  })
}

test "a fold and another command at once act as if one ran after the other" with scenarios {
  set_time_limit(120s)
  other = each("fold book", "return book home", "edit book set-style body-2 size=9")
  with_like_copy(() => {
    take_home("home", "2", "set-style body-2 color=red")
    check_concurrent("fold book", other)
  })
}

test "whatever fails in a fold, the master is the old one or the new one" with scenarios {
  set_time_limit(120s)
  with_like_copy(() => check_all_or_nothing("fold book", reads: ["show book"]))
}

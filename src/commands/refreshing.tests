// Tests of `refresh`. Those with a fold since the checkout are in across_folds.tests.
import server/scenarios { CommandResult, read_file_bytes, run_command, write_file }
import /src/main {
  copy_file, edited_repeat, mistake, older_copy, output_of, refused, take_home, with_book,
  with_checkout, with_no_files,
}
import /src/script

// Runs a test's commands once `home` has been refreshed, after each place gave `caption` a size.
fn with_disputed_size(scene: fn()) {
  with_checkout(() => {
    _ = output_of("edit book set-style caption size=9 color=red")
    _ = output_of("edit home set-style caption size=7")
    expect output_of("refresh book home") == "refreshed page 2"
    expect output_of("show home").contains("style caption from body size=7 color=red\n")
    scene()
  })
}

// What either place can do to a story that reads "The team", whose name stands for STORY.
const story_changes: List<Text> = [
  "",
  `set-text STORY "Our team"`,
  `set-text STORY "The teams"`,
  `set-text STORY "The squad"`,
  "remove-story STORY",
  "add-box STORY 2 1 body",
  "remove-story STORY\nadd-story STORY \"A team\"",
]

test "a refresh brings the master's changes home, and renumbers home's additions" with scenarios {
  with_checkout(() => {
    _ = output_of("apply book -", "set-title 2 Football\nadd-box hello 2 5 body\nremove-picture 6")
    _ = output_of("apply home -", "add-story hello Hi!\nadd-box hello 2 2 body\nremove-box 5")
    before = read_file_bytes("book")
    expect output_of("refresh book home") == """
      refreshed page 2
      the new story hello is now hello-2, since the master has one of that name
      box 8 is now box 9
      overflow: story team has 8 characters too many
      overflow: story hello-2 has 1 character too many
      """
    expect read_file_bytes("book") == before
    expect output_of("show home 2") == """
      page 2 "Football"
        box 3: story season, 11/11, style body font=Georgia size=10
          "the cup in "
        box 8: story hello, 0/5, style body font=Georgia size=10
          ""
        box 9: story hello-2, 2/2, style body font=Georgia size=10
          "Hi"
      """
    _ = output_of("return book home")
    expect output_of("show book 2") == output_of("show home 2")
  })
}

test "a property that both places changed is reported by the return after a refresh"
    with scenarios {
  with_disputed_size(() => {
    // Even the size that it had at the first checkout is a change now.
    size = each(7, 6, 8)
    _ = output_of("edit home set-style caption size={size}")
    if each(false, true) { _ = output_of("refresh book home") }
    expect output_of("return book home") == """
      returned page 2
      conflict: style caption's size is 9 in the master and {size} at home, so both are kept
      style caption stays as it is, and the returned pages have their own version, caption-2
      """
    expect output_of("show book").contains(
      "style caption from body size=9 color=red\nstyle caption-2 from body size={size} color=red\n"
    )
  })
}

test "a disputed property is settled once home takes the master's value" with scenarios {
  with_disputed_size(() => {
    _ = output_of("edit home set-style caption size=9")
    _ = output_of("edit book set-style caption size={each(9, 10)}")
    expect output_of("return book home") == "returned page 2, which changed nothing"
  })
}

test "a refresh needs a choice for each conflict, and saves nothing until then" with scenarios {
  with_book(() => {
    _ = output_of("apply book -", "add-story -a Old\nadd-box -a 2 3 body")
    take_home("home", "2", "set-text -a Bo\nset-title 2 B")
    _ = output_of("apply book -", "set-text -a Ann\nset-title 2 A")
    before = read_file_bytes("home")
    story = "conflict: story -a changed in both places\n  master: \"Ann\"\n  home:   \"Bo\"\n"
    title = "conflict: page 2's title changed in both places\n  master: \"A\"\n  home:   \"B\"\n"
    unsettled = run_command("refresh book home story -a home")
    expect unsettled.exit_code == 1 and unsettled.stdout == title
    expect run_command("refresh book home").stdout == story + title
    expect run_command("refresh book home title 2 both")
      == mistake("expected master or home, not both")
    expect run_command("refresh book home title 1 home")
      == mistake("there's no conflict over title 1")
    expect read_file_bytes("home") == before

    expect output_of("refresh book home title 2 master story -a home")
      == "refreshed page 2\n{story}  kept:   home\n{title}  kept:   master"
    expect output_of("return book home") == "returned page 2"
    expect output_of("story book -- -a") == "Bo"
  })
}

test "a refused refresh offers both where that would settle a story" with scenarios {
  with_book(() => {
    take_home("ann", "2", "set-text team \"The teams\"")
    _ = output_of("edit book set-text team 'Our team'")
    expect run_command("refresh book ann") == CommandResult {
      exit_code: 1,
      stdout: """
        conflict: story team changed in both places
          master: "Our team"
          home:   "The teams"\n
        """,
      stderr: """
        yearbook: the refresh is refused. Choose master or home for each, as in: title 2 home
          to keep the changes from each place, choose: story team both\n
        """,
    }

    _ = output_of("edit book set-text team 'The squad'")
    expect run_command("refresh book ann story team both").stderr == """
      yearbook: the refresh is refused. Choose master or home for each, as in: title 2 home
        both can't settle story team\n
      """
  })
}

test "a student takes the offer of both, and her return leaves every parent alone" with scenarios {
  with_no_files(() => {
    write_file(
      "book.txt",
      """
        add-style body font=Georgia size=10
        add-style heading from body size=24 weight=bold
        add-style caption from body size=8 slant=italic
        add-style credit from caption size=6
        add-page 1 Welcome
        add-page 2 Soccer
        add-story season "It rained all fall. We won the cup anyway."
        add-box season 1 20 body
        add-box season 2 25 body
        add-story team "The team"
        add-box team 2 30 caption
        """,
    )
    expect output_of("build book.txt book.yb") == "built book.yb with pages 1-2"
    expect output_of("checkout book.yb 2 ann.yb") == "checked out page 2 to ann.yb"
    expect output_of("apply ann.yb -", "set-style body color=red\nset-text team \"The teams\"\n")
      == ""
    expect output_of("apply book.yb -", "set-text team \"Our team\"\n") == ""

    conflict = """
      conflict: story team changed in both places
        master: "Our team"
        home:   "The teams"
      """
    refusal = run_command("refresh book.yb ann.yb")
    expect refusal.exit_code == 1 and refusal.stdout == "{conflict}\n"
    expect refusal.stderr.contains("story team both")
    expect output_of("refresh book.yb ann.yb story team both")
      == "refreshed page 2\n{conflict}\n  kept:   both"

    expect output_of("return book.yb ann.yb") == """
      returned page 2
      style body stays as it is, and the returned pages have their own version, body-2
      style caption stays as it is, and the returned pages have their own version, caption-2
      """
    expect output_of("show book.yb") == """
      master with pages 1-2
      page 1 "Welcome"
        box 1: story season, 20/20, style body font=Georgia size=10
          "It rained all fall. "
      page 2 "Soccer"
        box 2: story season, 22/25, style body-2 font=Georgia size=10 color=red
          "We won the cup anyway."
        box 3: story team, 9/30, style caption-2 font=Georgia size=8 color=red slant=italic
          "Our teams"
      style body font=Georgia size=10
      style body-2 font=Georgia size=10 color=red
      style heading from body size=24 weight=bold
      style caption from body size=8 slant=italic
      style caption-2 from body-2 size=8 slant=italic
      style credit from caption size=6
      story season: box 1 (page 1) > box 2 (page 2)
      story team: box 3 (page 2)
      """
  })
}

test "a refused refresh's advice about both is what trying it shows" with scenarios {
  in_master = story_changes[each(0..story_changes.size)]
  with_book(() => {
    // There's a story for each thing that home can do, and a title that's never settled.
    names = List.filled_by(story_changes.size, at => script.word("no. {at}"))
    for name in names {
      _ = output_of("apply book -", "add-story {name} \"The team\"\nadd-box {name} 2 9 body")
    }

    take_home("home", "2", "set-title 2 A")
    _ = output_of("edit book set-title 2 B")
    for at, name in names {
      _ = output_of("apply home -", story_changes[at].replace("STORY", name))
      _ = output_of("apply book -", in_master.replace("STORY", name))
    }

    refusal = run_command("refresh book home")
    expect not refusal.stderr.contains("can't settle")
    for name in names {
      conflict = "conflict: story {name} "
      tried = run_command("refresh book home story {name} both")
      has_failed = tried.stdout.contains(conflict)
      is_settled = refusal.stdout.contains(conflict) and not has_failed
      expect refusal.stderr.contains("story {name} both") == is_settled
      expect tried.stderr.contains("both can't settle story {name}") == has_failed
      expect not tried.stderr.contains("story {name} both")
    }
  })
}

test "a box that home keeps follows its page to a copy of its style" with scenarios {
  with_book(() => {
    _ = output_of("edit book add-box team 2 1 body")
    take_home("ann", "2", "set-style body size=12\nremove-box 3")
    take_home("bo", "2", "resize-box 3 6")
    _ = output_of("return book ann")
    expect output_of("refresh book bo box 3 home").contains("  kept:   home\nbox 3 is now box 9\n")
    expect output_of("show bo 2")
      .contains("box 9: story season, 6/6, style body-2 font=Georgia size=12\n")
  })
}

test "two students who each fixed a word of one story both keep their fix" with scenarios {
  with_no_files(() => {
    write_file(
      "book.txt",
      """
        add-style body font=Georgia size=10
        add-page 1 Welcome
        add-page 2 Soccer
        add-story season "It rained all fall. We won the cup anyway."
        add-box season 1 20 body
        add-box season 2 25 body
        add-picture 2 team.jpg
        """,
    )
    expect output_of("build book.txt book.yb") == "built book.yb with pages 1-2"
    expect output_of("checkout book.yb 2 bo.yb") == "checked out page 2 to bo.yb"
    write_file(
      "editor.txt",
      """
        set-text season "It poured all fall. We won the cup anyway."
        set-title 2 "Varsity Soccer"
        resize-box 2 15
        remove-picture 3
        add-picture 1 school.jpg
        """,
    )
    expect output_of("apply book.yb editor.txt") == """
      added picture 4 to page 1
      overflow: story season has 7 characters too many
      """
    write_file(
      "bo.txt",
      """
        set-text season "It rained all fall. We won the shield anyway."
        set-title 2 Football
        add-box season 2 8 body
        set-picture 3 final.jpg
        set-style body size=12
        """,
    )
    expect output_of("apply bo.yb bo.txt") == "added box 4 to page 2"
    unsettled = run_command("refresh book.yb bo.yb title 2 master")
    expect unsettled.exit_code == 1
    expect unsettled.stdout == """
      conflict: story season changed in both places
        master: "It poured all fall. We won the cup anyway."
        home:   "It rained all fall. We won the shield anyway."
      conflict: picture 3 changed in both places
        master: removed
        home:   "final.jpg"\n
      """
    expect output_of("refresh book.yb bo.yb title 2 master picture 3 home story season both") == """
      refreshed page 2
      conflict: story season changed in both places
        master: "It poured all fall. We won the cup anyway."
        home:   "It rained all fall. We won the shield anyway."
        kept:   both
      conflict: picture 3 changed in both places
        master: removed
        home:   "final.jpg"
        kept:   home
      conflict: page 2's title changed in both places
        master: "Varsity Soccer"
        home:   "Football"
        kept:   master
      box 4 is now box 5
      picture 3 is now picture 6
      overflow: story season has 2 characters too many
      """
    expect output_of("return book.yb bo.yb") == """
      returned page 2
      style body stays as it is, and the returned pages have their own version, body-2
      overflow: story season has 2 characters too many
      """
    expect output_of("show book.yb") == """
      master with pages 1-2
      page 1 "Welcome"
        box 1: story season, 20/20, style body font=Georgia size=10
          "It poured all fall. "
        picture 4: school.jpg
      page 2 "Varsity Soccer"
        box 2: story season, 15/15, style body-2 font=Georgia size=12
          "We won the shie"
        box 5: story season, 8/8, style body-2 font=Georgia size=12
          "ld anywa"
        picture 6: final.jpg
      style body font=Georgia size=10
      style body-2 font=Georgia size=12
      story season: box 1 (page 1) > box 2 (page 2) > box 5 (page 2)
      overflow: story season has 2 characters too many
      """
  })
}

test "pages are only refreshed from the master that they came from" with scenarios {
  with_book(() => {
    _ = output_of("build script other")
    copy_file("book", "backup")
    _ = output_of("edit book add-picture 2 a.jpg")
    take_home("home", "2", "set-title 2 Football")
    before = ["book", "home"].map(name => read_file_bytes(name))
    expect run_command("refresh other home")
      == refused("refresh", "these pages are from another book")
    expect run_command("refresh backup home") == refused("refresh", older_copy)
    expect run_command("refresh home book") == mistake("book: it isn't a checkout")
    expect run_command("refresh book book") == mistake("book: it isn't a checkout")
    expect run_command("refresh home home") == mistake("home: it isn't a master")
    expect run_command("refresh script home") == mistake("script: it isn't a yearbook file")
    expect ["book", "home"].map(name => read_file_bytes(name)) == before
  })
}

test "a refreshed checkout and a copy from before change the book once" with scenarios {
  with_checkout(() => {
    _ = output_of("edit home add-picture 2 goal.jpg")
    copy_file("home", "spare")
    _ = output_of("edit book add-picture 1 crest.png")
    _ = output_of("refresh book home")
    (first, second) = each(("home", "spare"), ("spare", "home"))
    _ = output_of("return book {first}")
    before = read_file_bytes("book")
    expect run_command("return book {second}") == refused("return", edited_repeat)
    for name in [first, second] {
      expect run_command("refresh book {name}")
        == refused("refresh", "these pages have already changed the book. Check them out again")
    }

    expect read_file_bytes("book") == before
  })
}

test "a copy from before a refresh is a repeat if it shows the same" with scenarios {
  with_book(() => {
    take_home("ann", "1", "set-style heading color=red")
    copy_file("ann", "spare")
    _ = output_of("apply book -", each("", "add-picture 3 cup.jpg", "restyle-box 4 caption"))
    _ = output_of("refresh book ann")
    expect output_of("show ann") == output_of("show spare")
    (first, second) = each(("ann", "spare"), ("spare", "ann"))
    _ = output_of("return book {first}")
    before = read_file_bytes("book")
    expect output_of("return book {second}") == "already returned page 1, so nothing was done"
    expect read_file_bytes("book") == before
  })
}

// Several students check pages out, edit them and return them in any order, while the master is
// edited too. The plain model in model.tests judges what goes through `return_and_judge` and
// `refresh_and_judge`. It knows nothing of folds, so the rounds in `play_with_folds` are checked
// against the rules instead, and against the same return without the fold or after a refresh.
import sim
import ./choices { BadChoice, Side }
import ./edit_syntax
import ./edits
import ./listing
import ./merge { Conflicts }
import ./model { Model }
import ./samples { choices_for, edited, master_of, refresh_choosing, sample, taken_home }
import ./styles { Settings, Styles, look }

// Returns a random edit. It picks among the things that exist, so that most edits are accepted, and
// among a few new names, so that both places often take the same one.
fn some_edit(layout: Layout, step: Int) -> Text {
  page = one_of(layout.pages.keys().map(page => "{page}"))
  story = one_of(layout.stories.keys())
  style = one_of(layout.styles.keys())
  box = one_of(layout.boxes().map(box => "{box.number}"))
  neighbor = one_of((layout.stories.get(story)?.chain else []).map(link => "{link.number}"))
  picture = one_of(layout.pictures.keys().map(number => "{number}"))
  one_of([
    "add-style {one_of(["pull", "body-2"])} from {style} {some_setting()}",
    "add-story story{step} new",
    "add-story {one_of(["extra", "extra-2", "team", "hello"])} text{step}",
    "add-box {story} {page} 3 {style} {one_of(["", "before {neighbor}", "after {neighbor}"])}",
    "add-box {story} {page} 6 {style} before {neighbor}",
    "add-picture {page} new.jpg",
    "set-title {page} {one_of(["A", "B"])}",
    "set-style {style} {some_setting()}",
    "set-style body {some_setting()}",
    "set-text {story} {one_of(["Won", "Lost"])}",
    "resize-box {box} {1 + Sim.below(2)}",
    "restyle-box {box} {style}",
    "set-picture {picture} {one_of(["a.jpg", "b.jpg"])}",
    "remove-story {story}",
    "remove-box {box}",
    "remove-picture {picture}",
  ])
}

// Returns a random edit of the styles, or of which boxes use them.
fn some_style_edit(layout: Layout) -> Text {
  style = one_of(layout.styles.keys())
  one_of([
    "add-style {one_of(["pull", "pull-2", "body-2"])} from {style} {one_of(["", "size=7"])}",
    "set-style {style} {some_setting()}",
    "set-style {one_of(["body", "caption"])} {some_setting()}",
    "restyle-box {1 + Sim.below(5)} {style}",
    "add-box season {1 + Sim.below(3)} 3 {style}",
  ])
}

// Returns a random edit that writes, fills or removes a story, with one of very few names.
fn some_story_edit(step: Int) -> Text {
  story = one_of(["team", "team-2", "team-2-2"])
  one_of([
    "add-story {story} text{step}",
    "add-box {story} {1 + Sim.below(3)} {step} body",
    "remove-story {story}",
  ])
}

fn some_setting() -> Text {
  one_of(["size=7", "size=9", "size=", "font=Futura", "font=Didot"])
}

fn one_of(choices: [Text]) -> Text {
  if choices.is_empty() { "nothing" } else { choices[Sim.below(choices.size)] }
}

fn try_edit(edit layout: Layout, line: Str) {
  edit_syntax.each_edit(line, change => edits.apply(edit layout, change)) catch _ {}
}

// Returns untouched pages that know of the master's folds.
fn checked_out(master: Master, student: Int, pages: [Int]) -> Checkout {
  Checkout { ..taken_home(master.layout, student, pages, ""), folds: master.folds }
}

fn some_checkout(master: Master, step: Int) -> Checkout {
  choice = 1 + Sim.below(7)
  pages = [1, 2, 3].filter(page => ((choice >> (page - 1)) & 1) == 1)
  checked_out(master, step, pages)
}

fn return_and_judge(edit master: Master, checkout: Checkout) {
  expect checkout.flaw() is none
  before = copy master
  model = Model.new(before, checkout)
  outcome = master.take_back(checkout) catch Conflicts(refusal) {
    expect master == before
    return model.judge_refused(refusal)
  }

  model.judge_accepted(master, if outcome is :changed(notes) { notes } else { [] })

  // Returning it again doubles nothing.
  after = copy master
  expect master.take_back(checkout) == if outcome is :changed(_) { :repeated } else { :unchanged }
  expect master == after
}

// Refreshes the checkout, with the side that `choose` gives for each conflict that's shown. Returns
// the old checkout if that asks for what's impossible.
fn refresh_and_judge(master: Master, checkout: Checkout, choose: fn() -> Side) -> Checkout {
  var model = Model.new(master, checkout)
  refreshed = refresh_choosing(master, checkout, found => {
    expect not model.has_impossible_choice()
    model.judge_refused(Conflicts { found })
    subject = model.unsettled()[0]
    model.sides[subject] = choose()
    words: List<Text> = subject.replace("page", "title").words().map(part => "{part}")
    choices.parse(words + ["{model.sides[subject].name}"]) catch _ { panic("it's a valid choice") }
  }) catch BadChoice(_) {
    expect model.has_impossible_choice()
    return checkout
  }

  fresh = refreshed.checkout
  model.judge_refreshed(fresh)
  expect master.refresh(fresh, Choices()) == Refreshed { checkout: fresh, notes: [] }
  if model.sides.is_empty() { expect_same_return(master, checkout, refreshed) }
  expect_return_as_shown(master, fresh)
  fresh
}

// Every page ends up as it would have without the refresh, and the same things are reported.
fn expect_same_return(master: Master, checkout: Checkout, refreshed: Refreshed) {
  var direct = copy master, after = copy master
  outcome = direct.take_back(checkout)
  expect style_conflicts(outcome) == style_conflicts(after.take_back(refreshed.checkout))
  if outcome is :changed(notes) {
    expect refreshed.notes == notes.filter(note => note.contains(" is now "))
  }

  pages = master.layout.pages.keys()
  expect listing.pages(after.layout, pages) == listing.pages(direct.layout, pages)
}

// The return is accepted, and gives the pages the text and the look that they have at home.
fn expect_return_as_shown(take master: Master, fresh: Checkout) {
  _ = master.take_back(fresh)
  pages = fresh.work.pages.keys()
  expect as_printed(master.layout, pages) == as_printed(fresh.work, pages)
}

// Lists the pages without their styles' names, since a return may move them to copies.
fn as_printed(layout: Layout, pages: [Int]) -> List<Text> {
  listing.pages(layout, pages).map(line => {
    (before, some(style)) = line.cut_text(", style ") else return line
    before + style[style.find_in(style_end) else style.size..]
  })
}

const style_end = ascii_set(" \n")

fn some_side() -> Side {
  if Sim.below(2) == 0 { :master } else { :home }
}

fn style_conflicts(outcome: Returned) -> List<Text> {
  :changed(notes) = outcome else return []
  notes.filter(note => note.starts_with("conflict:")).sorted()
}

fn play_rounds(next_edit: fn(Layout, Int) -> Text, has_refreshes: Bool = false) {
  var master = master_of(sample())
  var students = [some_checkout(master, 0), some_checkout(master, 1)]
  for step in 2..60 {
    edit checkout = students[Sim.below(2)]
    match Sim.below(20) {
      0 => try_edit(edit master.layout, "add-page {master.layout.pages.size + 1} New")
      1..=4 => try_edit(edit master.layout, next_edit(master.layout, step))
      5..=15 => try_edit(edit checkout.work, next_edit(checkout.work, step))
      16..=18 if has_refreshes => checkout = refresh_and_judge(master, checkout, some_side)
      else => {
        return_and_judge(edit master, checkout)
        checkout = some_checkout(master, step)
      }
    }
  }
}

test "every return agrees with a plain model" (_run: u32) { play_rounds(some_edit) }

test "returns agree with the model when everybody changes styles" (_run: u32) {
  play_rounds((layout, _) => some_style_edit(layout))
}

test "returns agree with the model when everybody wants the same story names" (_run: u32) {
  play_rounds((_, step) => some_story_edit(step))
}

test "every refresh agrees with the model" (_run: u32) {
  play_rounds(some_edit, has_refreshes: true)
}

test "refreshes agree with the model when everybody changes styles" (_run: u32) {
  play_rounds((layout, _) => some_style_edit(layout), has_refreshes: true)
}

test "refreshes agree with the model when everybody wants the same story names" (_run: u32) {
  play_rounds((_, step) => some_story_edit(step), has_refreshes: true)
}

test "a style that was added at home isn't taken for the master's copy of its name" {
  var master = master_of(sample())
  scripts = [
    "set-style body size=7",
    "add-style body-2 font=Georgia size=7\nadd-box team 2 1 body-2\nset-style body color=red",
  ]
  for student, script in scripts {
    return_and_judge(edit master, taken_home(sample(), student, [2], script))
  }

  its_own = master.layout.stories["team"].chain[1].style
  expect not master.layout.styles[its_own].settings.has(:color)
}

test "a box that both places moved to the same copy is no conflict" {
  var master = master_of(sample())
  scripts = ["set-style body size=7", "add-style body-2 font=Georgia size=7\nrestyle-box 3 body-2"]
  for student, script in scripts {
    checkout = taken_home(sample(), student, [2], script)
    expect (master.take_back(checkout) is :changed(_)) == (student == 0)
  }
}

// Each can be made on page 2, and changes a style there or what uses it.
const style_changes: List<Text> = [
  "",
  "set-style body size=7",
  "set-style body size=9 color=red",
  "set-style caption color=red",
  "set-style heading font=Didot\nadd-box team 2 1 heading",
  "add-style pull from body\nadd-box team 2 1 pull",
]

test "returns agree with the model when home adds the very styles that the master has gained" {
  book = edited(sample(), each("", "restyle-box 4 caption"))
  for first in style_changes {
    for second in style_changes {
      var master = master_of(book)
      return_and_judge(edit master, taken_home(book, 1, [2], first))

      var bo = taken_home(book, 2, [2], second)
      for name, style in master.layout.styles {
        if bo.work.styles.has(name) { continue }
        bo.work.styles[name] = style
        try_edit(edit bo.work, "add-box team 2 1 {name}")
      }

      return_and_judge(edit master, bo)
    }
  }
}

test "a new box keeps the style of the box that it was added beside, in any order of returns" {
  book = edited(sample(), each("", "restyle-box 4 caption"))
  adder = each(0..3)
  additions = "add-box season 2 77 body\nadd-story new x\nadd-box new 2 88 caption"
  for first in style_changes {
    for second in style_changes {
      for third in style_changes {
        var master = master_of(book)
        for student, script in [first, second, third] {
          all_edits = if student == adder { "{script}\n{additions}" } else { script }
          _ = master.take_back(taken_home(book, student, [2], all_edits))
        }

        // Each of these boxes is known by its size, since a return may renumber it.
        styles = Map.of(master.layout.boxes(), box => (box.capacity, box.style))
        expect styles[77] == styles[11] and styles[88] == styles[10]
      }
    }
  }
}

test "style changes stay pending through a refresh before or after each of two other returns" {
  book = edited(sample(), each("", "restyle-box 4 caption"))
  at_home = "{style_changes[each(0..style_changes.size)]}\nadd-box season 2 1 body"
  for first in style_changes {
    for second in style_changes {
      var master = master_of(book)
      var checkout = taken_home(book, 2, [2], at_home)
      for student, script in [first, second] {
        _ = master.take_back(taken_home(book, student, [2], script))
        checkout = refresh_and_judge(master, checkout, some_side)
      }

      return_and_judge(edit master, checkout)
    }
  }
}

// Each can happen to `body`, or to boxes 3 and 8, which have it on page 2. With a page, it's done
// at home and returned.
const meanwhile: List<(Int?, Text)> = [
  (2, "set-style body size=7"),
  (2, "set-style body-2 size=9"),
  (3, "set-style body color=red"),
  (none, "restyle-box 3 body"),
  (none, "restyle-box 3 body-2"),
  (none, "restyle-box 8 body-2"),
  (none, "restyle-box 3 heading\nrestyle-box 8 heading"),
  (none, "restyle-box 2 body-2"),
  (none, "remove-box 3"),
  (none, "remove-box 8"),
  (none, "add-box team 2 1 body"),
]

test "new boxes agree with the model, whatever has become of the boxes on their pages" (_run: u32) {
  var master = master_of(edited(sample(), "add-box team 2 1 body"))
  var books: List<Layout> = [master.layout]
  for step in 0..6 {
    (page, script) = meanwhile[Sim.below(meanwhile.size)]
    if page is some(taken) {
      var checkout = taken_home(master.layout, step, [taken], "")
      try_edit(edit checkout.work, script)
      return_and_judge(edit master, checkout)
    } else {
      try_edit(edit master.layout, script)
    }

    books.push(master.layout)
  }

  // The pages may have left the book at any point.
  for book in books {
    var checkout = taken_home(book, 6, [1, 2], one_of(style_changes))
    for style in book.styles.keys() {
      try_edit(edit checkout.work, "add-box season 1 1 {style}\nadd-box season 2 1 {style}")
    }

    var latest = copy master
    return_and_judge(edit latest, checkout)
  }
}

// Each can be made on page 2, and so in either place.
const changes: List<Text> = [
  "",
  "set-title 2 A",
  "set-title 2 B",
  "set-text team A",
  "set-text team B",
  "remove-story team",
  "remove-story team\nadd-story team Again",
  "add-story new A\nadd-box new 2 1 body",
  "add-story new B\nadd-story new-2 C",
  "add-box team 2 1 body before 5",
  "resize-box 5 1",
  "resize-box 5 2",
  "restyle-box 5 body",
  "restyle-box 5 heading",
  "resize-box 5 3\nrestyle-box 5 heading",
  "remove-box 5",
  "add-picture 2 a.jpg",
  "set-picture 6 a.jpg",
  "set-picture 6 b.jpg",
  "remove-picture 6",
  "set-style body size=7",
  "set-style body size=9 font=Didot",
  "set-style body color=red",
  "set-style caption size=",
  "set-style caption size=7 color=red",
  "add-style pull from body size=7\nrestyle-box 5 pull",
  "add-style pull from body size=9\nrestyle-box 5 pull",
  "add-style pull from body size=9\nadd-style quote from pull\nadd-box season 2 1 quote",
]

test "each pair of changes, one in each place, agrees with the model" {
  pages: List<Int> = each([2], [1, 2, 3])
  for in_master in changes {
    for at_home in changes {
      var master = master_of(edited(sample(), in_master))
      return_and_judge(edit master, taken_home(sample(), 0, pages, at_home))
    }
  }
}

test "each pair of changes can be refreshed, whichever side is chosen" {
  side: Side = each(:master, :home)
  in_master = edited(sample(), changes[each(0..changes.size)])
  master = master_of(in_master)
  for at_home in changes {
    _ = refresh_and_judge(master, taken_home(sample(), 0, [2], at_home), () => side)
  }
}

// Scripts for all that can become of `season`: of its text, of its old boxes, and with a new box.
fn fates_of_season() -> List<Text> {
  var scripts: List<Text> = ["remove-story season"]
  for text in ["", "set-text season A", "set-text season B"] {
    for others in ["", "remove-box 2\nremove-box 4"] {
      for box in ["", "remove-box 3", "resize-box 3 1", "restyle-box 3 caption"] {
        for new_box in ["", "add-box season 2 1 body"] {
          scripts.push("{text}\n{others}\n{box}\n{new_box}")
        }
      }
    }
  }

  scripts
}

test "each pair of things that can become of a story, one in each place, agrees with the model" {
  fates = fates_of_season()
  in_master = edited(sample(), fates[each(0..fates.size)])
  for at_home in fates {
    var master = master_of(in_master)
    return_and_judge(edit master, taken_home(sample(), 0, [1, 2, 3], at_home))
  }
}

test "each pair of things that can become of a story can be refreshed" {
  fates = fates_of_season()
  master = master_of(edited(sample(), fates[each(0..fates.size)]))
  pages: List<Int> = each([2], [1, 2, 3])
  for at_home in fates {
    var checkout = taken_home(sample(), 0, pages, "")
    for line in at_home.lines() { try_edit(edit checkout.work, line) }
    for side in [Side.master, Side.home] { _ = refresh_and_judge(master, checkout, () => side) }
  }
}

fn remove_some(edit layout: Layout) {
  lines = layout.stories.keys().map(name => "remove-story {name}")
    + layout.boxes().map(box => "remove-box {box.number}")
    + layout.pictures.keys().map(number => "remove-picture {number}")
  for line in lines {
    if Sim.below(3) == 1 { try_edit(edit layout, line) }
  }
}

test "a return is never refused if both places only removed things" (_run: u32) {
  var master = master_of(sample())
  var checkout = some_checkout(master, 0)
  remove_some(edit master.layout)
  remove_some(edit checkout.work)
  model = Model.new(master, checkout)
  outcome = master.take_back(checkout)
  model.judge_accepted(master, if outcome is :changed(notes) { notes } else { [] })
}

// Returns a random edit that's likely to lead to copies which are alike.
fn some_alike_edit(layout: Layout, has_restyles: Bool) -> Text {
  style = one_of(layout.styles.keys())
  box = one_of(layout.boxes().map(box => "{box.number}"))
  one_of([
    "set-style {style} font={one_of(["Georgia", "Futura"])}",
    "set-style body font={one_of(["Georgia", "Futura"])}",
    "add-box season {one_of(layout.pages.keys().map(page => "{page}"))} 3 {style}",
    "add-style {one_of(["pull", "body-2", "body-3"])} {one_of(["from {style}", "font=Futura size=10"])}",
    if has_restyles { one_of(["restyle-box {box} {style}", "remove-box {box}"]) } else { "" },
  ])
}

// Plays rounds in which the editor often makes styles alike and folds them. Before each return, and
// after each fold, `judge` gets a checkout, the master, and the master without any fold just made.
fn play_with_folds(has_restyles: Bool, judge: fn(Checkout, Master, Master)) {
  var master = master_of(edited(sample(), "restyle-box 4 caption"))
  var students = [0, 1, 2].map(id => some_checkout(master, id))
  for step in 3..70 {
    student = Sim.below(3)
    match Sim.below(16) {
      0 => try_edit(edit master.layout, some_alike_edit(master.layout, has_restyles))
      1..=2 => {
        for name, style in copy master.layout.styles {
          font = if style.parent is none { "Futura" } else { "" }
          if Sim.below(3) > 0 { try_edit(edit master.layout, "set-style {name} font={font}") }
        }

        before = copy master
        if master.fold().is_empty() { continue }
        expect master.flaw() is none
        expect as_printed(master.layout, [1, 2, 3]) == as_printed(before.layout, [1, 2, 3])
        for checkout in students { judge(checkout, master, before) }
      }
      3 if has_restyles => students[student] = refreshed_somehow(master, students[student])
      3..=6 => {
        judge(students[student], master, master)
        _ = master.take_back(students[student]) catch Conflicts(_) {}
        expect master.flaw() is none
        students[student] = some_checkout(master, step)
      }
      else => {
        edit work = students[student].work
        try_edit(edit work, some_alike_edit(work, has_restyles))
      }
    }
  }
}

fn refreshed_somehow(master: Master, checkout: Checkout) -> Checkout {
  fresh = refresh_choosing(master, checkout, found => choices_for(found, some_side)).checkout
  expect fresh.flaw() is none
  fresh
}

// Returns the book after the return, or none if there's a conflict.
fn book_after(take master: Master, checkout: Checkout) -> Layout? {
  _ = master.take_back(checkout) catch Conflicts(_) { return none }
  master.layout
}

// How each box that home has on its pages looks once they're returned.
fn looks_after(take master: Master, checkout: Checkout) -> List<Settings> {
  shift = master.layout.next_number - checkout.base.next_number
  _ = master.take_back(checkout)
  boxes = layout.by_number(master.layout.boxes())
  own_boxes(checkout).map(box => {
    number = if box.number < checkout.base.next_number { box.number } else { box.number + shift }
    look(master.layout.styles, boxes[number].style)
  })
}

fn own_boxes(checkout: Checkout) -> List<layout.TextBox> {
  checkout.work.boxes().filter(box => checkout.base.pages.has(box.page))
}

test "home's boxes come back looking as they would have without the fold" (_run: u32) {
  play_with_folds(has_restyles: false, (checkout, master, unfolded) => {
    expect looks_after(master, checkout) == looks_after(unfolded, checkout)
  })
}

test "across any folds, home's change reaches just the boxes that show it at home" (_run: u32) {
  play_with_folds(has_restyles: false, (checkout, master, _) => {
    work = edited(checkout.work, "set-style {one_of(checkout.work.styles.keys())} color=red")
    marked = Checkout { ..checkout, work }
    expect looks_after(master, marked).map(settings => settings.has(:color))
      == own_boxes(marked).map(box => look(work.styles, box.style).has(:color))
  })
}

test "the rules for a return and a refresh hold across folds" (_run: u32) {
  play_with_folds(has_restyles: true, (checkout, master, _) => {
    untouched = Checkout { ..checkout, work: checkout.base, copies: Map() }
    expect book_after(master, untouched) == master.layout

    fresh = refreshed_somehow(master, checkout)
    expect_return_as_shown(master, fresh)
    expect master.refresh(fresh, Choices()) == Refreshed { checkout: fresh, notes: [] }

    direct = book_after(master, checkout) else return
    for box in master.layout.boxes().filter(box => not checkout.base.pages.has(box.page)) {
      expect direct.boxes().has(box)
      expect look(direct.styles, box.style) == look(master.layout.styles, box.style)
    }

    expect book_after(master, fresh).map(book => as_printed(book, [1, 2, 3]))
      == as_printed(direct, [1, 2, 3])
  })
}

// Plays rounds with folds. After each, `judge` gets the master from just after it and from just
// before, and some pages to take from one of them.
fn after_each_fold(judge: fn(Master, Master, [Int])) {
  play_with_folds(has_restyles: true, (checkout, master, unfolded) => {
    if master != unfolded { judge(master, unfolded, checkout.base.pages.keys()) }
  })
}

// Takes pages home, and gives a few styles their own names as colors, so that a color shows whose
// change it is.
fn with_dyed_styles(master: Master, pages: [Int]) -> Checkout {
  var checkout = checked_out(master, 1000, pages)  // No student in the rounds has this number.
  for _ in 0..=Sim.below(3) {
    style = one_of(master.layout.styles.keys())
    checkout.work = edited(checkout.work, "set-style {style} color={style}")
  }

  checkout
}

fn inherits_from(styles: Styles, name: Str, ancestor: Str) -> Bool {
  name == ancestor
    or (styles[name].parent is some(parent) and inherits_from(styles, parent, ancestor))
}

test "after a fold, no style gets a change unless it had the changed style at home" (_run: u32) {
  after_each_fold((master, unfolded, pages) => {
    checkout = with_dyed_styles(unfolded, pages)
    into = master.folds[unfolded.folds.size].into
    returned = book_after(master, checkout) else panic("the master was only folded")
    for after in [returned, master.refresh(checkout, Choices()).checkout.work] {
      for name, _ in master.layout.styles {
        dye = look(after.styles, name).get(:color) else continue
        at_home = checkout.work.styles.keys().filter(other => (into.get(other) else other) == name)
        expect at_home.any(other => inherits_from(checkout.work.styles, other, dye))
      }

      expect as_printed(after, pages) == as_printed(checkout.work, pages)
    }
  })
}

test "pages from just after a fold look the same in a backup from just before it" (_run: u32) {
  after_each_fold((master, backup, pages) => {
    var checkout = with_dyed_styles(master, pages)
    for step in 0..Sim.below(6) {
      try_edit(edit checkout.work, one_of([
        some_edit(checkout.work, step),
        some_alike_edit(checkout.work, has_restyles: true),
      ]))
    }

    untouched = Checkout { ..checkout, work: checkout.base }
    expect book_after(backup, untouched) == backup.layout

    fresh = backup.refresh(checkout, Choices()).checkout
    as_at_home = own_boxes(checkout).map(box => (box.number, look(checkout.work.styles, box.style)))
    for after in [book_after(backup, checkout), some(fresh.work), book_after(backup, fresh)] {
      book = after else panic("a fold causes no conflict")
      boxes = book.boxes().filter(box => pages.has(box.page))
      expect boxes.map(box => (box.number, look(book.styles, box.style))).sorted_by(it => it.0)
        == as_at_home.sorted_by(it => it.0)
    }
  })
}

// All that `show` and `story` print for these pages, whatever order the styles and stories are in.
fn as_seen(work: Layout) -> List<Text> {
  texts = work.stories.map((name, story) => "{name}: {story.text}")
  listing.pages(work, work.pages.keys()) + (listing.whole(work) + texts).sorted()
}

fn some_edits(edit layout: Layout, most: Int) {
  for step in 0..Sim.below(most + 1) {
    try_edit(edit layout, one_of([some_edit(layout, step), some_style_edit(layout)]))
  }
}

test "a second return is a repeat just if the two files show the same" (_run: u32) {
  for _ in 0..20 {
    var master = master_of(sample())
    var spare = some_checkout(master, 0)
    some_edits(edit spare.work, most: 4)
    some_edits(edit master.layout, most: 1)
    var fresh = refresh_and_judge(master, spare, some_side)
    some_edits(edit fresh.work, most: 1)

    for (first, second) in [(spare, fresh), (fresh, spare)] {
      var book = copy master
      outcome = book.take_back(first) catch Conflicts(_) { continue }
      if outcome is not :changed(_) { continue }
      if as_seen(first.work) == as_seen(second.work) {
        expect book.take_back(second) == :repeated
      } else {
        expect book.take_back(second) fails Refusal.edited_repeat
      }
    }
  }
}

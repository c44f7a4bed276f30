// Several students check pages out, edit them and return them in any order, while the master is
// edited too. Each return is judged by a plain model that knows nothing of how merging works.
import sim
import ./edit_syntax
import ./edits
import ./layout { TextBox }
import ./merge { Conflicts }
import ./samples { sample }
import ./styles { look }

// Returns a random edit. It picks among the things that exist, so that most edits are accepted.
fn some_edit(layout: Layout, step: Int) -> Text {
  page = one_of(layout.pages.keys().map(page => "{page}"))
  story = one_of(layout.stories.keys())
  style = one_of(layout.styles.keys())
  box = one_of(layout.boxes().map(box => "{box.number}"))
  neighbor = one_of((layout.stories.get(story)?.chain else []).map(link => "{link.number}"))
  picture = one_of(layout.pictures.keys().map(number => "{number}"))
  setting = one_of(["size=7", "size=9", "size=", "font=Futura", "font=Didot"])
  one_of([
    "add-style {one_of(["pull", "body-2"])} from {style} {setting}",
    "add-story story{step} new",
    "add-box {story} {page} 3 {style} {one_of(["", "before {neighbor}", "after {neighbor}"])}",
    "add-box {story} {page} 6 {style} before {neighbor}",
    "add-picture {page} new.jpg",
    "set-title {page} {one_of(["A", "B"])}",
    "set-style {style} {setting}",
    "set-style body {setting}",
    "set-text {story} {one_of(["Won", "Lost"])}",
    "resize-box {box} {1 + Sim.below(2)}",
    "restyle-box {box} {style}",
    "set-picture {picture} {one_of(["a.jpg", "b.jpg"])}",
    "remove-story {story}",
    "remove-box {box}",
    "remove-picture {picture}",
  ])
}

fn one_of(choices: [Text]) -> Text {
  if choices.is_empty() { "nothing" } else { choices[Sim.below(choices.size)] }
}

// Lists what a layout says, apart from styles and the order of chains. Objects from `first_new` on
// are numbered `shift` higher.
fn facts(layout: Layout, first_new: Int = 0, shift: Int = 0) -> Map<Text, Text> {
  var found = Map<Text, Text>()
  for page, title in layout.pages { found["page {page}"] = title }
  for number, picture in layout.pictures {
    found["picture {moved(number, first_new, shift)}"] = "{picture}"
  }

  for name, story in layout.stories {
    found["story {name}"] = story.text
    for box in story.chain {
      found["box {moved(box.number, first_new, shift)}"] = "{name} {box.page} {box.capacity}"
    }
  }

  found
}

fn moved(number: Int, first_new: Int, shift: Int) -> Int {
  if number >= first_new { number + shift } else { number }
}

fn boxes_off(layout: Layout, pages: Map<Int, Text>) -> List<TextBox> {
  layout.boxes().filter(box => not pages.has(box.page))
}

fn expect_same_order(first: [Int], second: [Int]) {
  expect first.filter(number => second.has(number)) == second.filter(number => first.has(number))
}

fn judge_accepted(before: Layout, checkout: Checkout, after: Layout) {
  Checkout { base, work, .. } = checkout
  shift = before.next_number - base.next_number
  expect after.flaw(is_whole_book: true) is none
  if work == base { expect bytes.encode(after) == bytes.encode(before) }

  // The book is what it was, with just home's changes, none of which overwrote the master's.
  was = facts(base)
  now = facts(work, base.next_number, shift)
  theirs = facts(before)
  var expected = copy theirs
  for key in was.keys() + now.keys() {
    if now.get(key) == was.get(key) { continue }
    if theirs.get(key) == was.get(key) {
      if now.get(key) is some(value) { expected[key] = value } else { expected.swap_remove(key) }
    } else {
      expect theirs.get(key) == now.get(key)
    }
  }

  expect facts(after) == expected

  // Each chain runs in the master's order, and in home's.
  for name, story in after.stories {
    order = story.chain.map(box => box.number)
    expect_same_order(order, (before.stories.get(name)?.chain else []).map(box => box.number))
    expect_same_order(
      order,
      (work.stories.get(name)?.chain else []).map(
        box => moved(box.number, base.next_number, shift)
      ),
    )
  }

  // The pages that stayed look as they did.
  expect boxes_off(after, base.pages) == boxes_off(before, base.pages)
  for box in boxes_off(before, base.pages) {
    expect look(after.styles, box.style) == look(before.styles, box.style)
  }

  // A returned box looks as it did at home, unless the master restyled it or its old styles.
  if base.styles.any((name, style) => before.styles[name] != style) { return }
  for box in work.boxes().filter(box => work.pages.has(box.page)) {
    number = moved(box.number, base.next_number, shift)
    if style_of(after, number) is some(style)
        and style_of(before, number) == style_of(base, number) {
      expect look(after.styles, style) == look(work.styles, box.style)
    }
  }
}

fn style_of(layout: Layout, number: Int) -> Text? {
  layout.boxes().first_where(box => box.number == number)?.style
}

// A refusal needs something that both places changed, in different ways.
fn judge_refused(before: Layout, checkout: Checkout, refusal: Conflicts) {
  Checkout { base, work, .. } = checkout
  expect not refusal.found.is_empty()
  for conflict in refusal.found {
    match conflict {
      :story(name, theirs, mine) => {
        expect theirs == before.stories.get(name)?.text and mine == work.stories.get(name)?.text
        expect theirs != mine
        expect before.stories.get(name) != base.stories[name]
        expect work.stories.get(name) != base.stories[name]
        if theirs is not none and mine is not none {
          expect theirs != base.stories[name].text and mine != base.stories[name].text
        }
      }
      :box(number, theirs, mine) => {
        was = base.boxes().first_where(box => box.number == number)
        expect was != theirs and was != mine and theirs != mine
      }
      :picture(number, theirs, mine) => {
        expect base.pictures[number] != theirs and base.pictures[number] != mine and theirs != mine
      }
      :title(page, theirs, mine) => {
        expect base.pages[page] != theirs and base.pages[page] != mine and theirs != mine
      }
    }
  }
}

fn try_edit(edit layout: Layout, step: Int) {
  edit_syntax.each_edit(
    some_edit(layout, step),
    change => edits.apply(edit layout, change),
  ) catch _ {}
}

fn some_checkout(master: Master, step: Int) -> Checkout {
  choice = 1 + Sim.below(7)
  pages = [1, 2, 3].filter(page => ((choice >> (page - 1)) & 1) == 1)
  Checkout.new(Uuid { high: 0, low: u64(step) }, master.book_id, master.layout, pages)
}

test "every return agrees with a plain model" (_run: u32) {
  var master = Master { book_id: uuid.nil, layout: sample() }
  var students = [some_checkout(master, 0), some_checkout(master, 1)]
  for step in 2..60 {
    edit checkout = students[Sim.below(2)]
    match Sim.below(8) {
      0 => try_edit(edit master.layout, step)
      1..=5 => try_edit(edit checkout.work, step)
      else => {
        expect checkout.flaw() is none
        before = copy master
        {
          _ = master.take_back(checkout)
          judge_accepted(before.layout, checkout, master.layout)
        } catch Conflicts(refusal) {
          expect master == before
          judge_refused(before.layout, checkout, refusal)
        }

        checkout = some_checkout(master, step)
      }
    }
  }
}

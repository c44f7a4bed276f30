// A plain model of a return and a refresh, written from README.md and NOTES.md. It calls none of
// the code that merges.
import bytes
import ./checkout { Checkout, Disputed }
import ./choices { Side }
import ./layout { Layout, Story, TextBox }
import ./master { Master }
import ./merge { Conflicts }
import ./page_list
import ./styles { Property, Settings, Style, Styles }

// The book before the return, the pages as they left it, and the pages as they've become, with the
// numbers and names that they should have in the book. `sources` is what each copied style came
// from, and `disputed` is what both places had changed at the last refresh. `sides` has a refresh's
// choices, by subject.
pub data Model {
  before: Layout,
  base: Layout,
  home: Layout,
  sources: Map<Text, Text>,
  disputed: Disputed,
  sides: Map<Text, Side> = Map(),
}

pub fn Model.new(master: Master, checkout: Checkout) -> Model {
  before = master.layout
  Checkout { base, work, .. } = checkout
  shift = before.next_number - base.next_number
  var home = Layout { pages: work.pages, next_number: work.next_number + shift }
  var style_names = Map<Text, Text>()
  for name, style in work.styles {
    moved = Style { ..style, parent: style.parent.map(parent => style_names[parent]) }
    is_changing = checked_out_as(name, base.styles, master.style_sources) is some(original)
      and work.styles[original] != base.styles[original]
    is_shared = before.styles.get(name) == moved and not is_changing
    is_free = base.styles.has(name) or not before.styles.has(name) or is_shared
    style_names[name] = if is_free {
      name
    } else {
      next_free(name, before.styles.keys() + work.styles.keys())
    }

    home.styles[style_names[name]] = moved
  }

  story_names = base.stories.keys() + before.stories.keys() + work.stories.keys()
  for name, story in work.stories {
    is_free = base.stories.has(name) or not before.stories.has(name)
    new_name: Text = if is_free { name } else { next_free(name, story_names) }
    chain = story.chain.map(box => {
      number = if box.number < base.next_number { box.number } else { box.number + shift }
      TextBox { ..box, number, style: style_names[box.style] }
    })

    home.stories[new_name] = Story { ..story, chain }
  }

  for number, picture in work.pictures {
    home.pictures[if number < base.next_number { number } else { number + shift }] = picture
  }

  Model { before, base, home, sources: master.style_sources, disputed: checkout.disputed }
}

fn next_free(name: Str, taken: [Text]) -> Text {
  var suffix = 2
  while taken.has("{name}-{suffix}") { suffix += 1 }
  "{name}-{suffix}"
}

// What a layout says, apart from its styles and the order of its chains. A key is a subject, such
// as "box 3", and the part of it that can change alone.
type Facts = Map<(Text, Text), Text>

fn facts(layout: Layout) -> Facts {
  var found = Facts()
  for page, title in layout.pages { found[("page {page}", "title")] = title }
  for number, picture in layout.pictures { found[("picture {number}", "file")] = "{picture}" }
  for name, story in layout.stories {
    found[("story {name}", "text")] = story.text
    for box in story.chain {
      found[("box {box.number}", "size")] = "{name} {box.page} {box.capacity}"
      found[("box {box.number}", "style")] = box.style
    }
  }

  found
}

// The book's facts, with home's changes made to them.
fn Model.merged_facts(self) -> Facts {
  (was, mine) = (facts(@base), facts(@home))
  var merged = facts(@before)
  for key in was.keys() + mine.keys() {
    if mine.get(key) == was.get(key) { continue }
    if mine.get(key) is some(value) { merged[key] = value } else { merged.swap_remove(key) }
  }

  for box in @home.boxes().filter(box => box.number >= @base.next_number) {
    merged[("box {box.number}", "style")] = @style_for_new(box)
  }

  for subject, side in @sides { @settle(edit merged, subject, side) }
  merged
}

// The side wins just what's disputed: some of the subject's facts, or whether it's there at all.
fn Model.settle(self, edit merged: Facts, subject: Str, side: Side) {
  (was, theirs, mine) = (facts(@base), facts(@before), facts(@home))
  winner = if side == :master { theirs } else { mine }
  keys = was.keys().filter(key => key.0 == subject)
  if theirs.has(keys[0]) and mine.has(keys[0]) {
    for key in keys {
      if key.1 == "text" or all_differ(was[key], theirs[key], mine[key]) {
        merged[key] = winner[key]
      }
    }

    return
  }

  parts = ["{subject}"] + [@base, @before, @home].flat_map(layout => boxes_of(layout, subject))
  merged.retain((key, _) => not parts.has(key.0))
  added_again = @added_again()
  for key, value in winner.filter((key, _) => parts.has(key.0)) {
    if side == :master or key.1 == "text" or not was.has(key) {
      is_new_box = side == :home and key.1 == "style"
      merged[key] = if is_new_box { @style_for_new(@box_at_home(key.0)) } else { value }
    } else if added_again.get(key.0) is some(new_subject) {
      merged[(new_subject, key.1)] = if key.1 == "style" {
        @style_for_new(@box_at_home(key.0))
      } else {
        value
      }
    }
  }
}

fn boxes_of(layout: Layout, subject: Str) -> List<Text> {
  name = subject.strip_prefix("story ") else return []
  (layout.stories.get(name)?.chain else []).map(box => "box {box.number}")
}

fn Model.box_at_home(self, subject: Str) -> TextBox {
  @home.boxes().first_where(box => "box {box.number}" == subject) else panic("home has it")
}

// The new subject of each box and picture on the pages that the master removed and home keeps.
fn Model.added_again(self) -> Map<Text, Text> {
  kept = @sides.filter((_, side) => side == :home).keys().flat_map(subject => {
    is_gone = not @before.stories.has(subject.trim_prefix("story "))
    ["{subject}"] + if is_gone { boxes_of(@home, subject) } else { [] }
  })

  var subjects = Map<Text, Text>()
  for number in 1..@base.next_number {
    box = find_box(@home, number)
    is_here = @home.pictures.has(number) or (box is some(it) and @base.pages.has(it.page))
    is_gone = not @before.pictures.has(number) and find_box(@before, number) is none
    kind = if box is none { "picture" } else { "box" }
    if is_here and is_gone and kept.has("{kind} {number}") {
      subjects["{kind} {number}"] = "{kind} {@home.next_number + subjects.size}"
    }
  }

  subjects
}

// Whether a choice has home remove a story that has a box on another page.
pub fn Model.has_impossible_choice(self) -> Bool {
  @before.stories.any((name, story) => {
    @sides.get("story {name}") == Side.home
      and not @home.stories.has(name)
      and story.chain.any(box => not @base.pages.has(box.page))
  })
}

// The subjects that still need a choice.
pub fn Model.unsettled(self) -> List<Text> {
  @contested().keys().filter(subject => not @sides.has(subject))
}

// A new box takes the copy of its style that the book has given to all the boxes on its page that
// had that style.
fn Model.style_for_new(self, box: TextBox) -> Text {
  given = @base.boxes()
    .filter(other => other.page == box.page and other.style == box.style)
    .filter_map(other => find_box(@before, other.number)?.style)
  [style] = Set.of(given).keys() else return box.style
  if @original(style) == box.style { style } else { box.style }
}

// The subjects that both places changed, in different ways.
fn Model.contested(self) -> Set<Text> {
  (was, theirs, mine) = (facts(@base), facts(@before), facts(@home))
  var subjects = Set<Text>()
  for key, value in was {
    if all_differ(value, theirs.get(key), mine.get(key)) { subjects.add(key.0) }
  }

  for name, story in @base.stories {
    (some(first), some(second)) = (@before.stories.get(name), @home.stories.get(name)) else continue
    if first.text == second.text { continue }
    adds_again = boxes_of(@home, "story {name}").any(box => @sides.get(box) == Side.home)
    if (is_replaced(story, first) and (has_new_box(story, second) or adds_again))
        or (is_replaced(story, second) and has_new_box(story, first)) {
      subjects.add("story {name}")
    }
  }

  // A story that one place removed answers for its boxes too. The other may only remove them.
  for name, story in @base.stories {
    left = [@before, @home].filter_map(layout => layout.stories.get(name))
    if left.size == 2 { continue }
    is_worked_on = left.any(kept => {
      kept.text != story.text
        or kept.chain != story.chain.filter(box => numbers(kept).has(box.number))
    })

    if is_worked_on { subjects.add("story {name}") }
    for box in story.chain { subjects.swap_remove("box {box.number}") }
  }

  subjects
}

fn numbers(story: Story) -> Set<Int> { Set.of(story.chain.map(box => box.number)) }

fn is_replaced(was: Story, now: Story) -> Bool {
  now.text != was.text and not numbers(now).has_any(numbers(was))
}

fn has_new_box(was: Story, now: Story) -> Bool { not numbers(was).has_all(numbers(now)) }

fn all_differ(was: Text?, theirs: Text?, mine: Text?) -> Bool {
  was != theirs and was != mine and theirs != mine
}

// A refusal names just what's contested, once each, and has both versions of it.
pub fn Model.judge_refused(self, refusal: Conflicts) {
  subjects: List<Text> = refusal.found.map(conflict => match conflict {
    :story(name, theirs, mine) => {
      expect theirs == @before.stories.get(name)?.text and mine == @home.stories.get(name)?.text
      "story {name}"
    }
    :box(number, theirs, mine) => {
      expect theirs == find_box(@before, number) and mine == find_box(@home, number)
      "box {number}"
    }
    :picture(number, theirs, mine) => {
      expect theirs == @before.pictures.get(number) and mine == @home.pictures.get(number)
      "picture {number}"
    }
    :title(page, theirs, mine) => {
      expect theirs == @before.pages.get(page) and mine == @home.pages.get(page)
      "page {page}"
    }
  })

  expect not subjects.is_empty() and subjects.sorted() == @unsettled().sorted()
}

fn find_box(layout: Layout, number: Int) -> TextBox? {
  layout.boxes().first_where(box => box.number == number)
}

pub fn Model.judge_accepted(self, master: Master, notes: [Text]) {
  after = master.layout
  expect @contested().is_empty()
  expect master.flaw() is none and after.next_number == @home.next_number
  if @home == Layout { ..@base, next_number: @before.next_number } {
    expect bytes.encode(after) == bytes.encode(@before)
  }

  // A returned box may move to a copy of its style, so its style is judged by how it looks.
  merged = @merged_facts()
  expect facts(after).filter((key, _) => key.1 != "style")
    == merged.filter((key, _) => key.1 != "style")
  wished = @wished_styles()
  for box in after.boxes().filter(box => @base.pages.has(box.page)) {
    expect look(after.styles, box.style) == look(wished, merged[("box {box.number}", "style")])
  }

  expect @boxes_that_stayed(after) == @boxes_that_stayed(@before)
  for box in @boxes_that_stayed(@before) {
    expect look(after.styles, box.style) == look(@before.styles, box.style)
  }

  for name, story in after.stories {
    expect_same_order(story.chain, @before.stories.get(name)?.chain else [])
    expect_same_order(story.chain, @home.stories.get(name)?.chain else [])
  }

  @judge_changes_arrive(after)
  @judge_reflow(after, notes)
  @judge_styles(after.styles, notes)

  // Every other new style is a copy, which is remembered. The report says whether a box uses it.
  in_use = after.boxes().flat_map(box => lineage(after.styles, box.style))
  var sources = copy @sources
  for name, _ in after.styles.filter((name, _) => not wished.has(name)) {
    sources[name] = name.cut_last('-').0
    fate = if in_use.has(name) {
      "the returned pages have their own version, {name}"
    } else {
      "home's version is kept as {name}, which no box uses"
    }

    expect notes.has("style {sources[name]} stays as it is, and {fate}")
  }

  expect master.style_sources == sources

  // A returned box has the very style that it should, or a copy that this return made of it.
  for box in after.boxes().filter(box => @base.pages.has(box.page)) {
    style = if wished.has(box.style) { box.style } else { sources[box.style] }
    expect style == merged[("box {box.number}", "style")]
  }
}

// The refreshed checkout is a new checkout of the book, with home's work done again on it.
pub fn Model.judge_refreshed(self, fresh: Checkout) {
  Checkout { base, work, .. } = fresh
  expect @unsettled().is_empty() and not @has_impossible_choice() and fresh.flaw() is none
  expect base.styles == @before.styles and base.next_number == @before.next_number
  expect base.pages == @before.pages.filter((page, _) => @base.pages.has(page))
  expect base.pictures == @before.pictures.filter((_, picture) => @base.pages.has(picture.page))
  expect base.stories.all((name, story) => @before.stories.get(name) == story)

  merged = @merged_facts()
  held = @before.stories.filter((name, story) => {
    @home.stories.has(name) or story.chain.any(box => @base.pages.has(box.page))
  })

  expect work.stories.keys().filter(name => @before.stories.has(name))
    == held.keys().filter(name => merged.has(("story {name}", "text")))

  // What the checkout doesn't hold is as the book has it.
  (was, now) = (facts(base), facts(work))
  expect now.all((key, value) => merged.get(key) == value)
  expect merged.filter((key, _) => not now.has(key))
    == facts(@before).filter((key, _) => not was.has(key))
  expect work.styles == @wished_styles()
  expect work.next_number == @home.next_number + @added_again().size
  for name, story in work.stories {
    expect_same_order(story.chain, @before.stories.get(name)?.chain else [])
    expect_same_order(story.chain, @home.stories.get(name)?.chain else [])
  }
}

// Whatever the styles are called, a value that home gave to a style shows in each returned box that
// has that style, unless somebody gave the box another.
fn Model.judge_changes_arrive(self, after: Layout) {
  for box in @base.boxes().filter(box => @base.pages.has(box.page)) {
    now = find_box(after, box.number) else continue
    theirs = find_box(@before, box.number) else panic("the master still has it")
    if find_box(@home, box.number)?.style != box.style { continue }
    if @original(theirs.style) != box.style { continue }
    for property, value in @home.styles[box.style].settings {
      if @base.styles[box.style].settings.get(property) != value {
        expect look(after.styles, now.style).get(property) == value
      }
    }
  }
}

// Wherever text has moved on a page that stayed, the return names that page.
fn Model.judge_reflow(self, after: Layout, notes: [Text]) {
  expected = @before.stories.filter_map((name, was) => {
    now = try after.stories.get(name)
    pages = was.chain
      .filter(box => not @base.pages.has(box.page) and text_in(was, box) != text_in(now, box))
      .map(box => box.page)
    if pages.is_empty() { return none }
    "story {name} also reflows on {page_list.describe(Set.of(pages).keys())}"
  })

  expect notes.filter(note => note.contains(" reflows ")).sorted() == expected.sorted()
}

// The tests' texts are ASCII, so a character is a byte.
fn text_in(story: Story, box: TextBox) -> Text {
  at = story.chain.find(box) else panic("the box stayed")
  start = min(story.chain[..at].sum(earlier => earlier.capacity), story.text.size)
  story.text[start..].first_bytes(box.capacity)
}

fn Model.boxes_that_stayed(self, layout: Layout) -> List<TextBox> {
  layout.boxes().filter(box => not @base.pages.has(box.page))
}

fn expect_same_order(first: [TextBox], second: [TextBox]) {
  (left, right) = (first.map(box => box.number), second.map(box => box.number))
  expect left.filter(number => right.has(number)) == right.filter(number => left.has(number))
}

// The styles as the returned pages should see them: the book's and home's new ones, with home's
// changes made to them. A later copy only gets a change if something that came back depends on it.
fn Model.wished_styles(self) -> Styles {
  var wished = copy @before.styles, came_back = List<Text>()
  for name, mine in @home.styles {
    wished[name] = if @base.styles.has(name) { @with_changes(name) } else { mine }
    if not @base.styles.has(name) or wished[name] != @before.styles[name] { came_back.push(name) }
  }

  merged = @merged_facts()
  for key, value in merged {
    if key.1 == "style" and @base.pages.has(page_of(merged, key.0)) { came_back.push(value) }
  }

  for name in came_back.flat_map(name => lineage(wished, name)) {
    if @original(name) is not none { wished[name] = @with_changes(name) }
  }

  wished
}

fn page_of(found: Facts, box: Text) -> Int {
  found[(box, "size")].words().get(1)?.to_int() else panic("a box's size names its page")
}

// The checked-out style that the book's style is, or has since been copied from.
fn checked_out_as(name: Str, base: Styles, sources: Map<Text, Text>) -> Text? {
  if base.has(name) { name } else { checked_out_as(try sources.get(name), base, sources) }
}

fn Model.original(self, name: Str) -> Text? { checked_out_as(name, @base.styles, @sources) }

// The book's style, with the changes that home made to its original.
fn Model.with_changes(self, name: Str) -> Style {
  original = @original(name) else panic("it was checked out or copied")
  var style = copy @before.styles[name]
  for property in Property.all {
    value = @home.styles[original].settings.get(property)
    if value == @base.styles[original].settings.get(property) { continue }
    style.settings.swap_remove(property)
    if value is some(chosen) { style.settings[property] = chosen }
  }

  style
}

// The style, its parent, and so on.
fn lineage(styles: Styles, name: Str) -> List<Text> {
  parent = styles[name].parent else return [name]
  ["{name}"] + lineage(styles, parent)
}

fn look(styles: Styles, name: Str) -> Settings {
  var settings = Settings()
  for ancestor in lineage(styles, name).reversed() {
    for property, value in styles[ancestor].settings { settings[property] = value }
  }

  settings
}

fn Model.disputed_properties(self, name: Str) -> List<Property> {
  original = @original(name) else return []
  (was, mine) = (@base.styles[original].settings, @home.styles[original].settings)
  theirs = @before.styles[name].settings
  Property.all.filter(it => {
    is_pending = mine.get(it) != was.get(it) and mine.get(it) != theirs.get(it)
    all_differ(was.get(it), theirs.get(it), mine.get(it))
      or (is_pending and @disputed.has((original, it)))
  })
}

fn Model.judge_styles(self, after: Styles, notes: [Text]) {
  expect @before.styles.all((name, style) => after[name].parent == style.parent)

  wished = @wished_styles()
  needed = @boxes_that_stayed(@before).flat_map(box => lineage(@before.styles, box.style))
  var disputes = List<Text>(), copied = Set<Text>()
  for name, wish in wished {
    is_changed = wish != @before.styles.get(name)
    disputed = if is_changed { @disputed_properties(name) } else { [] }
    for property in disputed { disputes.push("conflict: style {name}'s {property.name}") }
    would_move = @before.styles.has(name) and wish.parent is some(parent) and copied.has(parent)
    if needed.has(name) or not disputed.is_empty() or would_move {
      expect after[name].settings == @before.styles[name].settings
      if is_changed or would_move { copied.add(name) }
    } else {
      expect after[name].settings == wish.settings
    }

    // What was done at home is kept even if no box uses it yet.
    if is_changed {
      expect after.any((other, style) => {
        (other == name or other.starts_with("{name}-"))
          and style.settings == wish.settings
          and look(after, other) == look(wished, name)
      })
    }
  }

  reported = notes.filter(note => note.starts_with("conflict:"))
  expect reported.map(note => "{note.cut_text(" is ").0}").sorted() == disputes.sorted()
  if copied.is_empty() { expect after == wished }
}

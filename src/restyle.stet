// Brings home's style changes to the returned pages, and to no others.
//
// A style that no other page depends on is changed where it is. Any other is copied, and the
// returned pages move to the copy. So do the styles that they inherit through.
import ./checkout { Disputed }
import ./layout { Layout, Story, TextBox, by_number }
import ./renumber { spare_name }
import ./script { word }
import ./styles {
  Property, Settings, Style, Styles, family_looks_alike, looks_alike, parents_come_first,
}
import ./three_way { pick }

// What a style should become on the returned pages. There's a line in `disputes` for each property
// to which the master gave a different new value.
data Wish { settings: Settings, disputes: Map<Property, Text> }

// `copies` has the name of each copy, by the name of its original.
data Outcome { styles: Styles, copies: Map<Text, Text> }

// For each copy that a return has made, the name of the style that it was copied from. A fold
// replaces that with the style that started its family.
pub type Sources = Map<Text, Text>

// `book` already has the returned boxes and home's new styles. Returns notes for the user.
pub fn reconcile(
  edit book: Layout,
  edit sources: Sources,
  base: Layout,
  home: Styles,
  disputed: Disputed = Set(),
) -> List<Text> {
  // A box on a page that stayed is left alone, and its text looks as it did.
  claim keeps_other_boxes(old book.stories, book.stories, base.pages)
  claim every _, story in old book.stories {
    every box in story.chain {
      if not base.pages.has(box.page) and (old book.styles).has(box.style) {
        looks_alike(old book.styles, book.styles, box.style)
      }
    }
  }

  claim every name, story in old book.stories { book.stories.get(name)?.text == story.text }

  wishes = find_wishes(base.styles, book.styles, home, sources, disputed)
  (returning, staying) = styles_in_use(book.stories, base.pages)
  wanted = with_ancestors(book.styles, returning.union(edited_at_home(base.styles, home, wishes)))
  protected = with_ancestors(book.styles, staying)

  outcome = grant(book.styles, wishes, wanted, protected)
  proof family_looks_alike(book.styles, outcome.styles, protected)
  book.styles = outcome.styles
  move_to_copies(edit book.stories, base.pages, outcome.copies)
  for name, copy_name in outcome.copies { sources[copy_name] = name }

  disputes =
    wishes.filter((name, _) => wanted.has(name)).values().flat_map(wish => wish.disputes.values())
  disputes + describe_copies(book, base.pages, outcome.copies)
}

// Makes home's changes to each style that a return would change or copy, and copies none. That
// alters other pages too, so `book` is only fit to have the pages lifted out of it again. Returns
// what the return will have to report.
pub fn keep_pending(
  edit book: Layout,
  sources: Sources,
  base: Layout,
  home: Styles,
  disputed: Disputed,
) -> Disputed {
  claim identical(book.stories, old book.stories)

  wishes = find_wishes(base.styles, book.styles, home, sources, disputed)
  (returning, _) = styles_in_use(book.stories, base.pages)
  wanted = with_ancestors(book.styles, returning.union(edited_at_home(base.styles, home, wishes)))
  var still_disputed = Disputed()
  for name, wish in wishes {
    if not wanted.has(name) { continue }
    book.styles[name].settings = wish.settings
    for property, _ in wish.disputes { still_disputed.add((name, property)) }
  }

  still_disputed
}

fn edited_at_home(base: Styles, home: Styles, wishes: Map<Text, Wish>) -> Set<Text> {
  Set.of(home.keys().filter(name => wishes.has(name) or not base.has(name)))
}

fn describe_copies(book: Layout, pages: Map<Int, Text>, copies: Map<Text, Text>) -> List<Text> {
  (returned, _) = styles_in_use(book.stories, pages)
  in_use = with_ancestors(book.styles, returned)
  copies.map((name, copy_name) => {
    fate = if in_use.has(copy_name) {
      "the returned pages have their own version, {word(copy_name)}"
    } else {
      "home's version is kept as {word(copy_name)}, which no box uses"
    }

    "style {word(name)} stays as it is, and {fate}"
  })
}

// Returns a wish for each style that was changed at home, unless the master has that change too.
// Another return may have moved these pages to a copy of it meanwhile, so each such copy gets a
// wish too.
fn find_wishes(
  base: Styles,
  master: Styles,
  home: Styles,
  sources: Sources,
  disputed: Disputed,
) -> Map<Text, Wish> {
  var wishes = Map<Text, Wish>()
  for name, original in names_at_checkout(base, sources) {
    was = base[original]
    theirs = master[name].settings
    mine = home[original].settings
    settings = merge_settings(was.settings, theirs, mine)
    if settings != theirs {
      earlier = Property.all.filter(property => disputed.has((original, property)))
      wishes[name] = Wish {
        settings,
        disputes: disputes_in(name, was.settings, theirs, mine, earlier),
      }
    }
  }

  wishes
}

// Returns the master's names for the styles that were changed at home, with those of their copies.
pub fn changed_at_home(base: Styles, home: Styles, sources: Sources) -> Set<Text> {
  changed = names_at_checkout(base, sources)
    .filter((_, original) => home[original].settings != base[original].settings)
  Set.of(changed.keys())
}

// Maps each style that was checked out, and each copy that's been made of it since, to that style.
fn names_at_checkout(base: Styles, sources: Sources) -> Map<Text, Text> {
  var originals = Map.of(base.keys(), name => (name, name))
  for name, source in sources {
    if not base.has(name) and originals.get(source) is some(original) { originals[name] = original }
  }

  originals
}

// Gives each box that was added at home the copy of its style that its page has moved to since the
// checkout, if there is one. `stories` already has the returned boxes.
pub fn follow_pages(
  edit stories: Map<Text, Story>,
  base: Layout,
  master: Layout,
  sources: Sources,
) {
  claim keeps_other_boxes(old stories, stories, base.pages)
  claim every name: Text { stories.get(name)?.text == (old stories).get(name)?.text }

  copies = copies_on_pages(base, master, sources)
  for _, edit story in stories {
    for edit box in story.chain {
      is_from_home = box.number >= master.next_number and base.pages.has(box.page)
      if is_from_home and copies.get((box.page, box.style)) is some(name) { box.style = name }
    }
  }
}

// By page and style, the copy that the master has given to every box there that had the style at
// the checkout, apart from those that it removed.
fn copies_on_pages(base: Layout, master: Layout, sources: Sources) -> Map<(Int, Text), Text> {
  in_master = by_number(master.boxes())
  var given = Map<(Int, Text), Set<Text>>()
  for box in base.boxes() {
    now = in_master.get(box.number) else continue
    given.get_or_insert((box.page, box.style), Set()).add(now.style)
  }

  originals = names_at_checkout(base.styles, sources)
  var copies = Map<(Int, Text), Text>()
  for (page, style), names in given {
    [name] = names.keys() else continue
    if name != style and originals.get(name) == style { copies[(page, style)] = name }
  }

  copies
}

// Returns the styles of the boxes on these pages, and those of the boxes on other pages.
fn styles_in_use(stories: Map<Text, Story>, pages: Map<Int, Text>) -> (Set<Text>, Set<Text>) {
  claim every _, story in stories {
    every box in story.chain { pages.has(box.page) or result.1.has(box.style) }
  }

  var on_pages = Set<Text>(), elsewhere = Set<Text>()
  for _, story in stories {
    for box in story.chain {
      if pages.has(box.page) { on_pages.add(box.style) } else { elsewhere.add(box.style) }
    }
  }

  (on_pages, elsewhere)
}

fn move_to_copies(edit stories: Map<Text, Story>, pages: Map<Int, Text>, copies: Map<Text, Text>) {
  claim keeps_other_boxes(old stories, stories, pages)

  for _, edit story in stories {
    for edit box in story.chain {
      if pages.has(box.page) and copies.get(box.style) is some(name) { box.style = name }
    }
  }
}

// Nothing changes but the styles of boxes on `pages`.
pub spec fn keeps_other_boxes(
  before: Map<Text, Story>,
  after: Map<Text, Story>,
  pages: Map<Int, Text>,
) -> Bool {
  after.size == before.size and every at in 0..before.size {
    after.key_at(at) == before.key_at(at)
      and keeps_others(before.value_at(at), after.value_at(at), pages)
  }
}

pub spec fn keeps_others(before: Story, after: Story, pages: Map<Int, Text>) -> Bool {
  after.text == before.text
    and after.chain.size == before.chain.size
    and every at, box in before.chain { is_restyled(box, after.chain[at], pages) }
}

pub spec fn is_restyled(before: TextBox, after: TextBox, pages: Map<Int, Text>) -> Bool {
  after.number == before.number
    and after.page == before.page
    and after.capacity == before.capacity
    and (pages.has(before.page) or after.style == before.style)
}

// Changes or copies each style in `wanted` that has a wish, or whose parent was copied. Those in
// `protected` are left as they are.
fn grant(
  before: Styles,
  wishes: Map<Text, Wish>,
  wanted: Set<Text>,
  protected: Set<Text>,
) -> Outcome {
  claim every name, style in before {
    if protected.has(name) {
      result.styles.has(name) and identical(result.styles[name], style)
    }
  }

  taken = Set.of(before.keys())
  var after = Styles(), copies = Map<Text, Text>()
  for name, style in before {
    invariant every other, was in before {
      if protected.has(other) and not _rest.has(other) {
        after.has(other) and identical(after[other], was)
      }
    }

    after[name] = style
    if not wanted.has(name) { continue }

    wish = wishes.get(name)
    changed = Style {
      parent: style.parent.map(parent => copies.get(parent) else parent),
      settings: wish?.settings else style.settings,
    }

    if changed == style { continue }
    is_disputed = wish is some(asked) and not asked.disputes.is_empty()
    if protected.has(name) or is_disputed {
      // The copy comes straight after its original, and so before any child that moves to it.
      copy_name = spare_name(name, taken)
      after[copy_name] = changed
      copies[name] = copy_name
    } else {
      after[name] = changed
    }
  }

  Outcome { styles: after, copies }
}

// Parents come first, so one pass from the end reaches every ancestor.
fn with_ancestors(styles: Styles, take names: Set<Text>) -> Set<Text> {
  require parents_come_first(styles)

  claim every name in old names { result.has(name) }
  claim every name, style in styles {
    if result.has(name) and style.parent is some(parent) { result.has(parent) }
  }

  for at in reverse 0..styles.size {
    if names.has(styles.key_at(at)) and styles.value_at(at).parent is some(parent) {
      names.add(parent)
    }
  }

  names
}

fn merge_settings(base: Settings, master: Settings, home: Settings) -> Settings {
  var merged = Settings()
  for property in Property.all {
    if pick<Text?>(base.get(property), master.get(property), home.get(property)) is some(value) {
      merged[property] = value
    }
  }

  merged
}

// The master had already changed the properties in `earlier` when the checkout was refreshed.
fn disputes_in(
  name: Str,
  base: Settings,
  master: Settings,
  home: Settings,
  earlier: [Property],
) -> Map<Property, Text> {
  var lines = Map<Property, Text>()
  for property in Property.all {
    (was, theirs, mine) = (base.get(property), master.get(property), home.get(property))
    master_changed_it = theirs != was or earlier.has(property)
    if not master_changed_it or mine == was or mine == theirs { continue }
    values =
      "{theirs.map(word) else "unset"} in the master and {mine.map(word) else "unset"} at home"
    lines[property] = "conflict: style {word(name)}'s {property.name} is {values}, so both are kept"
  }

  lines
}

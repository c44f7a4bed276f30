// Brings home's style changes to the returned pages, and to no others.
//
// A style that no other page depends on is changed where it is. Any other is copied, and the
// returned pages move to the copy. The styles that they inherit through are copied with it, since
// none of the master's ever gets another parent.
import ./checkout { Disputed }
import ./home_styles { Heirs, HomeStyles, Version }
import ./layout { Layout, Story, TextBox, by_number, keeps_other_boxes, styles_in_use }
import ./renumber { spare_name }
import ./script { word }
import ./styles {
  Property, Settings, Sources, Style, Styles, looks_alike, untouched_look_alike, with_ancestors,
}
import ./three_way { pick }

// What a version of a style should become on the returned pages. There's a line in `disputes` for
// each property to which the master gave a different new value.
data Wish {
  version: Version,
  parent: Version?,
  settings: Settings,
  disputes: Map<Property, Text> = Map(),
  // Whether changing the style itself would reach one that inherited only other versions at home.
  would_spread: Bool = false,
}

// The wishes for each of the book's styles.
type Wishes = Map<Text, List<Wish>>

// `copies` has the name of the copy for each version that needed one.
data Outcome { styles: Styles, copies: Map<Version, Text> }

// `book` already has the returned boxes and home's new styles. Returns notes for the user.
pub fn reconcile(
  edit book: Layout,
  edit sources: Sources,
  base: Layout,
  home: HomeStyles,
) -> List<Text> {
  // A box on a page that stayed is left alone, and its text looks as it did.
  claim keeps_other_boxes(old book.stories, book.stories, base.pages)
  claim every _, story in old book.stories {
    every box in story.chain {
      if not base.pages.has(box.page) and (old book.styles).has(box.style) {
        looks_alike(old book.styles, book.styles, box.style)
      }
    }
  }

  claim only_moves(home.added, old book.styles, book.styles)

  wishes = find_wishes(book, base.pages, home)
  (_, staying) = styles_in_use(book.stories, base.pages)
  protected = with_ancestors(book.styles, staying)
  disputed = wishes.filter((_, asked) => asked.any(wish => not wish.disputes.is_empty()))

  kept = Set.of(disputed.keys()).union(protected)
  outcome = grant(book.styles, wishes, kept, home.added)
  proof untouched_look_alike(book.styles, outcome.styles, protected)
  book.styles = outcome.styles
  move_to_copies(edit book.stories, base.pages, home, outcome.copies)
  for copy_name, name in with_copies(home.copies, outcome) { sources[copy_name] = name }

  disputes = disputed.values().flat_map(asked => asked.flat_map(wish => wish.disputes.values()))
  Set.of(disputes).keys() + describe_copies(book, base.pages, outcome.sources())
}

// What a refresh leaves for the return to report and to record, and its own notes for the user.
pub data Pending { disputed: Disputed, copies: Sources, notes: List<Text> }

// Makes home's changes to each style that a return would change or copy, and copies one only to
// keep its versions apart. That alters other pages too, so `book` is only fit to have the pages
// lifted out of it again.
pub fn keep_pending(edit book: Layout, pages: Map<Int, Text>, home: HomeStyles) -> Pending {
  claim keeps_other_boxes(old book.stories, book.stories, pages)

  wishes = find_wishes(book, pages, home)
  outcome = grant(book.styles, wishes, protected: Set(), added: home.added)
  book.styles = outcome.styles
  move_to_copies(edit book.stories, pages, home, outcome.copies)

  var disputed = Disputed(), settled = Set<Text>()
  for name, asked in wishes {
    for wish in asked {
      for property, line in wish.disputes {
        if outcome.copies.has(wish.version) {
          settled.add(line)
        } else {
          disputed.add((name, property))
        }
      }
    }
  }

  notes = settled.keys() + describe_copies(book, pages, outcome.sources())
  Pending { disputed, copies: with_copies(home.copies, outcome), notes }
}

fn with_copies(take sources: Sources, outcome: Outcome) -> Sources {
  for copy_name, name in outcome.sources() { sources[copy_name] = name }
  sources
}

fn Outcome.sources(self) -> Sources {
  Map.of_pairs(@copies.map((version, copy_name) => (copy_name, version.style)))
}

fn describe_copies(book: Layout, pages: Map<Int, Text>, copies: Sources) -> List<Text> {
  (returned, _) = styles_in_use(book.stories, pages)
  in_use = with_ancestors(book.styles, returned)
  copies.map((copy_name, name) => {
    fate = if in_use.has(copy_name) {
      "the returned pages have their own version, {word(copy_name)}"
    } else {
      "home's version is kept as {word(copy_name)}, which no box uses"
    }

    "style {word(name)} stays as it is, and {fate}"
  })
}

// Returns a wish for each version that the pages use or that home edited, and for their ancestors.
fn find_wishes(book: Layout, pages: Map<Int, Text>, home: HomeStyles) -> Wishes {
  var wanted = Set<Version>()
  for _, story in book.stories {
    for box in story.chain {
      if pages.has(box.page) { wanted.add(home.version_for(box)) }
    }
  }

  for name, in_book in home.names_in_book {
    version = Version { style: in_book, counterpart: name }
    is_changed = wish_for(version, book.styles, home).settings != book.styles[in_book].settings
    if is_changed or not home.base.has(name) { wanted.add(version) }
  }

  heirs = home.heirs(book.styles)

  // Conflicts are reported in the order of these keys.
  var wishes: Wishes = Map.of(home.counterparts.keys(), name => (name, []))
  for _, name in reverse book.styles.keys() {
    all = Map.of(home.versions(name), version => (version, wish_for(version, book.styles, home)))
    asked = all.values()
      .filter(wish => wanted.has(wish.version))
      .map(wish => Wish { ..wish, would_spread: would_spread(wish, all, heirs[name]) })
    wanted.extend(asked.filter_map(wish => wish.parent))
    wishes[name] = asked
  }

  wishes
}

// An heir takes no harm if home made the same changes to a version that it did inherit from.
fn would_spread(wish: Wish, all: Map<Version, Wish>, heirs: Heirs) -> Bool {
  heirs.any(inherited => inherited.all(version => all[version].settings != wish.settings))
}

fn wish_for(version: Version, book: Styles, home: HomeStyles) -> Wish {
  theirs = book[version.style].settings
  var wish = Wish { version, parent: home.parent_of(version, book), settings: theirs }
  if version.counterpart is some(at_home) and home.base.get(at_home) is some(was) {
    mine = home.work[at_home].settings
    earlier = Property.all.filter(property => home.disputed.has((at_home, property)))
    wish.settings = merge_settings(was.settings, theirs, mine)
    wish.disputes = disputes_in(version.style, was.settings, theirs, mine, earlier)
  }

  wish
}

// Gives each box that was added at home the copy of its style that its page has moved to since the
// checkout, if there is one. `stories` already has the returned boxes.
pub fn follow_pages(
  edit stories: Map<Text, Story>,
  base: Layout,
  master: Layout,
  home: HomeStyles,
) {
  claim keeps_other_boxes(old stories, stories, base.pages)

  copies = copies_on_pages(master, home)
  for _, edit story in stories {
    for edit box in story.chain {
      is_from_home = box.number >= master.next_number and base.pages.has(box.page)
      if is_from_home and copies.get((box.page, home.box_styles[box.number])) is some(name) {
        box.style = name
      }
    }
  }
}

// By page and style, the copy that the master has given to every box there that had the style at
// the checkout, apart from those that it removed.
fn copies_on_pages(master: Layout, home: HomeStyles) -> Map<(Int, Text), Text> {
  in_master = by_number(master.boxes())
  var given = Map<(Int, Text), Set<Text>>()
  for box in home.base_boxes {
    now = in_master.get(box.number) else continue
    given.get_or_insert((box.page, box.style), Set()).add(now.style)
  }

  var copies = Map<(Int, Text), Text>()
  for (page, style), names in given {
    [name] = names.keys() else continue
    if home.version(name, style).counterpart == style { copies[(page, style)] = name }
  }

  copies
}

fn move_to_copies(
  edit stories: Map<Text, Story>,
  pages: Map<Int, Text>,
  home: HomeStyles,
  copies: Map<Version, Text>,
) {
  claim keeps_other_boxes(old stories, stories, pages)

  for _, edit story in stories {
    for edit box in story.chain {
      if pages.has(box.page) and copies.get(home.version_for(box)) is some(name) {
        box.style = name
      }
    }
  }
}

// Every style is still there, and only those in `added` may have another parent.
pub spec fn only_moves(added: Set<Text>, before: Styles, after: Styles) -> Bool {
  every name, style in before {
    after.has(name) and (added.has(name) or after[name].parent == style.parent)
  }
}

// Changes or copies each style that's wished to differ, or whose parent was copied. Those in
// `protected` are left as they are, and only those in `added` can move to a parent's copy.
fn grant(before: Styles, wishes: Wishes, protected: Set<Text>, added: Set<Text>) -> Outcome {
  claim every name, style in before {
    if protected.has(name) {
      result.styles.has(name) and identical(result.styles[name], style)
    }
  }

  claim only_moves(added, before, result.styles)

  var taken = Set.of(before.keys())
  var after = Styles(), copies = Map<Version, Text>()
  for name, style in before {
    invariant every other, _ in before { taken.has(other) }
    invariant every other, was in before {
      if protected.has(other) and not _rest.has(other) {
        after.has(other) and identical(after[other], was)
      }
    }

    invariant every other, was in before {
      _rest.has(other)
        or (after.has(other) and (added.has(other) or after[other].parent == was.parent))
    }

    after[name] = style
    asked = wishes[name]
    changed = asked.map(wish => Style {
      parent: wish.parent.map(parent => copies.get(parent) else parent.style),
      settings: wish.settings,
    })

    // One version can have the style itself, and one that's unchanged comes first.
    if not protected.has(name) and not changed.has(style) {
      for at, wish in asked {
        if not wish.would_spread and (changed[at].parent == style.parent or added.has(name)) {
          after[name] = changed[at]
          break
        }
      }
    }

    var made = List<Text>()
    spec so_far = after
    for at, wish in asked {
      invariant every other, _ in before {
        taken.has(other) and not made.has(other) and identical(after.get(other), so_far.get(other))
      }

      if changed[at] == after[name] { continue }

      // The copy comes straight after its source, and so before any child that moves to it.
      copy_name: Text =
        made.first_where(it => after[it] == changed[at]) else spare_name(name, taken)
      taken.add(copy_name)
      made.push_unique(copy_name)
      after[copy_name] = changed[at]
      copies[wish.version] = copy_name
    }
  }

  Outcome { styles: after, copies }
}

fn merge_settings(base: Settings, master: Settings, home: Settings) -> Settings {
  var merged = Settings()
  for property in Property.all {
    if pick<Text?>(base.get(property), master.get(property), home.get(property)) is some(value) {
      merged[property] = value
    }
  }

  merged
}

// The master had already changed the properties in `earlier` when the checkout was refreshed.
fn disputes_in(
  name: Str,
  base: Settings,
  master: Settings,
  home: Settings,
  earlier: [Property],
) -> Map<Property, Text> {
  var lines = Map<Property, Text>()
  for property in Property.all {
    (was, theirs, mine) = (base.get(property), master.get(property), home.get(property))
    master_changed_it = theirs != was or earlier.has(property)
    if not master_changed_it or mine == was or mine == theirs { continue }
    values =
      "{theirs.map(word) else "unset"} in the master and {mine.map(word) else "unset"} at home"
    lines[property] = "conflict: style {word(name)}'s {property.name} is {values}, so both are kept"
  }

  lines
}

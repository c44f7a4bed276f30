// Brings home's style changes to the returned pages, and to no others.
//
// A style that no other page depends on is changed where it is. Any other is copied, and the
// returned pages move to the copy. The styles that they inherit through are copied with it, since
// none of the master's ever gets another parent.
import ./checkout { Disputed }
import ./home_styles { HomeStyles, Version }
import ./layout { Layout, Story, keeps_other_boxes, styles_in_use }
import ./renumber { spare_name }
import ./script { word }
import ./style_wishes { Wishes, find_wishes }
import ./styles { Sources, Style, Styles, looks_alike, untouched_look_alike, with_ancestors }

// `copies` has the name of the copy for each version that needed one.
data Outcome { styles: Styles, copies: Map<Version, Text> }

// `book` already has the returned boxes and home's new styles. Returns notes for the user.
pub fn reconcile(
  edit book: Layout,
  edit sources: Sources,
  base: Layout,
  home: HomeStyles,
) -> List<Text> {
  // A box on a page that stayed is left alone, and its text looks as it did.
  claim keeps_other_boxes(old book.stories, book.stories, base.pages)
  claim every _, story in old book.stories {
    every box in story.chain {
      if not base.pages.has(box.page) and (old book.styles).has(box.style) {
        looks_alike(old book.styles, book.styles, box.style)
      }
    }
  }

  claim only_moves(home.added, old book.styles, book.styles)

  wishes = find_wishes(book, base.pages, home)
  (_, staying) = styles_in_use(book.stories, base.pages)
  protected = with_ancestors(book.styles, staying)
  disputed = wishes.filter((_, asked) => asked.any(wish => not wish.disputes.is_empty()))

  kept = Set.of(disputed.keys()).union(protected)
  outcome = grant(book.styles, wishes, kept, home.added)
  proof untouched_look_alike(book.styles, outcome.styles, protected)
  book.styles = outcome.styles
  move_to_copies(edit book.stories, base.pages, home, outcome.copies)
  for copy_name, name in with_copies(home.copies, outcome) { sources[copy_name] = name }

  disputes = disputed.values().flat_map(asked => asked.flat_map(wish => wish.disputes.values()))
  Set.of(disputes).keys() + describe_copies(book, base.pages, outcome.sources())
}

// What a refresh leaves for the return to report and to record, and its own notes for the user.
pub data Pending { disputed: Disputed, copies: Sources, notes: List<Text> }

// Makes home's changes to each style that a return would change or copy, and copies one only to
// keep its versions apart. That alters other pages too, so `book` is only fit to have the pages
// lifted out of it again.
pub fn keep_pending(edit book: Layout, pages: Map<Int, Text>, home: HomeStyles) -> Pending {
  claim keeps_other_boxes(old book.stories, book.stories, pages)

  wishes = find_wishes(book, pages, home)
  outcome = grant(book.styles, wishes, protected: Set(), added: home.added)
  book.styles = outcome.styles
  move_to_copies(edit book.stories, pages, home, outcome.copies)

  var disputed = Disputed(), settled = Set<Text>()
  for name, asked in wishes {
    for wish in asked {
      for property, line in wish.disputes {
        if outcome.copies.has(wish.version) {
          settled.add(line)
        } else {
          disputed.add((name, property))
        }
      }
    }
  }

  notes = settled.keys() + describe_copies(book, pages, outcome.sources())
  Pending { disputed, copies: with_copies(home.copies, outcome), notes }
}

fn with_copies(take sources: Sources, outcome: Outcome) -> Sources {
  for copy_name, name in outcome.sources() { sources[copy_name] = name }
  sources
}

fn Outcome.sources(self) -> Sources {
  Map.of_pairs(@copies.map((version, copy_name) => (copy_name, version.style)))
}

fn describe_copies(book: Layout, pages: Map<Int, Text>, copies: Sources) -> List<Text> {
  (returned, _) = styles_in_use(book.stories, pages)
  in_use = with_ancestors(book.styles, returned)
  copies.map((copy_name, name) => {
    fate = if in_use.has(copy_name) {
      "the returned pages have their own version, {word(copy_name)}"
    } else {
      "home's version is kept as {word(copy_name)}, which no box uses"
    }

    "style {word(name)} stays as it is, and {fate}"
  })
}

fn move_to_copies(
  edit stories: Map<Text, Story>,
  pages: Map<Int, Text>,
  home: HomeStyles,
  copies: Map<Version, Text>,
) {
  claim keeps_other_boxes(old stories, stories, pages)

  for _, edit story in stories {
    for edit box in story.chain {
      if pages.has(box.page) and copies.get(home.version_for(box)) is some(name) {
        box.style = name
      }
    }
  }
}

// Every style is still there, and only those in `added` may have another parent.
pub spec fn only_moves(added: Set<Text>, before: Styles, after: Styles) -> Bool {
  every name, style in before {
    after.has(name) and (added.has(name) or after[name].parent == style.parent)
  }
}

// Changes or copies each style that's wished to differ, or whose parent was copied. Those in
// `protected` are left as they are, and only those in `added` can move to a parent's copy.
fn grant(before: Styles, wishes: Wishes, protected: Set<Text>, added: Set<Text>) -> Outcome {
  claim every name, style in before {
    if protected.has(name) {
      result.styles.has(name) and identical(result.styles[name], style)
    }
  }

  claim only_moves(added, before, result.styles)

  var taken = Set.of(before.keys())
  var after = Styles(), copies = Map<Version, Text>()
  for name, style in before {
    invariant every other, _ in before { taken.has(other) }
    invariant every other, was in before {
      if protected.has(other) and not _rest.has(other) {
        after.has(other) and identical(after[other], was)
      }
    }

    invariant every other, was in before {
      _rest.has(other)
        or (after.has(other) and (added.has(other) or after[other].parent == was.parent))
    }

    after[name] = style
    asked = wishes[name]
    changed = asked.map(wish => Style {
      parent: wish.parent.map(parent => copies.get(parent) else parent.style),
      settings: wish.settings,
    })

    // One version can have the style itself, and one that's unchanged comes first.
    if not protected.has(name) and not changed.has(style) {
      for at, wish in asked {
        if not wish.would_spread and (changed[at].parent == style.parent or added.has(name)) {
          after[name] = changed[at]
          break
        }
      }
    }

    var made = List<Text>()
    spec so_far = after
    for at, wish in asked {
      invariant every other, _ in before {
        taken.has(other) and not made.has(other) and identical(after.get(other), so_far.get(other))
      }

      if changed[at] == after[name] { continue }

      // The copy comes straight after its source, and so before any child that moves to it.
      copy_name: Text =
        made.first_where(it => after[it] == changed[at]) else spare_name(name, taken)
      taken.add(copy_name)
      made.push_unique(copy_name)
      after[copy_name] = changed[at]
      copies[wish.version] = copy_name
    }
  }

  Outcome { styles: after, copies }
}

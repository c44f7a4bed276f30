// Brings home's style changes to the returned pages, and to no others.
//
// A style that no other page depends on is changed where it is. Any other is copied, and the
// returned pages move to the copy. So do the styles that they inherit through.
import ./layout { Layout }
import ./renumber { spare_name }
import ./script { word }
import ./styles { Property, Settings, Style, Styles }
import ./three_way { clashes, pick }

// What a style should become on the returned pages. `is_disputed` means that the master gave one of
// its properties a different new value.
data Wish { settings: Settings, is_disputed: Bool }

// `copies` has the name of each copy, by the name of its original.
data Outcome { styles: Styles, copies: Map<Text, Text> }

// `book` already has the returned boxes and home's new styles. Returns notes for the user.
pub fn reconcile(edit book: Layout, base: Layout, home: Styles) -> List<Text> {
  var notes = List<Text>(), wishes = Map<Text, Wish>(), wanted = Set<Text>()
  for name, style in home {
    was = base.styles.get(name) else {
      wanted.add(name)
      continue
    }

    now = book.styles[name].settings
    disputes = disputes_in(name, was.settings, now, style.settings)
    notes.extend(disputes)
    settings = merge_settings(was.settings, now, style.settings)
    if settings == now { continue }
    wishes[name] = Wish { settings, is_disputed: not disputes.is_empty() }
    wanted.add(name)
  }

  var staying = Set<Text>()
  for box in book.boxes() {
    if base.pages.has(box.page) { wanted.add(box.style) } else { staying.add(box.style) }
  }

  outcome = grant(
    book.styles,
    wishes,
    with_ancestors(book.styles, wanted),
    with_ancestors(book.styles, staying),
  )
  book.styles = outcome.styles
  for _, edit story in book.stories {
    for edit box in story.chain {
      if base.pages.has(box.page) and outcome.copies.get(box.style) is some(name) {
        box.style = name
      }
    }
  }

  notes + outcome.copies.map((name, copy_name) => {
    "style {word(name)} stays as it is, and the returned pages have their own version, {word(copy_name)}"
  })
}

// Changes or copies each style in `wanted` that has a wish, or whose parent was copied. Those in
// `protected` are left as they are.
fn grant(
  before: Styles,
  wishes: Map<Text, Wish>,
  wanted: Set<Text>,
  protected: Set<Text>,
) -> Outcome {
  taken = Set.of(before.keys())
  var after = Styles(), copies = Map<Text, Text>()
  for name, style in before {
    after[name] = style
    if not wanted.has(name) { continue }

    wish = wishes.get(name)
    changed = Style {
      parent: style.parent.map(parent => copies.get(parent) else parent),
      settings: wish?.settings else style.settings,
    }

    if changed == style { continue }
    if protected.has(name) or wish?.is_disputed == true {
      // The copy comes straight after its original, and so before any child that moves to it.
      copy_name = spare_name(name, taken)
      after[copy_name] = changed
      copies[name] = copy_name
    } else {
      after[name] = changed
    }
  }

  Outcome { styles: after, copies }
}

fn with_ancestors(styles: Styles, take names: Set<Text>) -> Set<Text> {
  for at in reverse 0..styles.size {
    if names.has(styles.key_at(at)) and styles.value_at(at).parent is some(parent) {
      names.add(parent)
    }
  }

  names
}

fn merge_settings(base: Settings, master: Settings, home: Settings) -> Settings {
  var merged = Settings()
  for property in Property.all {
    if pick<Text?>(base.get(property), master.get(property), home.get(property)) is some(value) {
      merged[property] = value
    }
  }

  merged
}

fn disputes_in(name: Str, base: Settings, master: Settings, home: Settings) -> List<Text> {
  Property.all.filter_map(property => {
    theirs = master.get(property)
    mine = home.get(property)
    if not clashes(base.get(property), theirs, mine) { return none }
    values =
      "{theirs.map(word) else "unset"} in the master and {mine.map(word) else "unset"} at home"
    "conflict: style {word(name)}'s {property.name} is {values}, so both are kept"
  })
}

// What home did to the styles, and which of the book's styles that concerns.
import ./checkout { Checkout, Disputed }
import ./layout { Layout, TextBox }
import ./renumber { new_number }
import ./restyle { Sources }
import ./styles { Names, Styles }

// For each of the book's styles, those of the checkout that it stands for.
type Originals = Map<Text, List<Text>>

// Styles have their names in the checkout here, unless a comment says otherwise.
pub data HomeStyles {
  base: Styles,
  work: Styles,
  disputed: Disputed,
  base_boxes: List<TextBox>,
  // The style that each box last had at home, by its number in the book.
  box_styles: Map<Int, Text>,
  names_in_book: Names,
  originals: Originals,
  // The book's styles that home's changes will be made to.
  changing: Set<Text>,
}

pub fn HomeStyles.new(master: Layout, sources: Sources, checkout: Checkout) -> HomeStyles {
  Checkout { base, work, disputed, .. } = checkout
  var originals: Originals = Map.of(base.styles.keys(), name => (name, [name]))
  add_copies(edit originals, sources)

  changing = Set.of(
    originals
      .filter((_, names) => {
        names.any(name => work.styles[name].settings != base.styles[name].settings)
      })
      .keys()
  )
  var notes = List<Text>()
  (_, names_in_book) =
    renumber.rename_styles(base.styles, master.styles, work.styles, changing, edit notes)
  for name, in_book in names_in_book {
    if not base.styles.has(name) { originals.get_or_insert(in_book, []).push(name) }
  }

  base_boxes = base.boxes()
  box_styles = Map.of(base_boxes + work.boxes(), box => {
    (new_number(box.number, base.next_number, master.next_number), box.style)
  })

  HomeStyles {
    base: base.styles,
    work: work.styles,
    disputed,
    base_boxes,
    box_styles,
    names_in_book,
    originals,
    changing,
  }
}

// A copy that's been made since the checkout stands for whatever its source does.
fn add_copies(edit originals: Originals, sources: Sources) {
  for name, source in sources {
    if not originals.has(name) and originals.get(source) is some(names) { originals[name] = names }
  }
}

// One of the book's styles, and the checkout's style whose changes it's to get, if any.
pub type Version = (Text, Text?)

pub fn HomeStyles.versions(self, name: Text) -> List<Version> {
  originals = @originals.get(name) else return [(name, none)]
  originals.map(original => (name, some(original)))
}

// Returns the version of the book's style for a box or a child that had `at_home` in the checkout.
pub fn HomeStyles.version(self, name: Text, at_home: Text?) -> Version {
  originals = @originals.get(name) else return (name, none)
  (
    name,
    if at_home is some(original) and originals.has(original) { original } else { originals[0] },
  )
}

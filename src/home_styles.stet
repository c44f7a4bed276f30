// What home did to the styles, and which of the book's styles that concerns.
import ./checkout { Checkout, Disputed }
import ./layout { Layout, TextBox, styles_in_use }
import ./matching { Counterparts, Matches }
import ./renumber { new_number }
import ./styles { Names, Sources, Styles, name_in, with_ancestors }

// Styles have their names in the checkout here, unless a comment says otherwise.
pub data HomeStyles {
  base: Styles,
  work: Styles,
  disputed: Disputed,
  base_boxes: List<TextBox>,
  // The style that each box last had at home, by its number in the book.
  box_styles: Map<Int, Text>,
  names_in_book: Names,
  counterparts: Counterparts,
  // The book's styles that home's changes will be made to.
  changing: Set<Text>,
  // The styles that the book is to gain, with their names and their parents' names there.
  added: Styles,
  // Those of them that a refresh made, and their sources' names in the book.
  copies: Sources,
}

pub fn HomeStyles.new(master: Layout, checkout: Checkout, matches: Matches) -> HomeStyles {
  claim identical(result.base, checkout.base.styles)
    and identical(result.work, checkout.work.styles)
  claim every name: Text {
    result.names_in_book.has(name) == checkout.work.styles.has(name)
  }

  claim every name, now in result.names_in_book {
    now == name_in(matches.names_in_book, name) or not checkout.base.styles.has(name)
  }

  claim every name, _ in result.added { not master.styles.has(name) }
  claim every name, _ in result.added {
    any _, now in result.names_in_book { now == name }
  }

  Checkout { base, work, disputed, .. } = checkout
  var counterparts = with_used_first(matches.counterparts, work)
  changing = styles_to_change(counterparts, base.styles, work.styles)
  (renamed, names_in_book) =
    renumber.rename_styles(base.styles, master.styles, work.styles, changing, matches.names_in_book)
  for name, in_book in names_in_book {
    if not base.styles.has(name) { counterparts.get_or_insert(in_book, []).push(name) }
  }

  added = renamed.filter((name, _) => not master.styles.has(name))
  copies: Sources = Map.of_pairs(
    checkout.copies.map((name, source) => (names_in_book[name], names_in_book[source]))
  ).filter((name, _) => added.has(name))
  base_boxes = base.boxes()
  box_styles = Map.of(base_boxes + work.boxes(), box => {
    (new_number(box.number, base.next_number, master.next_number), box.style)
  })

  HomeStyles {
    base: base.styles,
    work: work.styles,
    disputed,
    base_boxes,
    box_styles,
    names_in_book,
    counterparts,
    changing,
    added,
    copies,
  }
}

// A box that home doesn't know goes by its style's first counterpart, which had better be one that
// its neighbors use.
fn with_used_first(take counterparts: Counterparts, work: Layout) -> Counterparts {
  (on_pages, _) = styles_in_use(work.stories, work.pages)
  in_use = with_ancestors(work.styles, on_pages)
  for _, edit names in counterparts { names.sort_by(name => not in_use.has(name)) }
  counterparts
}

// Returns the book's styles that home's changes will be made to.
fn styles_to_change(counterparts: Counterparts, base: Styles, work: Styles) -> Set<Text> {
  changing =
    counterparts.filter((_, names) => names.any(name => work[name].settings != base[name].settings))
  Set.of(changing.keys())
}

// Returns a line for each style that home added, and that has to have another name in the book.
pub fn HomeStyles.notes_on_names(self) -> List<Text> {
  @names_in_book
    .filter((name, in_book) => not @base.has(name) and in_book != name)
    .map((name, in_book) => renumber.note_on_name("style", name, in_book))
}

// One of the book's styles, with the changes that home made to one of its counterparts. So a style
// that a fold joined has several versions. One that home doesn't know has one, with no counterpart.
pub data Version { style: Text, counterpart: Text? = none }

pub fn HomeStyles.versions(self, style: Text) -> List<Version> {
  names = @counterparts.get(style) else return [Version { style }]
  names.map(name => Version { style, counterpart: name })
}

// Returns the version of the book's style for a box or a child that had `at_home` in the checkout.
pub fn HomeStyles.version(self, style: Text, at_home: Text?) -> Version {
  names = @counterparts.get(style) else return Version { style }
  counterpart = if at_home is some(name) and names.has(name) { name } else { names[0] }
  Version { style, counterpart }
}

// Returns the version that one of the book's boxes is to have.
pub fn HomeStyles.version_for(self, box: TextBox) -> Version {
  @version(box.style, @box_styles.get(box.number))
}

// Returns the version of its parent in the book that this version inherits from.
pub fn HomeStyles.parent_of(self, version: Version, book: Styles) -> Version? {
  parent_at_home: Text? = if version.counterpart is some(name) { @work[name].parent } else { none }
  book[version.style].parent.map(parent => @version(parent, parent_at_home))
}

// For each style that inherits from a given one, the versions of that one which it inherited from
// at home. There can be several if a fold joined the heir too.
pub type Heirs = Set<List<Version>>

// Returns the heirs of each of the book's styles, leaving out those that only one place has.
pub fn HomeStyles.heirs(self, book: Styles) -> Map<Text, Heirs> {
  var heirs = Map.of(book.keys(), name => (name, Heirs()))
  for _, name in reverse book.keys() {
    parent = book[name].parent else continue
    var below = copy heirs[name]
    if @counterparts.has(name) and not @added.has(name) { below.add(@versions(name)) }
    for versions in below {
      heirs[parent].add(versions.filter_map(version => @parent_of(version, book)))
    }
  }

  heirs
}

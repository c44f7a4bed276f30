// What home did to the styles, and which of the book's styles that concerns.
import ./checkout { Checkout, Disputed }
import ./layout { Layout, TextBox, styles_in_use }
import ./matching { Counterparts, Matches }
import ./renumber { new_number, note_on_name, spare_name }
import ./styles { Names, Sources, Style, Styles, name_in, with_ancestors }

// Styles have their names in the checkout here, unless a comment says otherwise.
pub data HomeStyles {
  base: Styles,
  work: Styles,
  disputed: Disputed,
  base_boxes: List<TextBox>,
  // The style that each box last had at home, by its number in the book.
  box_styles: Map<Int, Text>,
  names_in_book: Names,
  counterparts: Counterparts,
  // The styles that the book is to gain, with their names and their parents' names there.
  added: Styles,
  // Those of them that a refresh made, and their sources' names in the book.
  copies: Sources,
}

pub fn HomeStyles.new(master: Layout, checkout: Checkout, matches: Matches) -> HomeStyles {
  claim identical(result.base, checkout.base.styles)
    and identical(result.work, checkout.work.styles)
  claim every name: Text {
    result.names_in_book.has(name) == checkout.work.styles.has(name)
  }

  claim every name, _ in result.added {
    not master.styles.has(name) and any _, in_book in result.names_in_book { in_book == name }
  }

  // Only a new style can lose its name to one of the master's, and the book then gains it.
  claim every name, in_book in result.names_in_book {
    in_book == name_in(matches.names_in_book, name)
      or (not result.base.has(name) and master.styles.has(name) and result.added.has(in_book))
  }

  Checkout { base, work, disputed, .. } = checkout
  var counterparts = with_used_first(matches.counterparts, work)
  changing = styles_to_change(counterparts, base.styles, work.styles)
  (renamed, names_in_book) =
    rename_styles(base.styles, master.styles, work.styles, changing, matches.names_in_book)
  for name, in_book in names_in_book {
    if not base.styles.has(name) { counterparts.get_or_insert(in_book, []).push(name) }
  }

  added = renamed.filter((name, _) => not master.styles.has(name))
  copies: Sources = Map.of_pairs(
    checkout.copies.map((name, source) => (names_in_book[name], names_in_book[source]))
  ).filter((name, _) => added.has(name))

  HomeStyles {
    base: base.styles,
    work: work.styles,
    disputed,
    base_boxes: base.boxes(),
    box_styles: last_styles(base, master, work),
    names_in_book,
    counterparts,
    added,
    copies,
  }
}

// Returns the style that each box last had at home, by its number in the book.
fn last_styles(base: Layout, master: Layout, work: Layout) -> Map<Int, Text> {
  var found = Map<Int, Text>()
  for _, story in base.stories {
    for box in story.chain { found[box.number] = box.style }
  }

  for _, story in work.stories {
    for box in story.chain {
      found[new_number(box.number, base.next_number, master.next_number)] = box.style
    }
  }

  found
}

// A box that home doesn't know goes by its style's first counterpart, which had better be one that
// its neighbors use.
fn with_used_first(take counterparts: Counterparts, work: Layout) -> Counterparts {
  (on_pages, _) = styles_in_use(work.stories, work.pages)
  in_use = with_ancestors(work.styles, on_pages)
  for _, edit names in counterparts { names.sort_by(name => not in_use.has(name)) }
  counterparts
}

// Returns the book's styles that home's changes will be made to.
fn styles_to_change(counterparts: Counterparts, base: Styles, work: Styles) -> Set<Text> {
  changing =
    counterparts.filter((_, names) => names.any(name => work[name].settings != base[name].settings))
  Set.of(changing.keys())
}

// Returns home's styles under the names that they're to have in the book, and that name for each.
// `matched` has those of the styles that were checked out.
fn rename_styles(
  base: Styles,
  master: Styles,
  home: Styles,
  changing: Set<Text>,
  matched: Names,
) -> (Styles, Names) {
  claim every name, new_name in result.1 {
    new_name == name_in(matched, name)
      or (not base.has(name) and master.has(name) and not master.has(new_name))
  }

  claim every name: Text { result.1.has(name) == home.has(name) }
  claim every _, new_name in result.1 { result.0.has(new_name) }
  claim every name, _ in result.0 {
    any _, new_name in result.1 { new_name == name }
  }

  taken = Set.of(master.keys() + home.keys())
  var fitted = Styles(), new_names = Names()
  for name, style in home {
    moved = Style { ..style, parent: style.parent.map(parent => new_names[parent]) }

    // If both places added the very same style, they share it, unless the master's is to change.
    is_taken = not base.has(name)
      and master.get(name) is some(theirs)
      and (theirs != moved or changing.has(name))
    new_name: Text = if is_taken { spare_name(name, taken) } else { name_in(matched, name) }
    new_names[name] = new_name
    fitted[new_name] = moved
  }

  (fitted, new_names)
}

// Returns a line for each style that home added, and that has to have another name in the book.
pub fn HomeStyles.notes_on_names(self) -> List<Text> {
  @names_in_book
    .filter((name, in_book) => not @base.has(name) and in_book != name)
    .map((name, in_book) => note_on_name("style", name, in_book))
}

// One of the book's styles, with the changes that home made to one of its counterparts. So a style
// that a fold joined has several versions. One that home doesn't know has one, with no counterpart.
pub data Version { style: Text, counterpart: Text? = none }

pub fn HomeStyles.versions(self, style: Text) -> List<Version> {
  names = @counterparts.get(style) else return [Version { style }]
  names.map(name => Version { style, counterpart: name })
}

// Returns the version of the book's style for a box or a child that had `at_home` in the checkout.
pub fn HomeStyles.version(self, style: Text, at_home: Text?) -> Version {
  names = @counterparts.get(style) else return Version { style }
  counterpart = if at_home is some(name) and names.has(name) { name } else { names[0] }
  Version { style, counterpart }
}

// Returns the version that one of the book's boxes is to have.
pub fn HomeStyles.version_for(self, box: TextBox) -> Version {
  @version(box.style, @box_styles.get(box.number))
}

// Returns the version of its parent in the book that this version inherits from.
pub fn HomeStyles.parent_of(self, version: Version, book: Styles) -> Version? {
  parent_at_home: Text? = if version.counterpart is some(name) { @work[name].parent } else { none }
  book[version.style].parent.map(parent => @version(parent, parent_at_home))
}

// For each style that inherits from a given one, the versions of that one which it inherited from
// at home. There can be several if a fold joined the heir too.
pub type Heirs = Set<List<Version>>

// Returns the heirs of each of the book's styles, leaving out those that only one place has.
pub fn HomeStyles.heirs(self, book: Styles) -> Map<Text, Heirs> {
  var heirs = Map.of(book.keys(), name => (name, Heirs()))
  for _, name in reverse book.keys() {
    parent = book[name].parent else continue
    var below = copy heirs[name]
    if @counterparts.has(name) and not @added.has(name) { below.add(@versions(name)) }
    for versions in below {
      heirs[parent].add(versions.filter_map(version => @parent_of(version, book)))
    }
  }

  heirs
}

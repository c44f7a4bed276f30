// Works out what each style should become on the returned pages. restyle.stet decides which of
// those wishes take a copy.
import ./home_styles { Heirs, HomeStyles, Version }
import ./layout { Layout }
import ./styles { Property, Settings, Styles }
import ./three_way { pick }

// What a version of a style should become on the returned pages.
pub data Wish {
  version: Version,
  parent: Version?,
  settings: Settings,
  disputes: List<Dispute> = [],
  // Whether changing the style itself would reach one that inherited only other versions at home.
  would_spread: Bool = false,
}

// A property to which each place gave a different new value. One that was unset is none.
pub data Dispute { version: Version, property: Property, in_master: Text?, at_home: Text? }

// The wishes for each of the book's styles.
pub type Wishes = Map<Text, List<Wish>>

// Returns a wish for each version that the pages use or that home edited, and for their ancestors.
pub fn find_wishes(book: Layout, pages: Map<Int, Text>, home: HomeStyles) -> Wishes {
  var wanted = Set<Version>()
  for _, story in book.stories {
    for box in story.chain {
      if pages.has(box.page) { wanted.add(home.version_for(box)) }
    }
  }

  for name, in_book in home.names_in_book {
    version = Version { style: in_book, counterpart: name }
    is_changed = wish_for(version, book.styles, home).settings != book.styles[in_book].settings
    if is_changed or not home.base.has(name) { wanted.add(version) }
  }

  heirs = home.heirs(book.styles)

  // Disputes are reported in the order of these keys.
  var wishes: Wishes = Map.of(home.counterparts.keys(), name => (name, []))
  for _, name in reverse book.styles.keys() {
    all = Map.of(home.versions(name), version => (version, wish_for(version, book.styles, home)))
    asked = all.values()
      .filter(wish => wanted.has(wish.version))
      .map(wish => Wish { ..wish, would_spread: would_spread(wish, all, heirs[name]) })
    wanted.extend(asked.filter_map(wish => wish.parent))
    wishes[name] = asked
  }

  wishes
}

pub fn all_disputes(wishes: Wishes) -> List<Dispute> {
  var disputes = List<Dispute>()
  for _, asked in wishes {
    for wish in asked { disputes.extend(wish.disputes) }
  }

  disputes
}

// An heir takes no harm if home made the same changes to a version that it did inherit from.
fn would_spread(wish: Wish, all: Map<Version, Wish>, heirs: Heirs) -> Bool {
  heirs.any(inherited => inherited.all(version => all[version].settings != wish.settings))
}

fn wish_for(version: Version, book: Styles, home: HomeStyles) -> Wish {
  theirs = book[version.style].settings
  var wish = Wish { version, parent: home.parent_of(version, book), settings: theirs }
  if version.counterpart is some(at_home) and home.base.get(at_home) is some(was) {
    mine = home.work[at_home].settings
    earlier = Property.all.filter(property => home.disputed.has((at_home, property)))
    wish.settings = merge_settings(was.settings, theirs, mine)
    wish.disputes = disputes_in(version, was.settings, theirs, mine, earlier)
  }

  wish
}

fn merge_settings(base: Settings, master: Settings, home: Settings) -> Settings {
  var merged = Settings()
  for property in Property.all {
    if pick<Text?>(base.get(property), master.get(property), home.get(property)) is some(value) {
      merged[property] = value
    }
  }

  merged
}

// The master had already changed the properties in `earlier` when the checkout was refreshed.
fn disputes_in(
  version: Version,
  base: Settings,
  master: Settings,
  home: Settings,
  earlier: [Property],
) -> List<Dispute> {
  Property.all.filter_map(property => {
    (was, theirs, mine) = (base.get(property), master.get(property), home.get(property))
    master_changed_it = theirs != was or earlier.has(property)
    if not master_changed_it or mine == was or mine == theirs { return none }
    Dispute { version, property, in_master: theirs, at_home: mine }
  })
}

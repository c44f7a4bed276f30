// Folds each style into an earlier one of its family that has become just like it.
import ./layout { Layout, with_styles_renamed }
import ./restyle { Sources }
import ./styles { Names, Property, Style, Styles, name_in }

// `into` has the style that took each folded one's place, in the order of the folds.
pub data Folded { book: Layout, sources: Sources, into: Names }

// What the master remembers of one run of `fold`, for pages that were checked out before it.
// `sources` is as it was just before.
pub data Fold { sources: Sources, into: Names }

pub fn fold(book: Layout, sources: Sources) -> Folded {
  founders = find_founders(sources)
  (styles, into) = fold_styles(book.styles, founders)
  Folded {
    book: Layout { ..book, styles, stories: with_styles_renamed(book.stories, into) },
    // A copy's source may be gone, but its family's founder is never folded.
    sources: founders.filter((name, founder) => name != founder and not into.has(name)),
    into,
  }
}

// For each style that is a copy or has one, the style that started its family.
fn find_founders(sources: Sources) -> Names {
  var founders = Names()
  for name, source in sources {
    if not founders.has(source) { founders[source] = source }
    if not founders.has(name) { founders[name] = founders[source] }
  }

  founders
}

// Returns the styles that remain, and what each of the others was folded into. Parents come first,
// so a style's parent has been dealt with by the time that it's compared.
fn fold_styles(styles: Styles, founders: Names) -> (Styles, Names) {
  var kept = Styles(), into = Names(), first_with = Map<Likeness, Text>()
  for name, style in styles {
    moved = Style { ..style, parent: style.parent.map(parent => name_in(into, parent)) }
    key = likeness(name_in(founders, name), moved)
    if first_with.get(key) is some(earlier) {
      into[name] = earlier
    } else {
      first_with[key] = name
      kept[name] = moved
    }
  }

  (kept, into)
}

// A style's family, its parent, and its own value for each property.
type Likeness = (Text, Text?, List<Text?>)

fn likeness(founder: Text, style: Style) -> Likeness {
  (founder, style.parent, Property.all.map(property => style.settings.get(property)))
}

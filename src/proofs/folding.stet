// Why a fold keeps every look, and leaves nothing to fold.
part of folding

// No copy's source is itself a copy.
spec fn is_flat(sources: Sources) -> Bool {
  every _, source in sources { not sources.has(source) }
}

spec fn all_differ(styles: Styles, founders: Names) -> Bool {
  every name, style in styles {
    every other, rival in styles {
      name == other
        or likeness(name_in(founders, name), style) != likeness(name_in(founders, other), rival)
    }
  }
}

// How a fold leaves things.
pub spec fn is_settled(styles: Styles, sources: Sources) -> Bool {
  is_flat(sources) and all_differ(styles, sources)
}

// `now` sets what `was` did, and inherits from the style that took its parent's place.
spec fn stands_in(was: Style, now: Style?, into: Names) -> Bool {
  style = now else return false
  (if was.parent is some(parent) {
    style.parent == name_in(into, parent)
  } else {
    style.parent is none
  }) and every property: Property { style.settings.get(property) == was.settings.get(property) }
}

spec fn is_folded(before: Styles, after: Styles, into: Names) -> Bool {
  every name: Text {
    if before.get(name) is some(was) {
      stands_in(was, after.get(name_in(into, name)), into)
    } else {
      not after.has(name_in(into, name))
    }
  }
}

proof fn looks_are_kept(before: Styles, after: Styles, into: Names) {
  require is_folded(before, after, into)

  claim every name: Text { same_look(before, name, after, name_in(into, name)) } by {
    prove every property: Property {
      every levels: Int {
        inherited(after, name_in(into, name), property, levels)
          == inherited(before, name, property, levels)
      }
    } by {
      value_is_kept(before, after, into, name, property, levels)
    }
  }
}

proof fn value_is_kept(
  before: Styles,
  after: Styles,
  into: Names,
  name: Text,
  property: Property,
  levels: Int,
) {
  require is_folded(before, after, into)

  claim inherited(after, name_in(into, name), property, levels)
    == inherited(before, name, property, levels)

  if levels > 0 and before.get(name) is some(style) and style.parent is some(parent) {
    value_is_kept(before, after, into, parent, property, levels - 1)
  }
}

// Text styles. A style sets some properties itself, and inherits the rest from its parent.

pub table Property | expected: Str {
  font             | "a font's name"
  size             | "a number of points, such as 10 or 10.5"
  color            | "a color's name or code"
  weight           | "regular or bold"
  slant            | "upright or italic"
  align            | "left, center, right or justify"
}

pub fn Property.allows(self, value: Str) -> Bool {
  match self {
    :font | :color => not value.is_blank()
    :size => is_point_size(value)
    :weight => value is "regular" | "bold"
    :slant => value is "upright" | "italic"
    :align => value is "left" | "center" | "right" | "justify"
  }
}

fn is_point_size(value: Str) -> Bool {
  (whole, fraction) = value.cut('.')
  is_digits(whole) and is_digits(fraction else "0") and value.bytes.any(byte => byte is '1'..='9')
}

fn is_digits(text: Str) -> Bool {
  not text.is_empty() and text.bytes.all(byte => byte.is_digit())
}

pub type Settings = Map<Property, Text>

pub data Style { parent: Text? = none, settings: Settings = Map() }

// Styles by name. A parent comes before its children, so no style can inherit from itself.
pub type Styles = Map<Text, Style>

// Another style's name for each of some styles.
pub type Names = Map<Text, Text>

// A style that isn't listed stands for itself.
pub fn name_in(names: Names, name: Text) -> Text { names.get(name) else name }

// Each copy's source, which is the style that it was copied from. A style that isn't a copy is the
// founder of a family: itself, its copies, their copies and so on. A fold may remove a source, so
// it replaces every source with its family's founder.
pub type Sources = Map<Text, Text>

pub fn parents_come_first(styles: Styles) -> Bool {
  claim if result {
    every _, style in styles {
      if style.parent is some(parent) { styles.has(parent) }
    }
  }

  every at in 0..styles.size {
    if styles.value_at(at).parent is some(parent) {
      styles.position(parent) is some(parent_at) and parent_at < at
    } else {
      true
    }
  }
}

// Parents come first, so one pass from the end reaches every ancestor.
pub fn with_ancestors(styles: Styles, take names: Set<Text>) -> Set<Text> {
  require parents_come_first(styles)

  claim every name in old names { result.has(name) }
  claim every name, style in styles {
    if result.has(name) and style.parent is some(parent) { result.has(parent) }
  }

  for at in reverse 0..styles.size {
    if names.has(styles.key_at(at)) and styles.value_at(at).parent is some(parent) {
      names.add(parent)
    }
  }

  names
}

// Returns the master's styles, followed by those that only home has.
pub fn with_new_styles(master: Styles, home: Styles) -> Styles {
  claim if parents_come_first(master) {
    every name, _ in master { result.has(name) and looks_alike(master, result, name) }
  }

  claim every name, style in master { result.has(name) and identical(result[name], style) }
  claim every name, _ in home { result.has(name) }
  claim if every name, _ in home { master.has(name) } { identical(result, master) }

  known = Set.of(master.keys())
  var merged = copy master
  for name, style in home {
    invariant every other, was in master { merged.has(other) and identical(merged[other], was) }

    if not known.has(name) { merged[name] = style }
  }

  proof if parents_come_first(master) { untouched_look_alike(master, merged, known) }
  merged
}

// Returns the value that text in this style has, which comes from the nearest style that sets it.
pub fn setting(styles: Styles, name: Str, property: Property) -> Text? {
  claim result == inherited(styles, name, property, styles.size)

  var current: Text = name
  for level in 0..styles.size {
    invariant inherited(styles, current, property, styles.size - level)
      == inherited(styles, name, property, styles.size)

    style = try styles.get(current)
    if style.settings.get(property) is some(value) { return value }
    current = try style.parent
  }

  none
}

// The property's value, looking through at most `levels` styles.
pub spec fn inherited(styles: Styles, name: Text, property: Property, levels: Int) -> Text? {
  if levels <= 0 { return none }
  style = styles.get(name) else return none
  if style.settings.get(property) is some(value) { return value }
  parent = style.parent else return none
  inherited(styles, parent, property, levels - 1)
}

// Text in this style has the same font, size and so on in both.
pub spec fn looks_alike(before: Styles, after: Styles, name: Text) -> Bool {
  every property: Property {
    every levels: Int {
      inherited(after, name, property, levels) == inherited(before, name, property, levels)
    }
  }
}

// Each of these styles is left as it was, and has its parent among them too.
pub spec fn leaves_untouched(before: Styles, after: Styles, names: Set<Text>) -> Bool {
  every name, style in before {
    if names.has(name) {
      after.has(name)
        and identical(after[name], style)
        and if style.parent is some(parent) { names.has(parent) and before.has(parent) }
    }
  }
}

pub proof fn untouched_look_alike(before: Styles, after: Styles, names: Set<Text>) {
  require leaves_untouched(before, after, names)

  claim every name, _ in before {
    if names.has(name) { looks_alike(before, after, name) }
  } by {
    prove every property: Property {
      every levels: Int {
        inherited(after, name, property, levels) == inherited(before, name, property, levels)
      }
    } by {
      inherits_alike(before, after, names, name, property, levels)
    }
  }
}

proof fn inherits_alike(
  before: Styles,
  after: Styles,
  names: Set<Text>,
  name: Text,
  property: Property,
  levels: Int,
) {
  require leaves_untouched(before, after, names), names.has(name), before.has(name)

  claim inherited(after, name, property, levels) == inherited(before, name, property, levels)

  if levels > 0 and before[name].parent is some(parent) {
    inherits_alike(before, after, names, parent, property, levels - 1)
  }
}

// Returns all that decides how text in this style looks.
pub fn look(styles: Styles, name: Str) -> Settings {
  var settings = Settings()
  for property in Property.all {
    if setting(styles, name, property) is some(value) { settings[property] = value }
  }

  settings
}

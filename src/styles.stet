// Text styles. A style sets some properties itself, and inherits the rest from its parent.

pub table Property | expected: Str {
  font             | "a font's name"
  size             | "a number of points, such as 10 or 10.5"
  color            | "a color's name or code"
  weight           | "regular or bold"
  slant            | "upright or italic"
  align            | "left, center, right or justify"
}

pub fn Property.allows(self, value: Str) -> Bool {
  match self {
    :font | :color => not value.is_blank()
    :size => is_point_size(value)
    :weight => value is "regular" | "bold"
    :slant => value is "upright" | "italic"
    :align => value is "left" | "center" | "right" | "justify"
  }
}

fn is_point_size(value: Str) -> Bool {
  (whole, fraction) = value.cut('.')
  is_digits(whole) and is_digits(fraction else "0") and value.bytes.any(byte => byte is '1'..='9')
}

fn is_digits(text: Str) -> Bool {
  not text.is_empty() and text.bytes.all(byte => byte.is_digit())
}

pub type Settings = Map<Property, Text>

pub data Style { parent: Text? = none, settings: Settings = Map() }

// Styles by name. A parent comes before its children, so no style can inherit from itself.
pub type Styles = Map<Text, Style>

pub fn parents_come_first(styles: Styles) -> Bool {
  var seen = Set<Text>()
  for name, style in styles {
    if style.parent is some(parent) and not seen.has(parent) { return false }
    seen.add(name)
  }

  true
}

// Returns the value that text in this style has, which comes from the nearest style that sets it.
pub fn setting(styles: Styles, name: Str, property: Property) -> Text? {
  var current: Text = name
  for _ in 0..styles.size {
    style = try styles.get(current)
    if style.settings.get(property) is some(value) { return value }
    current = try style.parent
  }

  none
}

// Returns all that decides how text in this style looks.
pub fn look(styles: Styles, name: Str) -> Settings {
  var settings = Settings()
  for property in Property.all {
    if setting(styles, name, property) is some(value) { settings[property] = value }
  }

  settings
}

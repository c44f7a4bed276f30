// How edits are written, on a command line or in a script.
import scan
import ./edits { BadEdit, Edit, Place, SettingChange }
import ./layout { Capacity }
import ./script { word }
import ./styles { Property }

table Verb       | operands: Str {
  add_page       | "PAGE TITLE"
  add_style      | "STYLE [from PARENT] [PROPERTY=VALUE]..."
  add_story      | "STORY TEXT"
  add_box        | "STORY PAGE CHARACTERS STYLE [before BOX | after BOX]"
  add_picture    | "PAGE FILE"
  set_title      | "PAGE TITLE"
  set_style      | "STYLE PROPERTY=VALUE..."
  set_text       | "STORY TEXT"
  append_text    | "STORY TEXT"
  resize_box     | "BOX CHARACTERS"
  restyle_box    | "BOX STYLE"
  set_picture    | "PICTURE FILE"
  remove_story   | "STORY"
  remove_box     | "BOX"
  remove_picture | "PICTURE"
}

fn Verb.spelling(self) -> Text { @name.replace("_", "-") }

fn Verb.usage(self) -> Text { "{@spelling()} {@operands}" }

// Lists every edit, one on each line.
pub fn usage() -> Text { Verb.all.map(verb => "  {verb.usage()}").join("\n") }

pub fn parse(words: [Text]) -> Edit {
  first = words.first() else fail BadEdit { message: "expected one of these edits:\n{usage()}" }
  verb = Verb.all.first_where(verb => verb.spelling() == first)
    else fail BadEdit { message: "{word(first)} isn't one of these edits:\n{usage()}" }
  match (verb, words[1..]) {
    (:add_page, [page, title]) => :add_page(number(page), title)
    (:add_style, [name, "from", parent, ..]) => :add_style(name, parent, settings(words[4..]))
    (:add_style, [name, ..]) => :add_style(name, none, settings(words[2..]))
    (:add_story, [name, text]) => :add_story(name, text)
    (:add_box, [story, page, size, style, ..]) => {
      :add_box(story, number(page), capacity(size), style, place(words[5..]))
    }
    (:add_picture, [page, file]) => :add_picture(number(page), file)
    (:set_title, [page, title]) => :set_title(number(page), title)
    (:set_style, [name, _, ..]) => :set_style(name, settings(words[2..]))
    (:set_text, [story, text]) => :set_text(story, text)
    (:append_text, [story, text]) => :append_text(story, text)
    (:resize_box, [box, size]) => :resize_box(number(box), capacity(size))
    (:restyle_box, [box, style]) => :restyle_box(number(box), style)
    (:set_picture, [picture, file]) => :set_picture(number(picture), file)
    (:remove_story, [name]) => :remove_story(name)
    (:remove_box, [box]) => :remove_box(number(box))
    (:remove_picture, [picture]) => :remove_picture(number(picture))
    else => fail BadEdit { message: "expected {verb.usage()}" }
  }
}

// Passes each of a script's edits to `handle`, and adds the line's number to any failure.
pub fn each_edit(source: Str, handle: fn(Edit) fails BadEdit) {
  lines = script.lines(source) catch scan.ParseError(e) {
    fail BadEdit { message: "line {e.line}: {e.message}" }
  }

  for line in lines {
    handle(parse(line.words)) catch e {
      fail BadEdit { message: "line {line.number}: {e.message}" }
    }
  }
}

fn number(digits: Str) -> Int {
  digits.parse_digits(10) else fail BadEdit { message: "expected a number, not {word(digits)}" }
}

fn capacity(digits: Str) -> Capacity {
  Capacity.of(number(digits)) else fail BadEdit { message: "a box holds at least 1 character" }
}

fn place(words: [Text]) -> Place {
  match words {
    [] => :last
    ["before", box] => :before(number(box))
    ["after", box] => :after(number(box))
    else => fail BadEdit { message: "expected {Verb.add_box.usage()}" }
  }
}

fn settings(words: [Text]) -> List<SettingChange> {
  words.map(setting => {
    (name, some(value)) = setting.cut('=')
      else fail BadEdit { message: "expected PROPERTY=VALUE, not {word(setting)}" }
    property = Property.from_name(name) else {
      known = Property.all.map(known => known.name).join(", ")
      fail BadEdit { message: "{word(name)} isn't one of the properties: {known}" }
    }

    SettingChange { property, value: if value.is_empty() { none } else { value } }
  })
}

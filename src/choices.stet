// Which side wins each conflict in a refresh, as the user writes it: KIND NAME SIDE.
import ./conflicts { Conflict }
import ./script { word }

pub type Subject = story(Text) | box(Int) | picture(Int) | title(Int)
pub type Side = master | home | both
pub type Choices = Map<Subject, Side>

pub data BadChoice { message: Text }

pub fn parse(words: [Text]) -> Choices {
  var choices = Choices()
  for choice in words.chunks(3) {
    [kind, name, side] = choice
      else fail BadChoice { message: "a choice has three words, as in: title 2 home" }
    subject = parse_subject(kind, name)
    if choices.has(subject) {
      fail BadChoice { message: "{subject.text()} has two choices" }
    }

    choices[subject] = parse_side(subject, side)
  }

  choices
}

fn parse_subject(kind: Str, name: Str) -> Subject {
  match kind {
    "story" => :story(name)
    "box" => :box(number(name))
    "picture" => :picture(number(name))
    "title" => :title(number(name))
    else => fail BadChoice { message: "expected story, box, picture or title, not {word(kind)}" }
  }
}

fn parse_side(subject: Subject, name: Str) -> Side {
  is_story = subject is :story(_)
  if Side.from_name(name) is some(side) and (is_story or side != :both) { return side }
  expected = if is_story { "master, home or both" } else { "master or home" }
  fail BadChoice { message: "expected {expected}, not {word(name)}" }
}

fn number(digits: Str) -> Int {
  digits.parse_digits(10) else fail BadChoice { message: "expected a number, not {word(digits)}" }
}

pub fn subject_of(conflict: Conflict) -> Subject {
  match conflict {
    :story(name, _, _) => :story(name)
    :box(number, _, _) => :box(number)
    :picture(number, _, _) => :picture(number)
    :title(page, _, _) => :title(page)
  }
}

pub fn Subject.text(self) -> Text {
  match self {
    :story(name) => "story {word(name)}"
    :box(number) => "box {number}"
    :picture(number) => "picture {number}"
    :title(page) => "title {page}"
  }
}

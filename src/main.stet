// The command line. This is the only module that reads or writes files.
import bytes
import cli
import io
import printf
import system
import uuid { Uuid }
import ./checkout { Checkout }
import ./choices { BadChoice }
import ./document { BadFile, Document }
import ./edit_syntax
import ./edits { BadEdit }
import ./layout { Layout }
import ./listing
import ./master { Master, Refusal }
import ./merge { Conflicts }
import ./page_list { BadPages }
import ./script { word }
import ./settle { Unsettled }

// Every save goes through `create` or `update`, which check the document and write it whole.
claim never uses files except [load, read_script, create, update]
claim before io.save_new(_, contents) { last document.encode returned saved and saved == contents }

// Lifts pages out of a yearbook's layout, and fits them back in.
type Command =
  | build(script: cli.FileOrDash, master: cli.File)  // make a master from a script of edits
  | show(file: cli.File, pages: Text?)  // list a file, or pages such as 2-3,7
  | story(file: cli.File, name: Text)  // print a story's whole text
  | change(file: cli.File, words: cli.Rest)  // make one edit. With no words, list the edits
  | apply(file: cli.File, script: cli.FileOrDash)  // make all of a script's edits, or none
  | checkout(master: cli.File, pages: Text, out: cli.File)  // copy pages to a file to take home
  // update a checkout. A choice is KIND NAME SIDE
  | refresh(master: cli.File, checkout: cli.File, choices: List<cli.AnyText>)
  | give_back(master: cli.File, checkout: cli.File)  // fit checked-out pages back into the master
  | fold(master: cli.File)                           // fold style copies that have become alike

Command is cli.Cli {
  change as "edit"
  give_back as "return"
}

data Failure { message: Text }

fn bad_file(file: cli.File, problem: BadFile) -> Failure {
  Failure { message: "{word(file.text())}: {problem.message()}" }
}

fn load(file: cli.File) -> Document {
  document.decode(io.read(file.path())) catch BadFile(e) { fail bad_file(file, e) }
}

// Never replaces a file, since that may hold somebody's work.
fn create(file: cli.File, contents: Document) {
  io.save_new(file.path(), document.encode(contents)) catch BadFile(e) { fail bad_file(file, e) }
}

// Changes a file in place, while other runs that would change it wait, and then prints the lines
// that `change` returned. If it fails or changes nothing, the file stays as it was, even in an
// older format.
fn update<E>(file: cli.File, change: readonly fn(edit Document) -> List<Text> fails E) {
  var report = List<Text>()
  io.update(file.path(), saved => {
    old_file = saved else fail io.error(file.path(), :missing)
    var contents = document.decode(old_file)
    before = bytes.encode(contents)
    report = change(edit contents)
    if bytes.encode(contents) == before { copy old_file } else { document.encode(contents) }
  }) catch BadFile(e) {
    fail bad_file(file, e)
  }

  print(report)
}

fn read_script(file: cli.FileOrDash) -> Text {
  io.reader_or_stdin(file.path()).read_all().into_text()
    else fail Failure { message: "{word(file.text())}: it isn't UTF-8 text" }
}

fn new_id() -> Uuid { uuid.v4(Random.bytes(16)) }

fn print(lines: [Text]) {
  for line in lines { Console.print(line) }
}

fn build(script_file: cli.FileOrDash, file: cli.File) {
  var layout = Layout {}
  edit_syntax.each_edit(read_script(script_file), change => edits.apply(edit layout, change))
  create(file, :master(Master { book_id: new_id(), layout }))
  Console.print("built {word(file.text())} with {page_list.describe(layout.pages.keys())}")
  print(listing.overflows(layout))
}

fn show(file: cli.File, pages: Str?) {
  contents = load(file)
  layout = contents.layout()
  if pages is some(chosen) {
    return print(listing.pages(layout, page_list.parse(chosen, layout)))
  }

  kind = if contents is :master(_) { "master" } else { "checkout" }
  Console.print("{kind} with {page_list.describe(layout.pages.keys())}")
  print(listing.whole(layout))
}

fn print_story(file: cli.File, name: Str) {
  contents = load(file)
  story = contents.layout().stories.get(name)
    else fail Failure { message: "there's no story {word(name)}" }
  if not Terminal.is_terminal(:output) { return Console.print(story.text) }

  // Somebody else may have written it, so it mustn't be able to drive the terminal.
  for line in story.text.replace("\r\n", "\n").split('\n') {
    Console.print(line.split('\t').map(printf.replace_control_chars).join("\t"))
  }
}

fn edit_file(file: cli.File, make_edits: readonly fn(edit Document) fails BadEdit) {
  update(file, (edit contents) => {
    first_new = contents.layout().next_number
    make_edits(edit contents)
    listing.additions(contents.layout(), first_new) + listing.overflows(contents.layout())
  })
}

fn edit_once(file: cli.File, words: [Text]) {
  if words.any(text => system.raw_name_bytes(text).utf8() is none) {
    fail Failure { message: "the edit isn't UTF-8 text" }
  }

  change = edit_syntax.parse(words)
  edit_file(file, (edit contents) => contents.apply(change))
}

fn apply_script(file: cli.File, script_file: cli.FileOrDash) {
  source = read_script(script_file)
  edit_file(file, (edit contents) => {
    edit_syntax.each_edit(source, change => contents.apply(change))
  })
}

fn wrong_kind(file: cli.File, expected: Str) -> Failure {
  Failure { message: "{word(file.text())}: it isn't a {expected}" }
}

fn check_out(master_file: cli.File, chosen: Str, out: cli.File) {
  :master(master) = load(master_file) else fail wrong_kind(master_file, "master")
  pages = page_list.parse(chosen, master.layout)
  checkout = Checkout.new(new_id(), master.book_id, master.layout, pages, master.folds)
  create(out, :checkout(checkout))
  Console.print("checked out {page_list.describe(pages)} to {word(out.text())}")
}

fn refresh_file(master_file: cli.File, file: cli.File, words: [Text]) {
  chosen = choices.parse(words)
  update(file, (edit contents) => {
    if edit contents is not :checkout(checkout) { fail wrong_kind(file, "checkout") }

    // The master is read in the checkout's turn, so that it's no older than an earlier refresh saw.
    :master(master) = load(master_file) else fail wrong_kind(master_file, "master")
    refreshed = master.refresh(checkout, chosen)
    checkout = refreshed.checkout
    ["refreshed {page_list.describe(checkout.base.pages.keys())}"]
      + refreshed.notes
      + listing.overflows(checkout.work)
  })
}

fn give_back(master_file: cli.File, file: cli.File) {
  :checkout(checkout) = load(file) else fail wrong_kind(file, "checkout")
  pages = page_list.describe(checkout.base.pages.keys())
  update(master_file, (edit contents) => {
    if edit contents is not :master(master) { fail wrong_kind(master_file, "master") }
    report: List<Text> = match master.take_back(checkout) {
      :changed(notes) => ["returned {pages}"] + notes
      :unchanged => ["returned {pages}, which changed nothing"]
      :repeated => ["already returned {pages}, so nothing was done"]
    }

    report + listing.overflows(master.layout)
  })
}

fn fold(file: cli.File) {
  update(file, (edit contents) => {
    if edit contents is not :master(master) { fail wrong_kind(file, "master") }
    folded = master.fold()
    if folded.is_empty() { return ["nothing to fold"] }
    folded.map((name, into) => "folded {word(name)} into {word(into)}")
  })
}

fn run(command: Command) {
  match command {
    :build(script_file, master) => build(script_file, master)
    :show(file, pages) => show(file, pages)
    :story(file, name) => print_story(file, name)
    :change(file, words) => edit_once(file, words.texts())
    :apply(file, script_file) => apply_script(file, script_file)
    :checkout(master, pages, out) => check_out(master, pages, out)
    :refresh(master, checkout, words) => refresh_file(master, checkout, words.map(it => it.text()))
    :give_back(master, checkout) => give_back(master, checkout)
    :fold(master) => fold(master)
  }
}

fn stop(exit_code: u8, message: Str) -> u8 {
  io.print_error("yearbook: {message}")
  exit_code
}

// Exits with 1 if a return or a refresh is refused, and with 2 for any other failure.
fn main() -> u8 {
  command = cli.read<Command>("yearbook") catch e { return cli.report(e) }
  run(command) catch e {
    return match e {
      Conflicts(conflicts) => {
        print(conflicts.found.map(conflict => conflict.text()))
        stop(1, "the return is refused. Settle these with `yearbook refresh`, and try again")
      }
      Unsettled(conflicts) => {
        print(conflicts.found.map(conflict => conflict.text()))
        refusal = "the refresh is refused. Choose master or home for each, as in: title 2 home"
        stop(1, refusal + conflicts.advice.map(line => "\n  {line}").join(""))
      }
      Refusal(refusal) => {
        action = if command is :refresh(_, _, _) { "refresh" } else { "return" }
        stop(1, "the {action} is refused: {refusal.reason}")
      }
      Failure(failure) => stop(2, failure.message)
      BadEdit(failure) => stop(2, failure.message)
      BadChoice(failure) => stop(2, failure.message)
      BadPages(failure) => stop(2, failure.message)
      io.Error(failure) => stop(2, "{failure.unquoted()}")
    }
  }

  0
}

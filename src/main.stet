// The command line. This is the only module that reads or writes files.
import cli
import io
import uuid { Uuid }
import ./document { BadFile, Document, Master }
import ./edit_syntax
import ./edits { BadEdit }
import ./layout { Layout }
import ./listing
import ./page_list { BadPages }
import ./script { word }

// Lifts pages out of a yearbook's layout, and fits them back in.
type Command =
  | build(script: cli.FileOrDash, master: cli.File)  // make a master from a script of edits
  | show(file: cli.File, pages: Text?)               // list a file, or pages such as 2-3,7

Command is cli.Cli

data Failure { message: Text }

fn bad_file(file: cli.File, problem: BadFile) -> Failure {
  Failure { message: "{word(file.text())}: {problem.message()}" }
}

fn load(file: cli.File) -> Document {
  document.decode(io.read(file.path())) catch BadFile(e) { fail bad_file(file, e) }
}

// Never replaces a file, since that may hold somebody's work.
fn create(file: cli.File, contents: Document) {
  io.save_new(file.path(), document.encode(contents)) catch BadFile(e) { fail bad_file(file, e) }
}

fn read_script(file: cli.FileOrDash) -> Text {
  io.reader_or_stdin(file.path()).read_all().into_text()
    else fail Failure { message: "{word(file.text())}: it isn't UTF-8 text" }
}

fn new_id() -> Uuid { uuid.v4(Random.bytes(16)) }

fn print(lines: [Text]) {
  for line in lines { Console.print(line) }
}

fn build(script_file: cli.FileOrDash, file: cli.File) {
  var layout = Layout {}
  edit_syntax.each_edit(read_script(script_file), change => edits.apply(edit layout, change))
  create(file, :master(Master { book_id: new_id(), layout }))
  Console.print("built {word(file.text())} with {page_list.describe(layout.pages.keys())}")
  print(listing.overflows(layout))
}

fn show(file: cli.File, pages: Str?) {
  contents = load(file)
  layout = contents.layout()
  if pages is some(chosen) {
    return print(listing.pages(layout, page_list.parse(chosen, layout)))
  }

  Console.print("master with {page_list.describe(layout.pages.keys())}")
  print(listing.whole(layout))
}

fn run(command: Command) {
  match command {
    :build(script_file, master) => build(script_file, master)
    :show(file, pages) => show(file, pages)
  }
}

fn main() -> u8 {
  command = cli.read<Command>("yearbook") catch e { return cli.report(e) }
  run(command) catch e {
    message = match e {
      Failure(failure) => failure.message
      BadEdit(failure) => failure.message
      BadPages(failure) => failure.message
      io.Error(failure) => "{failure.unquoted()}"
    }

    io.print_error("yearbook: {message}")
    return 2
  }

  0
}

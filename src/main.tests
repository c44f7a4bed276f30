// Helpers for the tests in commands/, which run the real main on a simulated machine. A test starts
// from the sample book, by `with_book`, unless it writes out a session with a book of its own.
import server/scenarios { CommandResult, read_file_bytes, run_command, write_file }
import ./samples { sample_script }

// Runs a test's commands on a new machine.
pub fn with_no_files(scene: fn()) { scenarios.run(main, autostart: false, () => scene()) }

// Runs a test's commands on a machine where `book` is a master of the sample book.
pub fn with_book(scene: fn()) {
  scenarios.run(main, autostart: false, files: [("script", sample_script)], () => {
    expect output_of("build script book") == "built book with pages 1-3"
    scene()
  })
}

// Runs a test's commands once page 2 has been checked out to `home`.
pub fn with_checkout(scene: fn()) {
  with_book(() => {
    _ = output_of("checkout book 2 home")
    scene()
  })
}

// Runs a command that has to succeed, and returns its output without the last line break.
pub fn output_of(arguments: Str, input: Str = "") -> Text {
  result = run_command(arguments, input)
  expect result.stderr == "" and result.exit_code == 0
  result.stdout.trim_suffix("\n")
}

// Checks pages out to a file with the student's name, and makes these edits there.
pub fn take_home(student: Str, pages: Str, script: Str) {
  _ = output_of("checkout book {pages} {student}")
  _ = output_of("apply {student} -", script)
}

pub fn copy_file(from: Str, to: Str) {
  write_file(to, read_file_bytes(from) else panic("there's no file {from}"))
}

// The style and the look of each box on these pages.
pub fn looks_in(file: Str, pages: Str) -> List<Text> {
  output_of("show {file} {pages}").lines().filter_map(line => "{try line.cut_text(", style ").1}")
}

pub fn mistake(message: Str) -> CommandResult {
  CommandResult { exit_code: 2, stderr: "yearbook: {message}\n" }
}

// `action` is "return" or "refresh".
pub fn refused(action: Str, reason: Str) -> CommandResult {
  CommandResult { exit_code: 1, stderr: "yearbook: the {action} is refused: {reason}\n" }
}

pub const older_copy =
  "this master is an older or separate copy of the one that these pages came from"

pub const edited_repeat = "these pages were returned before, and edited since. Check them out again"

// Runs a test's commands once boxes 3 and 5 have copies of `body` and `caption` that are just like
// them. Box 8 is on page 2 too, and has `body` itself.
pub fn with_like_copy(scene: fn()) {
  with_book(() => {
    take_home("first", "2", "set-style body font=Futura")
    _ = output_of("return book first")
    _ = output_of("apply book -", "set-style body font=Futura\nadd-box team 2 1 body")
    scene()
  })
}

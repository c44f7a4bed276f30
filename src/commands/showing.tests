// Tests of `show` and `story`.
import server/scenarios { run_command }
import /src/main { output_of, with_book }
import /src/script

// Pieces of a story, each with what a terminal should get for it.
const shown_pieces: List<(Text, Text)> = [
  ("a", "a"),
  (" ", " "),
  ("\t", "\t"),
  ("\n", "\n"),
  ("\r\n", "\n"),
  ("e\u{301}", "e\u{301}"),
  ("\u{a0}", "\u{a0}"),
  ("\u{1f469}\u{200d}\u{1f393}", "\u{1f469}\u{200d}\u{1f393}"),
  ("\rover", "\u{fffd}over"),
  ("\u{8}", "\u{fffd}"),
  ("\u{1b}[2J", "\u{fffd}[2J"),
  ("\u{9b}2J", "\u{fffd}2J"),
  ("\u{202e}", "\u{fffd}"),
]

test "show lists the book that was built" with scenarios {
  with_book(() => {
    expect output_of("show book") == """
      master with pages 1-3
      page 1 "Welcome"
        box 1: story hello, 13/20, style heading font=Georgia size=24 weight=bold
          "Hello, Tigers"
        box 2: story season, 7/7, style body font=Georgia size=10
          "We won "
      page 2 "Soccer"
        box 3: story season, 11/11, style body font=Georgia size=10
          "the cup in "
        box 5: story team, 8/10, style caption font=Georgia size=8
          "The team"
        picture 6: team.jpg
      page 3 "Results"
        box 4: story season, 9/12, style body font=Georgia size=10
          "the rain."
        picture 7: cup.jpg
      style body font=Georgia size=10
      style heading from body size=24 weight=bold
      style caption from body size=8
      story hello: box 1 (page 1)
      story season: box 2 (page 1) > box 3 (page 2) > box 4 (page 3)
      story team: box 5 (page 2)
      """
    expect output_of("show book 3") == """
      page 3 "Results"
        box 4: story season, 9/12, style body font=Georgia size=10
          "the rain."
        picture 7: cup.jpg
      """
  })
}

test "story gives a pipe the exact text, and a terminal no control characters" with scenarios {
  with_book(() => {
    _ = output_of("apply book -", `set-text team "a\u001b[2J\nb"`)
    expect output_of("story book team") == "a\u{1b}[2J\nb"
    expect run_command("story book team", has_terminal: true).stdout == "a\u{fffd}[2J\nb\n"
  })
}

test "story shows a terminal the tabs and Windows line breaks of a text" with scenarios {
  with_book(() => {
    _ = output_of("apply book -", `set-text team "\tWe won.\u000d\n\tAgain."`)
    expect run_command("story book team", has_terminal: true).stdout == "\tWe won.\n\tAgain.\n"
  })
}

test "a terminal gets all of a story's writing, and nothing that would drive it" with scenarios {
  with_book(() => {
    var text = "", shown = ""
    for first in shown_pieces {
      for second in shown_pieces {
        text += first.0 + second.0
        shown += first.1 + second.1
      }
    }

    _ = output_of("apply book -", "set-text team {script.quote(text)}")
    expect run_command("story book team", has_terminal: true).stdout == "{shown}\n"
    expect output_of("story book team") == text
  })
}

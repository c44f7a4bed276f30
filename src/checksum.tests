import ./checkout { lift }
import ./samples { edited, sample }

test "the checksum is the one that masters have saved" {
  expect of(lift(sample(), [2])) == 731381883
}

test "an edit to text that only shows on other pages changes the checksum" {
  pages = lift(sample(), [1])
  expect not matches(of(pages), edited(pages, `set-text season "We won the cup in the snow."`))
}

// In these tests, the first digit of a box's number is its page.
fn chain(numbers: [Int]) -> List<TextBox> {
  numbers.map(number => TextBox { number, page: number / 10, capacity: 5, style: "body" })
}

fn after(master: [Int], home: [Int]) -> List<Int> {
  reconnect(chain([10, 20, 30]), chain(master), chain(home)).map(box => box.number)
}

test "a chain that changed in one place is taken as it is" {
  changed: List<Int> = each([10, 20, 30], [], [10, 30], [31, 10, 21, 11, 30, 12])
  expect after(changed, [10, 20, 30]) == changed and after([10, 20, 30], changed) == changed
}

test "new boxes keep their places when their neighbors are removed" {
  expect after([20, 30], [10, 21, 20, 30]) == [21, 20, 30]
  expect after([10, 20], [10, 20, 21, 30]) == [10, 20, 21]
  expect after([10, 20, 31, 30], [10, 21, 30]) == [10, 21, 31, 30]
  expect after([], [10, 21, 20, 30]) == [21]
}

test "boxes that were added at the same point go in the order of their pages" {
  expect after([10, 11, 20, 30], [10, 21, 20, 30]) == [10, 11, 21, 20, 30]
  expect after([10, 21, 20, 30], [10, 11, 20, 30]) == [10, 11, 21, 20, 30]
  expect after([10, 20, 30, 41, 61], [10, 20, 30, 42, 52]) == [10, 20, 30, 41, 42, 52, 61]
}

test "a box takes its size from one place and its style from the other" {
  var master = chain([10]), home = chain([10])
  master[0].capacity = 9
  home[0].style = "heading"
  expected = [TextBox { number: 10, page: 1, capacity: 9, style: "heading" }]
  expect reconnect(chain([10]), master, home) == expected
  expect reconnect(chain([10]), home, master) == expected
}

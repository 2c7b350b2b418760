import ./fixtures { defendant }

test "each generation has its own style of label" {
  expect defendant(12).label() == "12"
  expect defendant(2, branch: [3]).label() == "2(c)"
  expect defendant(2, branch: [1, 14]).label() == "2(a)(xiv)"
  expect defendant(2, branch: [26, 4, 2, 28]).label() == "2(z)(iv)(2)(bb)"
}

test "no two places at one depth have the same label" {
  depth = each(0..3)
  var labels = Set<Text>()
  for place in 1..=last_place { labels.add(place_label(depth, place)) }
  expect labels.size == last_place
}

test "heirs come straight after the one they replace, and 10 comes after 9" {
  numbers = [
    defendant(10), defendant(2, branch: [2]), defendant(9), defendant(2, branch: [1, 1]),
    defendant(2), defendant(2, branch: [1]),
  ]
  labels = numbers.sorted_by(number => number.sort_key()).map(number => number.label())
  expect labels == ["2", "2(a)", "2(a)(i)", "2(b)", "9", "10"]
}

test "a range of heirs leaves out the one they replace, and takes in their own heirs" {
  span = Span { from: defendant(2, branch: [1]), to: defendant(2, branch: [3]) }
  expect span.includes(defendant(2, branch: [2]))
  expect span.includes(defendant(2, branch: [3, 1]))
  expect not span.includes(defendant(2))
  expect not span.includes(defendant(2, branch: [4]))
  expect not span.includes(Number { side: :first, serial: 2, branch: [2] })
}

test "a backwards range includes its middle" {
  span = Span { from: defendant(5), to: defendant(2) }
  expect span.is_backwards() and span.includes(defendant(3))
  expect not span.includes(defendant(6))
}

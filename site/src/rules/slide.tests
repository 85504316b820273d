// Pip in the first morning, from 7:03 to 7:13.
const pip = Bar { departure: 3, length: 11, latest: 5 }

test "a bar covers its own minutes, to their very ends" {
  expect [299, 300, 1399, 1400].map(place => pip.pressed_at(place)) == [0, 3, 3, 5]
}

test "a bar waits at the end of the morning until the pointer has come back" {
  var slide = Slide(pip, 450)
  expect slide.follow(pip, 1550) == 5
  at_end = Bar { ..pip, departure: 5 }
  expect slide.follow(at_end, 650) == 5 and slide.follow(at_end, 550) == 4
}

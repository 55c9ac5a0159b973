import ./helpers { span }

test "examined stretches that touch or overlap add up, in any order" {
  expect span(50, 250).is_wholly_in([span(200, 300), span(0, 100), span(100, 220)])
  expect not span(50, 250).is_wholly_in([span(0, 100), span(101, 300)])
  expect not span(50, 250).is_wholly_in([])
}

test "a point at the end of an examined stretch was seen, but a crack that starts there wasn't" {
  expect span(100, 100).is_wholly_in([span(0, 100)])
  expect not span(101, 101).is_partly_in([span(0, 100)])
  expect not span(100, 200).is_partly_in([span(0, 100)])
  expect span(99, 200).is_partly_in([span(0, 100)])
}

test "the examined part leaves out only the unexamined ends" {
  examined = [span(300, 400), span(0, 10), span(100, 200)]
  expect span(50, 500).examined_part(examined) == span(100, 400)
  expect span(120, 130).examined_part(examined) == span(120, 130)
  expect span(200, 300).examined_part(examined) is none
}

test "the tolerance is the widest gap that's still near" {
  expect span(0, 100).is_near(span(150, 200), 50) and span(150, 200).is_near(span(0, 100), 50)
  expect not span(0, 100).is_near(span(151, 200), 50)
  expect not span(151, 200).is_near(span(0, 100), 50)
}

expect gaps([span(700, 800), span(0, 500), span(100, 200), span(500, 600)]) == [span(600, 700)]
expect gaps([]) == []

expect runs([span(700, 800), span(50, 500), span(100, 200), span(500, 600)])
  == [span(50, 600), span(700, 800)]

expect runs([]) == []

// Step 2 of matching: the scores, and the pairing that they give.
import ./helpers { span }

expect score(span(100, 200), span(100, 200), 50) == 100
expect score(span(100, 100), span(150, 150), 50) == 51
expect score(span(0, 0), span(0, 1_000_000), 0) == 1
expect score(span(100, 100), span(50, 150), 50) == 67
expect score(span(100, 100), span(50, 151), 50) == 50
expect score(span(50, 151), span(100, 100), 50) == 50

test "an offset tape doesn't swap neighbors" {
  expect fates([across(1000), across(1060)], [across(1040), across(1100)])
    == [:matched(0), :matched(1)]
}

test "a short crack beside a long one keeps its own history" {
  expect fates([along(0, 5000), along(3000, 3100)], [along(2990, 3120), along(0, 8000)])
    == [:matched(1), :matched(0)]
}

test "sizes settle an exact tie, and not one that's a point apart" {
  expect fates([across(1000)], [across(980, size: 900), across(1020)]) == [:matched(1)]
  expect fates([across(1000)], [across(980), across(1020, size: 10)]) == [:matched(0)]
  expect tied([across(1000)], [across(980, size: 900), across(1020)]) == [(0, 0), (0, 1)]
  expect fates([across(1000)], [across(980, size: 900), across(1021)]) == [:matched(0)]
}

test "a new crack along the element doesn't take the history of one that runs across" {
  expect fates([across(1000)], [along(940, 1060), across(1050)]) == [:matched(1)]
  expect tied([across(1000)], [along(940, 1060), across(1050)]) == [(0, 0), (0, 1)]
  expect fates([across(1000)], [along(940, 1060)]) == [:matched(0)]
}

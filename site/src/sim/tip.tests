import ../rules/spot { Spot }
import ../rules/stem { longest_segment }

const middle = vec2(80, 38)

test "a tip gets to its host without much of a detour, whichever way it starts" (
  heading: u8,
  bearing: u8,
  inches: u8,
  stem: u8,
) {
  distance = 2 + F32(inches) / 6
  host = middle + direction(F32(bearing)) * distance
  var tip = Tip { stem, heading: F32(heading), hand: 1, grew_at: 0 }
  var at = middle, segments = 0
  while (host - at).length() > 1.5 {
    tip.head_for(at, host, segments)
    at = tip.next_place(at)
    segments += 1
    expect F32(segments) * stride < distance * 1.1 + 12
  }
}

test "a tip with nothing to smell loops about near where it was" (heading: u8, stem: u8) {
  var tip = Tip { stem, heading: F32(heading), hand: -1, grew_at: 0 }, at = middle
  for segments in 0..100 {
    tip.search(at, segments)
    at = tip.next_place(at)
    expect (at - middle).length() < 35
  }
}

test "a tip that leaves the meadow comes back" {
  var tip = Tip { stem: 0, heading: -1.5, hand: 1, grew_at: 0 }, at = vec2(40, 1)
  for segments in 0..25 {
    tip.search(at, segments)
    at = tip.next_place(at)
  }

  expect at.y > 0
}

// The vine panics if it's asked for a longer one.
test "a stride is never too long for a segment, wherever it starts" (from: Spot, turns: i32) {
  tip = Tip { stem: 0, heading: F32(turns) / 1000, hand: 1, grew_at: 0 }
  expect Spot.nearest(tip.next_place(from.inches())).is_within(longest_segment, from)
}

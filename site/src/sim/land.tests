import ../rules/spot { Spot }

test "nothing can be planted in the brook, in the hedge or on another plant" {
  brook = Brook { middle: 80, half_width: 4, phase: 0 }
  vine = Vine(:nettle, Spot.nearest(start))
  expect obstacle(vec2(80, 0), brook, vine) == :brook
  expect obstacle(vec2(155, 30), brook, vine) == :edge
  expect obstacle(vec2(30, -1), brook, vine) == :edge
  expect obstacle(start + vec2(3, 3), brook, vine) == :neighbor
  expect obstacle(start + vec2(3, 3), brook, vine, moved: 0) is none
  expect obstacle(start + vec2(6, 0), brook, vine) is none
}

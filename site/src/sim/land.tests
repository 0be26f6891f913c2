const brook = Brook { middle: 80, half_width: 4, phase: 0 }

test "plants start on dry land, with room between them" (seed: u32) {
  var rng = random.new(seed)
  vine = sow(brook, 12, edit rng)
  expect vine.hosts.count(host => host.species == :hawthorn) == 11 and vine.hosts.size > 45
  for id, host in vine.hosts {
    at = host.at.inches()
    expect brook.distance(at) > 2.9 and 0 <= at.x <= length and 0 <= at.y <= breadth
    expect vine.hosts[..id].all(other => (other.at.inches() - at).length() > 5.4)
  }
}

test "nothing can be planted in the brook, in the hedge or on another plant" {
  vine = Vine(:nettle, Spot.nearest(start))
  expect obstacle(vec2(80, 0), brook, vine) == :brook
  expect obstacle(vec2(155, 30), brook, vine) == :edge
  expect obstacle(vec2(30, -1), brook, vine) == :edge
  expect obstacle(start + vec2(3, 3), brook, vine) == :neighbor
  expect obstacle(start + vec2(3, 3), brook, vine, moved: 0) is none
  expect obstacle(start + vec2(6, 0), brook, vine) is none
}

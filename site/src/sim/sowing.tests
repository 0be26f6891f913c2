test "plants start on dry land, with room between them" (seed: u32) {
  brook = Brook { middle: 80, half_width: 4, phase: 0 }
  var rng = random.new(seed)
  vine = sow(brook, 12, edit rng)
  expect vine.hosts.count(host => host.species == :hawthorn) == 11 and vine.hosts.size > 45
  for id, host in vine.hosts {
    at = host.at.inches()
    expect brook.distance(at) > 2.9 and 0 <= at.x <= land.length and 0 <= at.y <= land.breadth
    expect vine.hosts[..id].all(other => (other.at.inches() - at).length() > 5.4)
  }
}

import ../rules/host { seedlings }

// A hawthorn beside the vine would win the game at once.
test "the toolbar and the keys offer six seedlings, and no way to plant the hedge or an orchid" {
  offered = commands.filter_map(command => {
    if command.id is :choose(:seedling(species)) { some(species) } else { none }
  })

  expect offered == seedlings and offered.size == 6
  expect offered.all(species => species is not :hawthorn | :orchid)
}

test "an arrow key that's held down keeps blowing" {
  var listener = Listener()
  expect input_for(edit listener, KeyEvent { key: "ArrowUp", repeat: true }) == :blow(vec2(0, -1))
}

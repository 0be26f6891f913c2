import ../world { World }

test "an orchid that dies as the hedge is reached is counted, and has the headline" {
  now = Report.of(world.after_the_last_sip(true))
  expect now.verdict.map(headline) == "An orchid has died" and now.killed == 4
  expect not now.is_next_earned
}

test "a crossing that leaves an orchid 1 sap gets two stars, and not three" {
  now = Report.of(world.after_the_last_sip(false))
  expect now.verdict == :crossed and now.killed == 3 and now.fatal == 12 and now.stars() == 2
}

test "the warning about an orchid comes before all other advice but a pause" {
  dying = Report { ..Report.of(World()), killed: 19, tips: 30 }
  gripped = Report { ..dying, is_orchid_held: true }
  expect advice(dying).starts_with("The meadow is dying.")
  expect advice(gripped).starts_with("The vine has hold of an orchid!")
  expect advice(Report { ..gripped, pace: :paused }).starts_with("Paused.")
  expect advice(Report { ..gripped, verdict: :crossed }).ends_with("with an orchid in its grip.")
}

import ../sim/game { Ending }
import ../tests/helpers/games { aim_at, first_game, orchid_ids, place_of, with_two_orchids_held }
import ../tests/helpers/meadow_two { at_the_first_grip, orchid_at }
import ../tests/helpers/worlds { after_the_last_sip }
import ../world { World, playing }

test "an orchid that dies as the hedge is reached is counted, and has the headline" {
  now = Report.of(after_the_last_sip(true))
  expect now.verdict.map(headline) == "An orchid has died" and now.killed == 4
  expect not now.is_next_earned
}

test "a crossing that leaves an orchid 1 sap gets two stars, and not three" {
  now = Report.of(after_the_last_sip(false))
  expect now.verdict == :crossed and now.killed == 3 and now.fatal == 12 and now.stars() == 2
}

test "the warning about an orchid comes before all other advice, even in a pause" {
  dying = Report { ..Report.of(World()), killed: 19, tips: 30 }
  gripped = Report { ..dying, is_orchid_held: true }
  expect advice(dying).starts_with("The meadow is dying.")
  expect advice(gripped).starts_with("The vine has hold of an orchid!")
  expect advice(Report { ..gripped, pace: :paused }).starts_with("Paused. The vine has hold")
  expect advice(Report { ..gripped, verdict: :crossed }).ends_with("with an orchid in its grip.")
}

test "in a neglected meadow, the advice turns to the tangle at 18 tips, and to the deaths at 14" {
  var neglected = first_game()
  while neglected.ending is none {
    (now, tick) = (Report.of(playing(neglected)), neglected.meadow.tick)
    if tick < 478 {
      expect advice(now).starts_with("Lead the dodder to the hedge")
    } else if tick < 906 {
      expect advice(now)
        == "It's getting tangled. Snip close to a coil to stop all of its tips at once."
    } else {
      expect advice(now).starts_with("The meadow is dying.")
    }

    if tick == 478 { expect now.tips == 18 }
    if tick == 906 { expect now.killed == 14 }
    neglected.step()
  }

  expect neglected.ending == Ending { verdict: :smothered, tick: 983 }
}

test "freeing an orchid ends the warning, but doesn't win back the third star" {
  var freed = at_the_first_grip()
  held = Report.of(playing(freed))
  expect advice(held).starts_with("The vine has hold of an orchid!")
  freed.snip(aim_at(orchid_at))
  now = Report.of(playing(freed))
  expect advice(now).starts_with("Lead the dodder to the hedge")
  expect advice(Report { ..now, verdict: :crossed }) == "The vine has come to rest."
  expect now.killed * 4 <= now.fatal and now.stars() == 2
  expect now.ledger == held.ledger and now.percent_crossed == held.percent_crossed
}

test "the warning lasts until every orchid is free" {
  var crossing = with_two_orchids_held()
  for id in orchid_ids(crossing) {
    expect advice(Report.of(playing(crossing))).starts_with("The vine has hold of an orchid!")
    crossing.snip(aim_at(place_of(crossing, id)))
  }

  expect not Report.of(playing(crossing)).is_orchid_held and crossing.supplies.snips == 8
}

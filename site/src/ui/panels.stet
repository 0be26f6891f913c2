// The panels that say how the crossing is going, and how it ended.
import icons { Icon }
import ../report { Report }
import ../rules/verdict { Verdict }
import ../session
import ./guide { FieldNote }

const warning =
  "The vine has hold of an orchid! Snip the coil in the middle of its ring to free it."

const paused_warning = "Paused. {warning}"

pub view Heading(now: Report) {
  <div class="panel heading" class.alarm={now.is_orchid_held and now.verdict is none}>
    <h1>"The Rootless Vine" <small>"Meadow {now.level}"</small></h1>
    <p class="advice"><span>{advice(now)}</span></p>
    if now.specimen is some(specimen) { <FieldNote specimen={specimen}/> }
  </div>
}

fn advice(now: Report) -> Str {
  // While the game is on, nothing hides the warning about an orchid, or that it's paused.
  claim if now.verdict is none {
    (result.contains("The vine has hold of an orchid!") and result.contains("to free it"))
      == now.is_orchid_held
  }

  claim if now.verdict is none { result.starts_with("Paused.") == (now.pace == :paused) }

  if now.verdict is not none {
    if now.is_orchid_held {
      return "The vine has come to rest, with an orchid in its grip."
    }

    return "The vine has come to rest."
  }

  if now.is_orchid_held {
    return if now.pace == :paused { paused_warning } else { warning }
  }

  if now.pace == :paused { return "Paused. You can still plant, move and snip." }

  if now.is_asleep {
    return "The vine is asleep. Protect each orchid by planting a tussock to hide its scent: tap inside the orchid's ring."
  }

  if now.killed * 3 >= now.fatal * 2 {
    return "The meadow is dying. Snip the tangle, and hurry the lead tip on."
  }

  if now.tips >= 18 {
    return "It's getting tangled. Snip close to a coil to stop all of its tips at once."
  }

  "Lead the dodder to the hedge, and spare the flowers. Drag to fan their scent toward its tips."
}

pub view Tally(now: Report) {
  <section class="panel tally" aria-label="The crossing so far">
    <Gauge label="To the hedge" share={now.percent_crossed} figure="{now.percent_crossed}%"/>
    <Gauge
      label="Flowers killed"
      share={now.killed * 100 / max(now.fatal, 1)}
      figure="{now.killed} of {now.fatal}"
      is_harm={true}
    />
    if now.is_asleep {
      <button class="primary wake" aria-keyshortcuts="G" on.click={session.send(:wake)}>
        "Wake the vine"
      </button>
    }
    <p class="ledger">
      <b>{now.ledger.taken.with_commas()}</b>
      " sap taken = "
      <b>{now.ledger.stored.with_commas()}</b>
      " stored + "
      <b>{now.ledger.spent.with_commas()}</b>
      " in stem"
    </p>
  </section>
}

// `share` is a percentage.
view Gauge(label: Str, share: Int, figure: Str, is_harm: Bool = false) {
  <span>{label}</span>
  <span class="gauge" class.harm={is_harm} aria-hidden="true">
    <i style.width="{min(share, 100)}%"></i>
  </span>
  <b class="figure">{figure}</b>
}

table headline(verdict: Verdict) -> Str {
  :crossed     => "The vine has reached the hedge"
  :orchid_died => "An orchid has died"
  :smothered   => "The meadow is smothered"
  :starved     => "The vine has starved"
}

table moral(verdict: Verdict) -> Str {
  :crossed     => "The meadow lives, and the dodder comes into bloom."
  :orchid_died => "Plant a tussock beside each orchid, to hide its scent."
  :smothered   => "Snip stray tips, and keep to one narrow path."
  :starved     => "Fan a scent to a tip, or plant it a stepping stone."
}

// This isn't a dialog, so that the meadow can still be looked at and fanned.
pub view Outcome(now: Report, verdict: Verdict) {
  killer = if verdict == :orchid_died { "The vine" } else { "It" }

  <section class="panel outcome" role="status">
    <div>
      <h2>{headline(verdict)}</h2>
      <p>"{killer} killed {now.killed.with_noun("flower", "flowers")}. {moral(verdict)}"</p>
    </div>
    if verdict == :crossed {
      <p class="stars" role="img" aria-label="{now.stars()} of 3 stars">
        for k in 0..3 {
          <Icon name={icons.star} class={if k < now.stars() { "earned" } else { "missed" }}/>
        }
      </p>
    }
    <div class="row">
      <button on.click={session.send(:retry)}>"Try again"</button>
      <button class="primary" on.click={session.send(:move_on)}>
        if now.is_next_earned { "Next meadow" } else { "Another meadow" }
      </button>
    </div>
  </section>
}

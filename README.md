# The Rootless Vine

Dodder is an orange vine that gives up its root and lives off other plants. Here it has to cross a meadow to the hawthorn hedge. Every flower's scent drifts on the breeze, and the vine's tips follow it. Each plant that they wind round is drained to pay for more tips, and a tip with nothing to smell loops about until its food runs out. Left alone, the vine usually smothers the meadow in a golden tangle.

Get it to the hedge before too many flowers have died. The limit is a third of the number that the meadow began with, rounded down, and planting doesn't raise it. Every drained flower counts, including your seedlings and the vine's first host. The hedge isn't a flower.

- **Fan** by dragging, to blow a scent to a tip or away from it. Hold still to keep blowing. The arrow keys blow over the leading tip.
- **Arrange** the meadow, by planting eight seedlings and moving six flowers. Thyme is a strong lure with little sap, and nettle is the opposite.
- **Snip** ten times, to stop a tip or to cut a plant off from the tangle that's feeding on it.
- **Pause** to arrange things at leisure, point at a plant for a note on it, or open the field guide.

Each meadow that you cross leads to a harder one, up to the seventh. A crossing is yours only if you fanned, planted, moved or snipped before it ended. If you only watch, one meadow follows another at the same level, through day and night. The botany in the notes is real, and the numbers are made up.

    stet run                            # serves it at http://127.0.0.1:8080, for a browser with WebGPU
    stet prove --thorough
    stet test --thorough --scripts      # the page's tests draw in software, and take some minutes

## The rules that it keeps

These are proved, for any sequence of calls that return:

- **Sap taken from hosts equals sap stored plus sap spent on stem,** and the ledger that the page is given has those three totals. The vine starts on a host with no sap of its own. Stem is paid for by the segment, and a stem has no gaps between its segments.
- **A tip draws only on hosts that it's connected to.** Growing takes sap only from a coil that unbroken stem leads back to. A coil drinks only from its own host, and every coil but the first is at the end of a stem that touches that host. A stem that has been cut can't grow, or feed anything beyond it.
- **A stem that runs out of food stops where it is.** When it's asked to grow, it does so exactly when one of those coils can pay, and otherwise nothing changes.
- **A drained host gives nothing more.** No plant ever gains sap, even by being moved.
- **The scent that's chosen for a tip is the strongest that actually reaches it.** Of the puffs of scent that it's given, only those that cover the tip count, and it chooses no host only if there's no scent at all. That the tip then bends toward that host is only tested, and so are the puffs' drifting and fading.
- **A crossing is won** exactly when a coil is on the hedge and fewer flowers have died than the meadow can bear. That number, and noticing that the vine has starved, are only tested.

Everything else is only tested: the wind, steering, budding, the meadow's layout, the tools, the panels and the picture. Whole games are played out, to check that a neglected meadow is usually lost and that a tended one can be won. The page's tests look in the picture for the sky, grass, brook, hedge, each flower, a dead plant, the vine, its tips and blossom, scent, gusts and butterflies. How it looks at night was only checked by eye, and it hasn't been run on a real GPU.

## Where the brief was silent

- A plant that the vine holds gives off no scent, or tips would only circle their own host.
- A tip is fed by the nearest coil behind it that has sap. Sap never runs sideways to another branch.
- A coil has four buds, and gets more only if the whole vine has no tip left.
- A tip that goes about five seconds without food withers for good.
- If the hedge is reached on the tick that the meadow dies, the game is lost.

## The code

It's all in site/src.

| | |
|-|-|
| rules/ | The proved rules, in whole numbers. Start with vine.stet. |
| sim/ | The wind, scent, tips, tools and game, which move ten times a second. They can only change the vine through rules/. |
| draw/ | The picture, which scene.stet puts together. Every shape is cut out of a quad by a shader, and nothing is kept between frames. |
| ui/ | The panels, toolbar and field guide. |
| world.stet, session.stet, app.stet | Input and time, the frame loop, and the page. |

The page uses Stet's look, icons, dialog, toasts, tooltips, shortcuts and gestures. It leaves out extra/zoomable, since the whole meadow is always in view and a drag is the fan. The result of a crossing is a plain panel and not a dialog, so that the meadow can still be seen and fanned.

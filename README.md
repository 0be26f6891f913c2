# The Rootless Vine

Dodder is an orange vine that gives up its root and lives off other plants. In this game for amateur botanists, it has to cross a meadow to the hawthorn hedge. Its tips follow the flowers' scent on the breeze, and each plant that they wind round is drained to pay for more tips. Left alone, it usually smothers the meadow in a golden tangle. You fan the breeze, arrange the flowers and snip stems, so that it gets across and the meadow lives. The botany in the notes is real, and the numbers are made up.

## Your first crossing

Run `stet run` in this folder, and open http://127.0.0.1:8080 in a browser that has WebGPU. Make the window wider than it's tall. If you've played before, or have watched a whole game go by, first press Guide, "Start over" and "Forget them".

1. Press P to pause, and then R to put the vine back at its start, on the nettle at the left.
2. Press 4 to choose clover, and then D four times. The hand appears on the nettle, and moves six inches toward the hedge.
3. Press X to plant the clover there.
4. Press H to end the pause and hurry, and just watch. In about 33 seconds, the page says "The vine has reached the hedge", with 19 of 20 flowers killed and one star. Without your clover, the meadow would have been smothered.
5. Press "Next meadow".

To spare more flowers, drag across the meadow to blow scent toward the leading tip, and snip the tips that stray. Point at any plant for a note on it, or press Guide for the field guide.

| Key | What it does |
|-|-|
| 1, 2, 3 | They choose Fan, Move and Snip. |
| 4 to 9 | They choose a seedling: clover, thyme, nettle, daisy, cornflower or tussock. |
| W, A, S, D | They move the hand, and Q takes it away. |
| X | It uses the tool. A second X sets a flower down or stops the fan. |
| The arrows | They blow over the leading tip, or over a sleeping vine's first host. |
| P, H, G | They pause, hurry and wake the vine. |
| R, N | They restart this meadow and move on to a new one, without asking. |

## The rules

Each section first gives the rules that are **proved**, for every input, and then those that are **only tested**. A tick is a tenth of a second, and a beat is four ticks. A coil is where the vine has wound round a plant, and it stores the sap that it drinks.

The proofs rely on three things that are only tested: that a tap or a key uses the right tool at the place that you meant, that places are converted correctly between inches and hundredths, and that time passes at the right speed, with the vine acting on every tick from its waking to the game's end. It isn't proved that nothing panics, so some things are checked as the game runs, such as that a segment isn't too long and that a numbered plant exists. The game hasn't been run on a real GPU.

### The vine

Proved:
- Sap taken from hosts equals sap stored plus sap spent on stem, and the ledger is given those three totals. The vine starts with no sap, and pays for stem by the segment. A stem has no gaps, and never moves.
- A tip draws only on hosts that it's connected to. Of the coils behind it along unbroken stem, the nearest that has enough sap pays, so sap never runs sideways to another branch. If none can pay, the stem stops where it is. A cut stem never heals, grows or feeds anything beyond it.
- A coil that's on its host sips from it once a beat, as far as it has room, and drinks from no other. Every coil but the first is at the end of a stem, within 1.6 inches of its host.
- A drained host gives nothing more. No plant ever gains sap, a free plant loses none, and no tool takes any.
- A tip chooses the strongest scent that actually reaches it, counting only the puffs that cover it at that moment. If any do, it chooses a host. A tip that ends its beat touching a free plant grips one, unless that's a tussock.
- A plant that the vine holds has no scent in the air, and no tip is making for one, or tips would only circle their own host. Moving a plant clears its scent.
- A tip is lost only by gripping a plant, by a cut in its own stem, by the end of the game, or on its twelfth hungry beat in a row. A stem never gets a second tip.
- A coil has four buds, and each opens once it's due, if the coil is still on and has the sap. It gets more only while the vine has no tip, and such a vine buds again as soon as a coil like that is due.

Only tested:
- A tip tries to grow just once a beat. It bends toward the host that it chose, and loops about if it smells nothing. When a bud is due is only tested too.
- Every free flower lets off puffs, which drift on the wind, spread and fade. Thyme is a strong lure with little sap, and nettle is the opposite.

### The tools

Proved:
- There are eight seedlings, six moves and ten snips, and each use costs one.
- A flower or a tussock can be planted or moved exactly when the game is on, there's a seedling or a move left, and there's room where it lands. That means in the meadow, at least three inches from the water and five and a half from other plants. The hedge, an orchid and a plant that's held can't be moved, and no hawthorn or orchid is ever added.
- A plant lands where it's put, unless it's a new tussock that's meant for an orchid, as below.
- A snip cuts every stem that has a joint less than 2.6 inches away, and frees any held orchid that stands as near. It leaves every other stem, tip and coil alone. It succeeds exactly when the game is on, there's a snip left, and there's a whole stem or a held orchid in reach.
- A refusal changes nothing in the game. It leaves the hand empty, even of what X began. Dragging and lifting then do nothing until the pointer's next press, even if it was X that was refused, but the keys still work.
- While it's paused, no input sends a gust. The only ones that change the game are planting, moving, snipping, waking the vine and asking for a fresh meadow.

Only tested:
- A drag from bare grass fans with any tool, and holding still keeps blowing. The fan blows from the hedge until it's moved, and a click or tap with it that has sent no gust by its end sends one from there.
- A stem is cut at its nearest joint. Finding the distance to the water, and the plant under the pointer, is only tested too.
- Time stands still in a pause. A fresh meadow starts with the fan chosen, and ends a hurry. It ends a pause only if you start over.
- A message gives the reason for the latest refusal for three seconds, and a screen reader hears it. It sits just above the toolbar or the result, is never over a button, and lets taps through to the meadow. It's hidden while the guide is open.

### Orchids

Proved:
- Meadow 1 has no fragrant orchid, Meadows 2 and 3 have one, 4 and 5 have two, and later ones have three. An orchid is a host like any other, and counts as a flower.
- While the game is on, the advice warns you exactly when an orchid is held, and says how to free it. It says that it's paused exactly when it is. A crossing in which one was ever gripped gets two stars at most, even if you freed it.
- A snip on a held orchid frees it, if the game is on and there's a snip left. Nothing else takes a coil off, and none comes off any other plant. A snip on a free orchid cuts only where it's tapped.
- A coil that came off never goes back on, and never drinks, buds or feeds a stem again. Its sap still counts as stored, but doesn't keep the vine from starving.

Only tested:
- An orchid has 300 sap, a sip of 5 and a scent of 120. Orchids stand 45 to 130 inches along, at least 18 from either side and at least 20 apart, at the usual distances from water and plants. Each starts with room for a seedling within seven inches.
- A tap or X is *on* an orchid if it's inside the ring as that's drawn, or where the note names that orchid. On a held one, the shears close at the middle of the ring, even if a stem is nearer, and their own ring shows there beforehand.
- A freed orchid gives off scent again, and "To the hedge" doesn't go back. Another tip can grip it, and you can free it again.
- An orchid is easy to pick out, even at night and on a phone. It has a glow, and a pink ring that turns red while the vine holds it. The advice's panel then has a red edge, as long as the game is on. Afterward, the advice still says that an orchid is held, but no longer says to snip.

### Tussocks

Proved:
- A tussock is a grass, with no scent. None grows wild, and the vine never holds one.
- No puff's middle is ever less than eight inches from a tussock, after any tick or any use of a tool, and tussocks catch no other puff. The picture can show one just inside, between ticks.
- A tussock that's tapped on an orchid, or less than five and a half inches from one, is planted at the compass point round it that's nearest the tap and has room. It's refused if none has.

Only tested:
- There are sixteen compass points, six inches from the orchid.
- A tussock has no sap, tips pass through it, and it leaves the wind unchanged.
- One within seven inches of a plant hides it, be it an orchid or a stepping stone. A tip can still run into a hidden plant, and grip it.
- Its reach shows while you carry it or point at it, and where it will land while you place it.

### The sleeping vine

Proved:
- From Meadow 2 on, the vine starts asleep, on a replay too. Until it wakes, it takes no sap and grows no stem, and the game can't end. It never goes back to sleep.
- No input but "Wake the vine", or G, wakes it. That ends a pause. It does nothing to a vine that's awake, and then leaves a pause alone.
- It never wakes by itself in a meadow that you asked for or pressed something in, nor in the first ten seconds after loading.

Only tested:
- The breeze blows and the tools work while it sleeps.
- In a meadow that opened by itself, on loading or after an unattended game, it wakes after ten seconds. Any key counts as a press, and so does opening the guide, but moving the pointer doesn't.

### Endings and levels

Proved:
- A game ends on the first tick that one of these holds, taken in this order: an orchid is drained, the drained flowers have reached the limit, a coil is on a hawthorn, or the vine has starved. Only the third is a win, so passing between two hawthorns isn't one. A starved vine has no tip, and no coil that's still on could gather the sap for one. Once a game is over, neither its ending nor its vine changes.
- The limit is a third of the flowers that the meadow began with, rounded down, and never changes. Every drained flower counts, including your seedlings and the vine's first host, and the tally is given the true count even past the limit. Hawthorns and tussocks aren't flowers.
- A crossing is yours once you've planted, moved, snipped or sent any gust in it, before its end. Waiting, pointing, choosing a tool, pausing, hurrying and waking the vine don't count. A meadow that's yours is replaced only when you ask.
- The next level is earned at the moment that you win a crossing that's yours, and in no other way, so winning the same level again earns nothing further. Moving on leads to the highest level earned, however a replay went. Starting over gives that up, and goes back to the first. Nothing else changes the level.

Only tested:
- Each level up to the seventh has a wider brook and a more fickle breeze, and later ones have fewer flowers. Whole games are played out, to check that a neglected meadow is usually lost, that a tended one can be won, and that hiding the orchids wins more of them.
- The same play always grows the same vine, and a few games of Meadow 1 are compared with recorded vines.
- If you press nothing, one meadow follows another at the same level, through day and night.
- The result's buttons work as soon as the game ends. Once the next level is earned, the one that moves on says "Next meadow".

### The level that's kept

The compiler checks that nothing writes it but a save and "Start over". It's proved that a level's number reads back from its text.

Only tested:
- The browser keeps the highest level earned, and a reload opens a fresh meadow of that level. A game in progress isn't kept.
- If nothing is kept, or it isn't a whole number from 1 to 2,147,483,647, the game opens on the first meadow. If the browser refuses to keep anything, play goes on.
- A tab reads the level when it opens, and doesn't follow other tabs until it's reloaded. It saves only as you cross a meadow in it, and a save never lowers what's kept. So a win in an old tab is kept, even after starting over in another.
- "Start over", in the field guide, asks before it forgets the level.

### The page

Only tested:
- The panels show the figures and the advice that the game gives them.
- While a game is on, no panel covers the place where a plant stands, the whole ledger and any note can be read, and the meadow doesn't move when a note comes or goes. The smallest window for that is 320 by 568 upright, and 568 by 320 or 667 by 300 on its side, at the browser's usual text size. Messages and tooltips aren't panels, and can pass over the meadow.
- In a window that's under 1200 wide or 561 high, a note takes the place of the advice, even a warning.
- "Wake the vine" lies over the two gauges, which are empty until then, so that the meadow doesn't move when it goes.
- The picture shows the sky, grass, brook, hedge, flowers, dead plants, scent, gusts and butterflies, and the vine with its tips, coils and blossom. Night is darker than day, but the vine, each kind of flower, the brook and the hedge still stand out from the grass.

## The code

It's all in site/src. These commands check it, and the second takes about a quarter of an hour, since the page's tests draw in software.

    stet prove --thorough
    stet test --thorough --scripts

| Where | What's there |
|-|-|
| rules/ | The rules of sap, scent and endings, in whole numbers. Start with vine.stet. |
| sim/ | All that moves ten times a second, which can only change the vine through rules/. game.stet is one crossing, and meadow.stet is its living meadow. hand.stet follows a press from start to end, and aim.stet says where a tap lands. difficulty.stet and sowing.stet make a level's meadow, and land.stet says where there's room. |
| draw/ | The picture, which scene.stet puts together. picking.stet finds what the hand is pointing at in it. Every shape is cut out of a quad by a shader, and nothing is kept between frames. |
| ui/ | The canvas, keys, panels, toolbar and field guide. |
| world.stet, report.stet | Input, time and levels, and what the panels are told of them. |
| session.stet, app.stet, kept.stet | The frame loop, the page, and the level that the browser keeps. |

Each claim stands on the type or function that it's about. A module's own tests are in it or beside it, as in rules/vine.tests and sim/meadow.tests, which test the vine's rules, and ui/panels.tests, which tests the advice. The rest are in tests/, under the rule that each checks, whether it plays a Game, a World or the page.

| For the rules of | See these in tests/ |
|-|-|
| The tools | fanning, planting, snipping, refusals, messages, pace, keyboard |
| Orchids and tussocks | orchids, freeing, tussocks, and aiming for any tap on an orchid |
| The sleeping vine | sleeping |
| Endings and levels | endings, levels, difficulty, whole_games |
| The level that's kept | keeping |
| The page | picture, fitting, notes, and interruptions for a lost GPU |

The helpers that tests share are in tests/helpers/. The few that need private fields are in world.tests, in sim/game.tests and at the top of sim/meadow.tests.

The page uses Stet's look, icons, dialog, toasts, tooltips, shortcuts and gestures. Its style sheet keeps the toasts to one at a time, with no button to close it. It leaves out extra/zoomable, since the whole meadow is always in view and a drag is the fan. The result of a crossing is a plain panel and not a dialog, so that the meadow can still be seen and fanned.

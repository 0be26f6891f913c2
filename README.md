# The Rootless Vine

Dodder is an orange vine that gives up its root and lives off other plants. Here it has to cross a meadow to the hawthorn hedge. Every flower's scent drifts on the breeze, and the vine's tips follow it. Each plant that they wind round is drained to pay for more tips, and a tip with nothing to smell loops about until its food runs out. Left alone, the vine usually smothers the meadow in a golden tangle.

Get it to the hedge before too many flowers have died. The limit is a third of the number that the meadow began with, rounded down, and planting doesn't raise it. Every drained flower counts, including your seedlings and the vine's first host. The hedge isn't a flower, and nor is a tussock.

- **Fan** by dragging, to blow a scent to a tip or away from it. Hold still to keep blowing. A click or tap that has sent no gust by its end sends one, from the hedge. The arrow keys blow over the leading tip. Nothing blows while it's paused.
- **Arrange** the meadow, by planting eight seedlings and moving six flowers. Thyme is a strong lure with little sap, and nettle is the opposite. Once a press is refused, the rest of that drag does nothing, but a drag from bare grass fans with any tool.
- **Snip** ten times, to stop a tip, to cut a plant off from the tangle that's feeding on it, or to free an orchid.
- **Pause** to arrange things at leisure, point at a plant for a note on it, or open the field guide.
- **Without a pointer,** W, A, S and D move the hand, and X uses the tool that's chosen. A second X sets a flower down or stops the fan, and Q takes the hand away.

**Spare the fragrant orchids.** Meadows 2 and 3 have one, 4 and 5 have two, and later ones have three. An orchid has 300 sap, a sip of 5 and a scent of 120. It's a host like any other, and counts as a flower, but it can't be planted or moved. The game is lost on the tick that one is drained, whatever else happens on that tick. While the vine holds one, the advice warns you, paused or not, and the picture marks it, and a crossing in which one was gripped gets two stars at most, even if you freed it.

**When something is refused,** a message says why for three seconds, and a screen reader hears it. Only the latest shows. It's never over a button, and taps pass through it to the meadow.

**A tap or X is *on* an orchid** if it's inside the ring as that's drawn, or where the note names that orchid.

**Free one with a snip.** A snip on a held orchid is a snip at the middle of its ring, even if a stem is nearer, and the shears' ring shows there beforehand. It takes the coil off, as well as cutting any stems there. It costs one snip, even with no whole stem in reach. The orchid keeps the sap that it has left, and gives off scent again. That coil never drinks or buds again, but another tip can grip the orchid, and you can free it again. No other plant can be freed, and a snip on a free orchid cuts only where it's tapped.

**Hide them with tussocks.** A tussock is the sixth kind of seedling, on key 9, and is planted and moved like the others. None grows wild. It has no sap and no scent, and tips pass through it. A puff of any scent is gone once its middle is less than eight inches from one, so a tussock within seven inches of a plant hides it, be it an orchid or a stepping stone. The wind is unchanged. Its reach shows while you place it, carry it or point at it.

**One tap hides an orchid.** Choose the tussock, and tap or press X on the orchid, or anywhere else that's less than five and a half inches from it. The tussock is planted six inches from the orchid, at the nearest to the tap of the sixteen compass points that have room, and its reach shows there beforehand. If none has room, the tap is refused. Other seedlings, and a tussock that's being moved, go only where they're put. A tip can still run into a hidden orchid, and grip it.

**Take your time.** From Meadow 2 on, the vine starts asleep, on a replay too, while the breeze blows and the tools work. "Wake the vine", or G, wakes it for good and ends any pause, but doesn't make the crossing yours. A meadow that you asked for waits as long as you like. One that opened by itself, on loading or after an unattended game, wakes after ten seconds unless you've pressed something in it.

Each meadow that you cross leads to a harder one, up to the seventh. A crossing is yours only if you fanned, planted, moved or snipped before it ended. If you press nothing, one meadow follows another at the same level, through day and night. The botany in the notes is real, and the numbers are made up.

    stet run                            # serves it at http://127.0.0.1:8080, for a browser with WebGPU
    stet prove --thorough
    stet test --thorough --scripts      # the page's tests draw in software, and take some minutes

## The rules that it keeps

Each rule here is proved, but for the parts that it calls only tested. A tick is a tenth of a second, and a beat is four ticks. A coil is where the vine has wound round a plant, and it stores the sap that it drinks.

Several rules rely on three things that are only tested:
- A tap or a key uses the right tool, at the place that you meant.
- Places are converted correctly between inches and the hundredths that the rules keep.
- Time passes at the right speed, and the vine acts on every tick from its waking to the game's end.

### The vine

- **Sap taken from hosts equals sap stored plus sap spent on stem,** and the ledger is given those three totals. The vine has no sap when it starts. It pays for stem by the segment, and a stem has no gaps.
- **A tip draws only on hosts that it's connected to.** Of the coils behind it along unbroken stem, the nearest that has enough sap pays, and no other. A coil drinks only from its own host, and every coil but the first is at the end of a stem within 1.6 inches of that host. A plant that has never been gripped has lost no sap, and no tool takes any. A stem never moves, and a cut one never heals, grows or feeds anything beyond it.
- **A stem that runs out of food stops where it is.** A tip that tries to grow does so exactly when one of those coils can pay. Each coil that's on its host sips once a beat, as far as it has room. That a tip tries just once a beat is only tested.
- **A drained host gives nothing more.** No plant ever gains sap, even by being moved.
- **A tip chooses the strongest scent that actually reaches it.** Only the puffs that cover it at that moment count, and if there are any, it chooses a host. A plant that the vine holds has no scent in the air, and no tip is making for one. Moving a plant clears its scent. A tip that ends its beat touching a free plant grips one, unless that's a tussock. It's only tested that a tip bends toward the host that it chose, and how puffs are let off, drift, spread and fade.
- **A tip is lost** only by gripping a plant, by a cut in its own stem, by the end of the game, or on its twelfth hungry beat in a row. A stem never gets a second tip.
- **A coil has four buds,** and gets more only while the vine has no tip. Each of the four opens once it's due, if the coil is still on and has the sap. A vine with no tip buds again once such a coil is due. When a bud is due is only tested.
- **A sleeping vine has taken no sap and grown no stem, and its game hasn't ended.** It starts asleep in every level but the first, and never goes back to sleep. No input but "Wake the vine" wakes it, and that ends a pause and doesn't make the crossing yours. It never wakes by itself in a meadow that you asked for or pressed something in, nor in the first ten seconds after loading. It's only tested that it wakes after those ten, that the meadow after an unattended game waits as long, and what counts as a press.

### Orchids and tussocks

- **No crossing is ever won with an orchid drained,** and one in which an orchid was ever gripped gets two stars at most. Each level begins with its number of orchids, and none is ever added or moved. Where they stand, and the room beside them, are only tested.
- **No coil ever comes off any plant but an orchid,** and only a snip takes one off. That coil never goes back on, and never drinks, buds or feeds a stem again.
- **A freed orchid loses no sap until a tip grips it again.** That its scent comes back is only tested.
- **While the game is on, the advice warns you exactly when an orchid is held,** and says how to free it. It says that it's paused exactly when it is. That the page is given the right pace, and shows all of the advice, is only tested.
- **No puff's middle is ever less than eight inches from a tussock,** after any tick or any use of a tool. The picture can show one just inside, between ticks. Tussocks catch no other puff. The vine never holds one, and none has a scent, counts as killed or grows wild. It's only tested that tips pass through one, that one within seven inches hides a plant, and that the wind is unchanged.

### The tools

- **There are eight seedlings, six moves and ten snips.** Each use costs one.
- **A refusal changes nothing in the game, and nor does the rest of its drag.** It leaves the hand empty, and dragging and lifting then do nothing until the pointer's next press. The keys still work.
- **A flower or a tussock can be planted or moved** exactly when the game is on, there's a seedling or a move left, and there's room where it lands. That means in the meadow, at least three inches from the water and five and a half from other plants. The hedge, an orchid and a plant that's held can't be moved, and no hawthorn is ever added. Finding the distance to the water is only tested.
- **A seedling lands where it's tapped,** but for a tussock that's tapped on an orchid, or less than five and a half inches from one. That goes to the compass point nearest the tap that has room, and is refused if none has. Choosing the place is proved. It's only tested which orchid a tap is on, that the seedling is then planted at that place, and that there are sixteen points, six inches out.
- **A snip cuts every stem that has a joint less than 2.6 inches away,** and frees any held orchid that stands as near. On a held orchid, that's measured from the middle of its ring, which is only tested. It leaves every other stem, tip and coil alone. It succeeds exactly when the game is on, there's a snip left, and there's a whole stem or a held orchid in reach. That the cut is at the nearest joint is only tested.
- **A snip on a held orchid frees it,** if the game is on and there's a snip left. Finding which orchid a tap is on is only tested.
- **While it's paused,** no input sends a gust. The only ones that change the game are planting, moving, snipping, waking the vine and asking for a fresh meadow. That time stands still is only tested.

### Endings and levels

- **A game ends** on the first tick that one of these holds, taken in this order: an orchid is drained, the drained flowers have reached the limit, a coil is on the hedge, or the vine has starved. A starved vine would never grow again: it has no tip, and no coil that's still on could gather the sap for one. The limit is a third of the flowers that the meadow began with, rounded down, and never changes. Once a game is over, neither its ending nor its vine changes.
- **A crossing is yours** once you've fanned, planted, moved or snipped in it. Waiting, pointing, choosing a tool, pausing and hurrying don't count. A meadow that's yours is replaced only when you ask.
- **A level is earned** at the moment that you win a crossing that's yours, and in no other way. It's just the next one, so winning the same level again earns nothing further. Moving on leads to the highest level earned, however a replay went. Starting over gives that up, and goes back to the first. Nothing else changes the level. It's only tested that each level up to the seventh has a wider brook and a more fickle breeze, and that later ones have fewer flowers.
- **The browser keeps your level,** which is mostly only tested: it's saved as a crossing ends, a save never lowers it, a reload opens it, and "Start over" asks first. The compiler checks that nothing writes it but a save and "Start over".

### What isn't proved

It isn't proved that nothing panics. Checks at run time include that a tip's next segment isn't too long, that a stem isn't grown once it has coiled, and that a plant, coil or stem that's named by its number exists.

Everything else is only tested: the wind, steering, the meadow's layout, the hand and its keys, how many gusts a press sends, which plant is under the pointer, the meadow's fitting between the panels, what the panels, notes and warning show, where a refusal's message goes, and the picture. Whole games are played out, to check that a neglected meadow is usually lost, that a tended one can be won, and that hiding the orchids wins more of them. A few games of Meadow 1 are compared with the vines that they grew before there were orchids, and a few with snips in them with those from before an orchid could be freed. The page's tests look in the picture for the sky, grass, brook, hedge, each flower, a dead plant, the vine, its tips and blossom, scent, gusts, butterflies, a tussock and its reach, the shears' ring, the mark on a gripped orchid, and the coil's going from a freed one. At night, they check that it's darker than by day, and that the vine, each kind of flower, the brook and the hedge stand out from the grass. On a phone, by day and by night, they check that an orchid has a color that no clover or thyme has. It hasn't been run on a real GPU.

## What the owner has settled

- The browser keeps the highest level earned, and a reload opens a fresh meadow of that level. A game in progress isn't kept.
- Play in a second tab never lowers what's kept.
- If nothing is kept, or it can't be read, the game opens on the first meadow. If the browser refuses to keep anything, play goes on.
- Once the next level is earned, N and the button after a game lead to it, and the button says "Next meadow".
- "Start over", in the field guide, asks first, and then forgets the level and opens the first meadow. Restart, R and N don't ask.
- While a game is on, no panel covers the place where a plant stands, the whole ledger and any note can be read, and the meadow doesn't move when a note comes or goes. **The smallest window** for that is 320 by 568 upright, and 568 by 320 or 667 by 300 on its side, at the browser's usual text size.
- Any gust makes a crossing the player's own, even one that reaches no tip.
- A tip has to grip a hawthorn. Passing between two isn't a crossing.
- Meadow 1 has no orchid and no waiting, and the same play gives the same vine as it did before there were any. Later levels needn't stay as hard as they were.
- Orchids stand 45 to 130 inches along, at least 18 from either side and at least 20 apart, at the usual distances from water and plants. Each starts with room for a seedling within seven inches.
- An orchid is easy to pick out, at night and on a phone.
- No crossing is ever won with an orchid drained.
- No puff's middle is ever less than eight inches from a tussock, and the vine never holds one.
- A sleeping vine takes no sap and grows no stem, and the game can't end.
- A snip on a held orchid frees it, if the game is on and there's one left. A snip never takes a coil off any plant but an orchid.
- A freed orchid loses no sap until a tip grips it again.
- A refusal changes nothing, and nor does the rest of its drag.
- While it's paused, nothing sends a gust.
- In a small window, a note takes the place of the advice, even a warning.
- A win in an old tab is kept, even after starting over in another.
- The result's buttons work as soon as the game ends.
- A tip can still run into a hidden orchid.
- Level 7 may stay hard, and the picture may show a puff just inside a tussock's reach between ticks.
- Drained seedlings count as killed, and the tally gives the true count even past its limit.
- Reaching the hedge on the tick that the meadow dies is a loss.

## Where the brief was silent

- A plant that the vine holds gives off no scent, or tips would only circle their own host.
- A tip is fed by the nearest coil behind it that has the sap for a segment. Sap never runs sideways to another branch.
- A coil has four buds, and gets more only if the whole vine has no tip left.
- A tip that goes twelve beats without food, which is about five seconds, withers for good.
- Pressing the fan without moving it blows from the hedge, as the breeze does.
- A refusal also ends any fanning or carrying that X began. If X is refused during a drag, the rest of that drag does nothing either.
- A tab reads the kept level when it opens, and doesn't follow other tabs until it's reloaded, even if one of them starts over. It saves only when the player crosses a meadow in it.
- What's kept can be read if it's a whole number from 1 to 2,147,483,647.
- Starting over ends a pause.
- G does nothing to a vine that's awake, and then leaves a pause alone.
- An orchid has a glow, and a pink ring that turns red while the vine holds it.
- The sap in a coil that came off still counts as stored, but nothing can use it, since the same snip cuts every stem that leaves that coil. So it doesn't keep the vine from starving.
- "To the hedge" doesn't go back when an orchid is freed.
- "Wake the vine" lies over the two gauges, which are empty until then, so that the meadow doesn't move when it goes.
- A sleeping vine has no tip, so the arrow keys blow over its first host.
- Any key keeps a sleeping vine waiting, and so does opening the guide. Moving the pointer doesn't.
- Once a game is over, the advice still says if the vine holds an orchid, but no longer says to snip.
- A small window is one that's under 1200 wide or 561 high. Since a note can hide the warning there, that panel also has a red edge while an orchid is in danger. Messages and tooltips don't count as panels, and can pass over the meadow.
- A message sits just above the toolbar or the result, and is hidden while the guide is open.

## The code

It's all in site/src.

| | |
|-|-|
| rules/ | The proved rules, in whole numbers. Start with vine.stet. |
| sim/ | The wind, scent, tips, tools and game, which move ten times a second. They can only change the vine through rules/, and their own claims are in meadow.stet and game.stet. |
| draw/ | The picture, which scene.stet puts together. Every shape is cut out of a quad by a shader, and nothing is kept between frames. |
| ui/ | The panels, toolbar and field guide. |
| world.stet, session.stet, app.stet | Input, time and levels, the frame loop, and the page. |
| kept.stet | The level that the browser keeps. |

The page uses Stet's look, icons, dialog, toasts, tooltips, shortcuts and gestures. Its style sheet keeps the toasts to one at a time, with no button to close it. It leaves out extra/zoomable, since the whole meadow is always in view and a drag is the fan. The result of a crossing is a plain panel and not a dialog, so that the meadow can still be seen and fanned.

# Reviews

## 2027-01-09, at 6dec62a

I found two small bugs in the controls, and none in the rules of sap, scent, orchids or levels.

**What I tried**
- The page in Chromium, with WebGPU in software, by mouse, keys and touch, in windows from 320 by 568 to 1280 by 720. That took in the ticket's snip and tap, double clicks, two fingers, a plant dropped on the toolbar, keys pressed in the guide, turning the phone, a win and a reload, and starting over with a second tab open.
- 200 whole games of random play, on levels 1 to 7 and 2,147,483,647, in which orchids were freed 629 times. At each tick I checked the ledger, that no free plant lost sap, that only orchids lost coils, and that tussocks kept their air clear. Every game ended, and none panicked.
- 2,100 fresh meadows, for room for a tussock beside each orchid.

### Bugs

Each meadow here is the one that a reload opens, and pixels count from the window's top left.

1. **On the smallest phone, a refusal blocks three tools.** At 320 by 568, in Meadow 2, choose Clover, tap the orchid, and then tap where Snip is.
   - Right: Snip is chosen. README.md supports that window, and says only that toasts can pass over the meadow.
   - Seen: "That's too close to another plant." covers Fan, Move and Snip for three seconds and takes the tap, so Clover stays chosen. It's the same at 340 by 600, but not at 360 by 640.
2. **A tap just inside an orchid's ring can be refused.** At 1280 by 720, in Meadow 6, choose Tussock and click at (527.6, 261). That's about two pixels inside the ring round (558, 273).
   - Right: a tussock lands six inches from that orchid, which has room for one. The advice, the guide and README.md all say to tap inside the ring.
   - Seen: "That's too close to another plant.", and eight seedlings are left. About 1.5% of that ring is refused. At 375 by 600, I found no such place in Meadows 2 to 7.

### For the owner to decide

I saw each of these, and README.md allows it.

1. **Should a snip at the orchid's foot, as it's drawn, free it?** The stalk meets the ground 3.4 inches below the ring's middle, out of the snip's reach. In the ticket's case 1, at 1280 by 720, a click there, at (437, 331), gets "There's no stem to snip there." One at (437, 310) frees it. At 320 by 568, a finger has to land within about four pixels of the ring's middle.
2. **Should toasts take taps that are meant for the meadow?** Each missed snip stacks up another. In Meadow 2, two quick misses at 568 by 320, or three at 375 by 600, cover the held orchid. A tap right on its coil then does nothing until they go. An orchid dies about 24 seconds after it's gripped.
3. **Should a note hide the warning about an orchid?** At 1100 by 700, with the mouse resting on the first nettle, the warning isn't shown, so nothing on the screen says how to free it. There's only the red ring and the panel's red edge.
4. **Should an old tab undo "Start over"?** With Meadow 2 open in two tabs, start over in one, and then win in the other. A reload opens Meadow 3.

### What's called proved

With these four slips made together in a scratch copy, all 247 claims still proved. None is in the program, and README.md now says that those parts are only tested.

- `Game.landing` doubles the tap's coordinates, so seedlings land far from it.
- `Spot.inches` divides by 50, so snipping and planting measure to the wrong places.
- `Game.step` rests the meadow once in mid-game, so every tip is lost.
- `World.pass_time` wakes the vine at once, in the meadow that follows an unattended game.

## 2027-01-09, at 5bf7d3d

This one looked where the review above didn't. I found three more small bugs in the controls and the advice, and none in the rules. The code hasn't changed, so the two above still stand. I didn't check again what README.md calls proved.

**What I tried,** in Chromium with WebGPU in software, or by `stet eval`
- Very short clicks and taps, drags that are refused, and input at the moment that a game ends.
- 250 window sizes, asleep, awake, paused, with the warning, with a note, and late in a game. No panel covered the meadow, no text was cut off, and the meadow's fit didn't change.
- The guide, "Start over" and the result on the smallest phone. Also the Back button, storage that throws, a GPU device that's destroyed in mid-game, and windows from 1 by 1 to 3840 by 2160.
- Three and a half hours of unattended games on level 7, by a faster clock, with no panic and a heap that stayed under 4 MB. A frame of a thick tangle took about 8 ms, without the GPU's drawing. A scratch copy whose clock began a week on still played and drew properly.
- 60 games of Meadow 1 with random fanning, planting, moving and snipping. Each ended on the same tick, with the same sap taken and the same sum of its stems' joints, as it did before each of the last two tickets.
- 60 games in which I watched for a tip circling its host or straying far from the meadow. None did.

### Bugs

For the first two, open Meadow 1 at 1280 by 720, and press N once. Left alone, that vine reaches the hedge, and the button says "Another meadow".

1. **A move that's refused still fans, and can decide the game.** Choose Move, and in the first second or so, drag the first nettle from (178, 410) down by 30 pixels, taking a quarter of a second.
   - Right: the refusal, and the same game as if it were left alone. README.md says that "a refusal changes nothing".
   - Seen: "The vine has hold of that one.", and the game goes on to end with "The meadow is smothered". Dragging it left instead gets the same refusal, but earns Meadow 2.
2. **A quick click or tap with the fan often does nothing.** With Fan chosen, click once on the grass at (640, 600), for under a tenth of a second, and let the game end.
   - Right: a gust, and so "Next meadow". README.md says that "pressing the fan without moving it blows from the hedge", and that any gust makes a crossing yours.
   - Seen: a click of 64 ms ended with "Another meadow" and no level kept, and one of 112 ms earned Meadow 2. At 375 by 667, on the real clock, three of six quick taps were lost like that.
3. **Pausing hides the warning about an orchid.** In the Meadow 2 that a reload opens, press G, and then P at 33 seconds, when the orchid is held.
   - Right: the advice warns, and says how to free it. README.md says that "while the vine holds one, the advice warns you", and its only exception is a note in a small window.
   - Seen: only "Paused. You can still plant, move and snip.", with the red ring and the panel's red edge. A test in ui/panels.tests expects that, so the owner may prefer to change README.md.

### For the owner to decide

I saw each of these in the Meadow 2 that a reload opens, and README.md allows it.

1. **Should the result's buttons work before they can be seen?** They fade in over a second, where the toolbar was. At 1280 by 720, a click for Pause just as the orchid dies lands on "Another meadow", so the result is never seen, and R no longer brings that meadow back. Hurry and Restart lie under that button too. At 375 by 667, so do Nettle, Daisy and Cornflower.
2. **Should a player who hid the orchid be told to hide it?** Tap a tussock into its ring, wait ten seconds, press G, and leave it. A tip still runs into the orchid, and the result says "Plant a tussock beside each orchid, to hide its scent." With every orchid hidden and no other play, one died in 18 of 60 games on levels 2, 4 and 7, against 42 with none hidden. Neither the guide nor the advice says that a hidden orchid can be gripped.
3. **Should a tussock that's tapped on the orchid's flower hide it?** The pink spike stands above the ring. At 1280 by 720, a click at (437, 258), where the note says "Fragrant orchid", spends a seedling about 8.5 inches away, and the orchid's scent still drifts off.

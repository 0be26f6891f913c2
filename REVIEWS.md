# Reviews

## 2027-01-09, at 6dec62a

I found two small bugs in the controls, and none in the rules of sap, scent, orchids or levels.

**What I tried**
- The page in Chromium, with WebGPU in software, by mouse, keys and touch, in windows from 320 by 568 to 1280 by 720. That took in the ticket's snip and tap, double clicks, two fingers, a plant dropped on the toolbar, keys pressed in the guide, turning the phone, a win and a reload, and starting over with a second tab open.
- 200 whole games of random play, on levels 1 to 7 and 2,147,483,647, in which orchids were freed 629 times. At each tick I checked the ledger, that no free plant lost sap, that only orchids lost coils, and that tussocks kept their air clear. Every game ended, and none panicked.
- 2,100 fresh meadows, for room for a tussock beside each orchid.

### Bugs

Each meadow here is the one that a reload opens, and pixels count from the window's top left.

1. **On the smallest phone, a refusal blocks three tools.** At 320 by 568, in Meadow 2, choose Clover, tap the orchid, and then tap where Snip is.
   - Right: Snip is chosen. README.md supports that window, and says only that toasts can pass over the meadow.
   - Seen: "That's too close to another plant." covers Fan, Move and Snip for three seconds and takes the tap, so Clover stays chosen. It's the same at 340 by 600, but not at 360 by 640.
2. **A tap just inside an orchid's ring can be refused.** At 1280 by 720, in Meadow 6, choose Tussock and click at (527.6, 261). That's about two pixels inside the ring round (558, 273).
   - Right: a tussock lands six inches from that orchid, which has room for one. The advice, the guide and README.md all say to tap inside the ring.
   - Seen: "That's too close to another plant.", and eight seedlings are left. About 1.5% of that ring is refused. At 375 by 600, I found no such place in Meadows 2 to 7.

### For the owner to decide

I saw each of these, and README.md allows it.

1. **Should a snip at the orchid's foot, as it's drawn, free it?** The stalk meets the ground 3.4 inches below the ring's middle, out of the snip's reach. In the ticket's case 1, at 1280 by 720, a click there, at (437, 331), gets "There's no stem to snip there." One at (437, 310) frees it. At 320 by 568, a finger has to land within about four pixels of the ring's middle.
2. **Should toasts take taps that are meant for the meadow?** Each missed snip stacks up another. In Meadow 2, two quick misses at 568 by 320, or three at 375 by 600, cover the held orchid. A tap right on its coil then does nothing until they go. An orchid dies about 24 seconds after it's gripped.
3. **Should a note hide the warning about an orchid?** At 1100 by 700, with the mouse resting on the first nettle, the warning isn't shown, so nothing on the screen says how to free it. There's only the red ring and the panel's red edge.
4. **Should an old tab undo "Start over"?** With Meadow 2 open in two tabs, start over in one, and then win in the other. A reload opens Meadow 3.

### What's called proved

With these four slips made together in a scratch copy, all 247 claims still proved. None is in the program, and README.md now says that those parts are only tested.

- `Game.landing` doubles the tap's coordinates, so seedlings land far from it.
- `Spot.inches` divides by 50, so snipping and planting measure to the wrong places.
- `Game.step` rests the meadow once in mid-game, so every tip is lost.
- `World.pass_time` wakes the vine at once, in the meadow that follows an unattended game.

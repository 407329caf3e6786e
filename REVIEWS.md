# Reviews

## 2027-01-07, at 45153f1
Two bugs, neither grave. No panic, wrong score or unwarned loss was found. The inputs below use the
helpers in src/game.tests and src/homing.tests, which play by the keys and read the screen.

### Bugs
1. **A ship 16 cells from the harbor calls for help though her route there is open, if it crosses
   closing ice.**
   - Input: a 60 by 20 pool, with thin ice all down x = 33, and `:freezing(ice.skin_from)` from x = 34
     to 44. Then `staged(sea, ships_at([16]))` and `play("", 20)`. Aurora is following, 16 cells due
     west of the harbor, with only closing ice and pool between. The thin ice cuts her off from me.
   - Right answer: she sails in, and `b` is offered. By rule 2 she follows any route "of about 20 cells
     or less to the harbor", and only waits and calls if it's longer. Closing ice is passable.
   - What it did: she's still there, drawn `A!`, with "Aurora is cut off, and waiting for you to open a
     way", and no offer. With pool in place of the closing ice, she docks.
   - On a real sea: `Game.new(69, :first_ice)`, `skip` 870 ticks with an escort, `play("h", 6)`,
     `play("ssss", 19)`, `play("f")`. Aurora calls, with an open route of under 16 cells.
   - It withholds `b` too: `Game.new(50, :polar_night)`, `skip` 1,943 ticks with a racer. Every ship
     at sea is following, and the last is 16 cells due west of the harbor in an open channel. There's
     no offer. Other sailings had a ship call at 13 steps from the harbor, and turn back to me at 14.
2. **On a terminal of odd width, a floe takes the water in the last column with no mark.**
   - Input: a 90 by 20 pool, with a floe of one cell at (41, 8). Then `staged(sea, ships_at([32]))`,
     resize to 81 by 18, press `h`, and watch the end of the seventh row for ten seconds.
   - Right answer: any water that the chart shows has two seconds' warning before it closes (rule 4).
     At 82 columns that cell goes from `~ ` to `~⇒` to `▓▓`.
   - What it did: at 81 columns it goes straight from `~` to `▓`. That's 20 cells from the icebreaker,
     so it will seldom matter.

### Known gaps, for the owner to decide
- **`b` is often offered and then skips nothing** (the open question in NOTES.md). At the pilots' first
  offer, that was 108 of 889 sailings, and 70 of 209 on voyage 4. It's nearly always right to. But with
  `at_first_offer(:gale_reach, 28, :racer)` it says "Dunlin would get stuck", where waiting has half a
  second of alarm, and then brings every ship in with no cargo lost. Should `b` skip such an alarm?
- **Nothing guarantees that a countdown is long enough.** README.md's survey had no tow, so I gave the
  rescuer 1,532 alarms with a ship in tow, a second after each. It lost no ship. The losses that
  README.md gives for a captain who takes three seconds still stand.

### Tried, with nothing else found
- 2,717 sailings of all four voyages, by both pilots, two thirds with random choices, holds and tows,
  and one third with a random helm too. None panicked, put two ships in a cell, or put a ship under a
  floe. Each of the 1,806 times that `b` skipped, the convoy ended just as it did by waiting.
- 20,000 random mazes of still ice, with five ships under mixed orders. Each convoy came to rest, and
  each that was waiting had a ship on station or behind a holding one.
- `b` twice, in a pause, with a ship chosen, and followed at once by Enter or `r`.
- The built program in tmux at 80 by 18: the cards, Escape, Tab, a tow, a refusal, a resize and
  quitting. Also seeds and voyages out of range, and no terminal.

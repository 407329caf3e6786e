# Reviews

## 2027-01-07, at 45153f1
Two bugs, neither grave. No panic, wrong score or unwarned loss was found. The inputs below use the
helpers in src/game.tests and src/homing.tests, which play by the keys and read the screen.

### Bugs
1. **A ship 16 cells from the harbor calls for help though her route there is open, if it crosses
   closing ice.**
   - Input: a 60 by 20 pool, with thin ice all down x = 33, and `:freezing(ice.skin_from)` from x = 34
     to 44. Then `staged(sea, ships_at([16]))` and `play("", 20)`. Aurora is following, 16 cells due
     west of the harbor, with only closing ice and pool between. The thin ice cuts her off from me.
   - Right answer: she sails in, and `b` is offered. By rule 2 she follows any route "of about 20 cells
     or less to the harbor", and only waits and calls if it's longer. Closing ice is passable.
   - What it did: she's still there, drawn `A!`, with "Aurora is cut off, and waiting for you to open a
     way", and no offer. With pool in place of the closing ice, she docks.
   - On a real sea: `Game.new(69, :first_ice)`, `skip` 870 ticks with an escort, `play("h", 6)`,
     `play("ssss", 19)`, `play("f")`. Aurora calls, with an open route of under 16 cells.
   - It withholds `b` too: `Game.new(50, :polar_night)`, `skip` 1,943 ticks with a racer. Every ship
     at sea is following, and the last is 16 cells due west of the harbor in an open channel. There's
     no offer. Other sailings had a ship call at 13 steps from the harbor, and turn back to me at 14.
2. **On a terminal of odd width, a floe takes the water in the last column with no mark.**
   - Input: a 90 by 20 pool, with a floe of one cell at (41, 8). Then `staged(sea, ships_at([32]))`,
     resize to 81 by 18, press `h`, and watch the end of the seventh row for ten seconds.
   - Right answer: any water that the chart shows has two seconds' warning before it closes (rule 4).
     At 82 columns that cell goes from `~ ` to `~⇒` to `▓▓`.
   - What it did: at 81 columns it goes straight from `~` to `▓`. That's 20 cells from the icebreaker,
     so it will seldom matter.

### Known gaps, for the owner to decide
- **`b` is often offered and then skips nothing** (the open question in NOTES.md). At the pilots' first
  offer, that was 108 of 889 sailings, and 70 of 209 on voyage 4. It's nearly always right to. But with
  `at_first_offer(:gale_reach, 28, :racer)` it says "Dunlin would get stuck", where waiting has half a
  second of alarm, and then brings every ship in with no cargo lost. Should `b` skip such an alarm?
- **Nothing guarantees that a countdown is long enough.** README.md's survey had no tow, so I gave the
  rescuer 1,532 alarms with a ship in tow, a second after each. It lost no ship. The losses that
  README.md gives for a captain who takes three seconds still stand.

### Tried, with nothing else found
- 2,717 sailings of all four voyages, by both pilots, two thirds with random choices, holds and tows,
  and one third with a random helm too. None panicked, put two ships in a cell, or put a ship under a
  floe. Each of the 1,806 times that `b` skipped, the convoy ended just as it did by waiting.
- 20,000 random mazes of still ice, with five ships under mixed orders. Each convoy came to rest, and
  each that was waiting had a ship on station or behind a holding one.
- `b` twice, in a pause, with a ship chosen, and followed at once by Enter or `r`.
- The built program in tmux at 80 by 18: the cards, Escape, Tab, a tow, a refusal, a resize and
  quitting. Also seeds and voyages out of range, and no terminal.

## 2027-01-07, a second review, at 8260f1e
Two more bugs, neither grave. This looked at what the ships hide on the chart, at late and cold
seas, and at the real terminal. The code hasn't changed since the review above, so its bugs stand.

### Bugs
1. **When the ice under a ship hardens, her warning goes, and a closed channel looks open.**
   - Input: `--seed 5`, Enter, and at once `ww`. After five seconds press `ss`, and wait 30 more.
   - Right answer: the chart shows that the channel has closed at Aurora, or at least doesn't take
     her warning back. Ice has to behave the way it looks (SPEC.md and rule 4). Other ships never
     close a route (rule 2), so a channel that shows only water and ships should be open.
   - What it did: Aurora goes from `A→` to `A:`, and at 31 seconds back to `A→`, just as she's drawn
     in open water. She stays so, on thin ice. The channel reads `B!A→  @→`, and Bergen "is cut
     off", with no ice to be seen between her and me. Press `ww`, and Aurora sails on and uncovers
     it: `B!░░A→`. At 30 seconds Bergen, too, is back to `B→`, and is said to be "in a channel
     that's closing" when her cell has closed.
   - It's common. I stopped like that on 192 sailings, of all four voyages. On 59, a ship called for
     over three seconds with a route that looked open. This isn't the gap that README.md gives, since
     the ship that hides the ice isn't calling. The call for help is true, and `A:` did come first.
2. **With no ship chosen, `t` gives the wrong reason for refusing ships that are bound for harbor.**
   - Input: `in_pool([10, 14])` from src/homing.tests, which is the ticket's case 1, and `play("t")`.
   - Right answer: "Bergen has her own route to the harbor, and needs no tow", as `2t` says. By
     NOTES.md, `t` asks the nearest ship, and that reason comes before "too far off".
   - What it did: "Refused: every ship is too far off, with no route of 3 steps or fewer." That's
     true, but it sends me after a ship that will refuse the tow anyway.

### Known gaps, for the owner to decide
- **Enter on the last result drops the season's score and seed.** Finish voyage 4 of seed 0 with 6,500
  tons, and press Enter and `q`. The game leaves with a score of 0 and seed 1, a sea that I never
  sailed. No screen shows the seed, so a random one can only be had by subtracting 1. Should leaving
  from a new season's first briefing report the season that was finished?
- **A countdown still isn't guaranteed, but it held on late seas.** I waited 3 to 10 minutes in the
  anchorage, for deep cold and jammed floes, then raced off and held the convoy for 90 seconds.
  Starting a second late, the rescuer lost ships at one of 8,621 alarms (voyage 1, seed 136). That
  was its own steering: it sat aground in a cove. From that alarm the pilot saved both ships, and so
  did the rescuer at five other delays, from none to five seconds.

### Tried, with nothing else found
- Those 822 late sailings. In their rescues the icebreaker never stayed in one cell for eight seconds.
- 960 more, half of them taking a tow whenever they could. No mark stood for over 6.4 seconds, and no
  ship with a long open route to me stood still for five. No tick took over 62 ms, and no `b` over
  101 ms. 14 lines parted though the tow kept her route. In the one that I watched, she was stuck
  behind other ships, and had her warning.
- The built program's clock kept time at up to 500 keys a second, and on a 700 by 200 terminal.
- Ctrl-Z and `fg`, Ctrl-C, a paste, bytes that aren't keys, shrinking to 1 by 1 and back, and starting
  and leaving with `NO_COLOR`, `TERM=linux` and `TERM=dumb`.

# Notes

## Open questions
None.

## Rules that must always hold
1. A freighter, in tow or not, only ever moves into water that she can pass, and never onto another
   freighter.
2. A freighter with a route open follows it, unless I told her to hold, and never calls for help. With
   none, she waits where she is and calls, however far off the blockage is. A route is one to the
   icebreaker, or one of about 20 cells or less to the harbor, whatever passable water it crosses.
   Other ships never close a route.
3. No ship is lost without warning. I see a countdown that is long enough to get back to her if I
   turn back at once, with the limit that README.md gives. Opening the water beside her saves her.
4. Ice behaves the way it looks. No water that a freighter could pass ever closes, by frost or by
   floe, without two seconds' warning on the chart. At any size of terminal, the chart shows where
   water is closing or has closed, even under a ship, unless she's calling for help. This doesn't
   cover the cells under a marker on the chart's edge.
5. The wind only shifts as the forecast said, and when it said.
6. The ice never leaves my icebreaker stuck for good, and never drifts over a ship.
7. My score is exactly the cargo that reached the harbor.
8. Each ship obeys the order that the screen shows for her, and an order to one never changes
   another's.
9. A line never parts without three seconds' warning.
10. The screen never tells me to reach a speed that my tow rules out, without telling me to cast off.
    The legend's "old floe 12kn" is a label, and not advice.
11. A refusal on the screen is always about the last `h`, `f` or `t` that I gave.
12. `b` does nothing unless the screen is offering it.
13. Leaving never reports a season that I haven't sailed in place of one that I've just finished.

## Other rules
These are the ones that neither SPEC.md nor README.md gives.

- A freighter stops two cells short of the icebreaker. The icebreaker can pass through her cell, and
  is never damaged, even by running aground.
- Every ship starts a voyage on follow, with none chosen. One that's holding or in tow still calls for
  help, and can be beset.
- Any of the five ships can be chosen, but an order to one that isn't at sea is refused. A refused
  order ends the choice too. Steering and pausing keep it.
- A ship goes any distance to get round one that's holding, but not out of the harbor's reach if she's
  bound there. My tow goes round any ship, but stays within six cells of me. If the only way round is
  wider than that, they wait without calling.
- The steps to a ship that I want to tow are the fewest that a freighter could take, whatever ships lie
  between. A diagonal, or a step into closing ice, is one. With no choice, `t` asks only the nearest
  ship, and on a tie the first by letter.
- A refused tow gives the first of these reasons: she isn't at sea, I'm towing another, she has a route
  to the harbor, she's too far off, or I'm too fast, ahead or astern. With no ship chosen or within
  three steps, it says that every ship has her own route if all those at sea have, whatever their
  orders, and otherwise that they're too far off.
- My tow takes a step in 0.3 seconds, and never holds me back. The line is measured from the middle of
  her cell to the middle of mine. Any break in the strain gives the next one its whole three seconds.
- Reports take the legend's row, and then the keys', in this order: the line, a refusal, a ship in the
  way and an impact. A parted line or an impact is reported for two seconds of sailing. An accepted
  order clears a refusal, and no other report but that of a parted line, if it takes a ship in tow.
- When a floe stops me, the report says to go astern and ram. For an old floe it says to cast off
  first, for just as long as I'm towing. While a ship is beset, it says to keep grinding instead.
- The convoy's signal is the first of these that applies: an SOS, a call for help, the ships on
  hardened ice ("in a channel that's closed"), the ships on closing ice, and the ships that are lost.
- Once no ship is at sea, the top row goes by the orders that they all had last, and doesn't say TOW.
- A countdown is 20 to 40 seconds by the pressure, plus an estimate of the trip back through the ice as
  it lies, grinding through any floes. It also outlasts each earlier countdown by the trip from that
  ship. One that's freed and beset again gets a new countdown.
- After 10 seconds beset, a ship loses a fiftieth of her load each second, down to half of it.
- Floes stop against land, ships and each other, leave slush behind them, and stay out of the
  anchorage and the harbor. A piece of fewer than three cells crumbles.
- A floe marks just the open water that its next move will cover, and waits until all of it has been
  marked for two seconds without a break. Over solid ice it doesn't wait, and the second floe to want
  a cell waits for the first. A mark goes as soon as its floe breaks up, turns away or is stopped,
  even by a ship that sails into it. Marked water slows no ship, and has no course dot.
- A ship or harbor that's out of sight has a marker on the chart's edge, with its direction and
  distance. It moves along the edge to keep off marks and closing ice, if there's room.
- At an odd width, the chart shows no sea in its last column.
- No text in the game or in README.md promises more of a pool than that it never freezes.
- Each shift of the wind is two degrees colder, down to -40°, and colder water freezes faster.
- The offer of `b` shares the signal's row, and isn't shown in a pause. "Not yet" takes its place for
  two seconds, or until the offer would have gone, and isn't a refusal.

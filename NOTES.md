# Notes

## Open questions
- Does rule 4 cover the markers on the chart's edge? A marker such as `←A 24` hides up to five cells
  there. It keeps off marks and closing ice if there's room, but not off ice that has hardened, since
  most of the edge is that. It can't be taken for open water, so I've left it so.

## Rules that must always hold
1. A freighter only ever moves into water that she can pass through.
2. A freighter with a route open follows it, unless I told her to hold. With none, she waits and
   signals for help. A route is one to the icebreaker, or one of about 20 cells or less to the harbor.
   A following ship with an open route of 20 cells or less to the harbor never calls for help,
   whatever passable water it crosses. A ship with only a longer way to the harbor waits and calls.
   Other ships never close a route.
3. No ship is lost without warning. I see a countdown that is long enough to get back to her if I
   turn back at once, and opening the water beside her saves her.
4. Ice behaves the way it looks. No water that a freighter could pass ever closes, by frost or by
   floe, without two seconds' warning on the chart. At any size of terminal, the chart shows where
   water is closing or has closed, even under a ship, unless she's calling for help.
5. The wind only shifts as the forecast said, and when it said.
6. The ice never leaves my icebreaker stuck for good, and never drifts over a ship.
7. My score is exactly the cargo that reached the harbor.
8. Each ship obeys the order that the screen shows for her, and an order to one never changes
   another's.
9. A tow never drags a ship through ice that stops freighters, or onto another freighter.
10. A line never parts without three seconds' warning.
11. The screen never tells me to reach a speed that my tow rules out, without telling me to cast off.
12. A refusal on the screen is always about the last `h`, `f` or `t` that I gave.
13. `b` does nothing unless the screen is offering it.
14. In a voyage where I never press `b`, neither it nor its offer affects the ships, the ice or the
    score.
15. Leaving never reports a season that I haven't sailed in place of one that I've just finished.

## Other rules
- A freighter stops two cells short of the icebreaker, and never shares a cell with another
  freighter. The icebreaker can pass through a freighter's cell, so that she's never shut out of a
  narrow channel.
- The harbor's reach is a length, and not a time. A ship is in it if one step can bring her within 20
  cells, so from 21 in a straight line. Closing ice counts just as open water does, and a diagonal step
  is a cell and a half. In that reach she has her own route: she leaves the icebreaker, casts off,
  refuses a tow and counts toward the offer of `b`.
- A freighter with no route stops where she is, however far off the blockage is.
- Each ship has her own order: follow, hold or tow. All start a voyage on follow, with none chosen. A
  ship that's holding or in tow still calls for help, and can be beset.
- Any of the five ships can be chosen, but an order to one that isn't at sea is refused. A refused
  order ends the choice too, and changes no order. Steering and pausing keep the choice.
- A following ship takes a quickest route, unless a holding ship lies on one. Making for the harbor,
  she takes a slower one if the quicker would lead her out of its reach.
- A ship goes round one that's holding, if there's water for it. Otherwise she sails up to her and
  waits without calling, and the screen names the ship in the way. My tow goes round any ship.
- A ship that's following me goes any distance to get round another. One that's making for the harbor
  stays within about 20 cells of it, since by rule 2 she'd have no route further out. My tow stays
  within six cells of me, so that she doesn't part her own line. If the only way round is wider than
  that, they wait.
- The steps to a ship that I want to tow are the fewest that a freighter could take, whatever ships
  lie between. A diagonal, or a step into closing ice, is one. With no choice, `t` asks only the
  nearest ship, and on a tie the first by letter.
- A refused tow gives the first of these reasons: she isn't at sea, I'm towing another, she has a
  route to the harbor, she's too far off, or I'm too fast, ahead or astern.
- With no choice, and no ship within three steps, `t` says that every ship has her own route to the
  harbor if all those at sea have, whatever their orders. Otherwise it says that they're too far off.
- My tow takes a step in 0.3 seconds, in any water that she can pass. I gather speed as usual, up to
  10 knots, and the line never holds me back.
- The line's six cells are measured from the middle of her cell to the middle of mine. Any break in
  the strain gives the next one its whole three seconds.
- However a tow ends, she follows, unless I ended it with `h`.
- A refusal, or a parted line, is reported for two seconds of sailing. A refusal goes sooner if any
  `h`, `f` or `t` is accepted, and a parted line if I take any ship in tow. An accepted order clears no
  other report that's still true.
- Reports take the legend's row, and then the keys'. With more than two, the line comes first, then a
  refusal, a ship in the way and an impact.
- Once no ship is at sea, the top row goes by the orders that they all had last, and doesn't say TOW.
- A countdown is 20 to 40 seconds by the pressure, plus an estimate of the trip back through the ice
  as it lies, grinding through any floes. It also outlasts each earlier countdown by the trip from
  that ship.
- A countdown stays fixed once it starts, so that I can trust the number, even if floes then drift
  into the way. So rule 3 holds with the limit that README.md gives.
- After 10 seconds beset, a ship loses a fiftieth of her load each second, down to half of it.
- A freighter that's freed and beset again gets a new countdown.
- Floes stop against land, ships and each other, leave slush behind them, and stay out of the
  anchorage and the harbor. A piece of fewer than three cells crumbles.
- A floe marks the open water that its next move will cover, and waits until each such cell has been
  marked for two seconds without a break, in any wind and however lately the water was opened. So it
  crosses open water at a cell in about two seconds at most. Over solid ice it doesn't wait.
- Nothing else is marked. A mark goes as soon as its floe breaks up, turns away or is stopped, as it
  is by a ship that sails into the marked water. Its next try gives two seconds' warning again.
- Marked water is as passable as it was, for the freighters and for me. No course dot is drawn on it.
- When two floes want the same water, the second waits for the first.
- When a floe stops me, the screen says to go astern and ram. For an old floe it says to cast off
  first, for just as long as I'm towing. While a ship is beset, it says to keep grinding instead. Such
  a report takes the legend's place for two seconds.
- The legend's "old floe 12kn" is a label, and not advice, so rule 11 doesn't cover it.
- The convoy's signal is the first of these that applies: an SOS, a call for help, the ships on
  hardened ice ("in a channel that's closed"), the ships on closing ice, and the ships that are lost.
- At an odd width, the chart shows no sea in its last column.
- A ship or harbor that's out of sight has a marker on the chart's edge, with its direction and
  distance. It moves along the edge to keep off marks and closing ice, if there's room.
- A pool never freezes, but ice can close round a ship in a small one, and floes drift into any. No
  text in the game or in README.md promises more.
- Running aground only stops the icebreaker. Nothing damages her.
- Each shift of the wind is two degrees colder, down to -40°, and colder water freezes faster.
- `b` is offered while the clock runs, a ship is at sea, and every ship at sea is following and has her
  own route to the harbor. The offer shares the row of the convoy's signals, and isn't shown in a pause.
- `b` gives just the result that I'd get by touching no key, with my helm and engine as they're set.
- If a ship would be beset on the way, however briefly, or would still be at sea after a minute, `b`
  skips nothing. The offer then gives way for two seconds to a notice that names her, which isn't a
  refusal. The notice goes sooner if the offer would have.
- A voyage ends when every freighter is delivered or crushed. Sailing it again replaces its score.
- Nothing is saved, and the score and the seed are printed on leaving in any way. After the last
  voyage they're those of the season that I finished, until I first cast off in the new one. The last
  voyage's result gives the seed too.
- The game pauses if the terminal becomes too small.

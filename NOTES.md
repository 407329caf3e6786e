# Notes

## Open questions
- The spec doesn't say what a freighter should do when the channel is blocked far ahead of her. She
  stops where she is and signals, and doesn't steam up to the blockage.
- It doesn't say how long a fair chance at rescue is. Here it's at least 20 seconds, and more for
  every cell of sea between the ship and the icebreaker.

## Rules that must always hold
1. A freighter only ever moves into water that she can pass through.
2. A freighter with a route open follows it, unless I told her to hold. With none, she waits and
   signals for help.
3. No ship is lost without warning. I see a countdown that is long enough to get back to her, and
   opening the water beside her saves her.
4. Ice behaves the way it looks, and a channel shows that it's closing before it closes.
5. The wind only shifts as the forecast said, and when it said.
6. The ice never leaves my icebreaker stuck for good, and never drifts over a ship.
7. My score is exactly the cargo that reached the harbor.

# Reviews

## 2027-01-09, of b00f4b1
Places are in meters east and south. At 756 by 564, (x, y) is the pixel (3x + 18, 3y + 66).

### What was tried
- **On the rules:** 600 seasons with some 35,000 taps and holds, half of them aimed around holes.
  Nothing panicked, no whale jumped or lacked the air to get back, no hole was overfull, and no pod
  spent a minute gathering, crossing or turning back. Each result matched its tally, and came within
  16 seconds of freeze-up.
- **In Chromium:** a whole season with 52 draws, whose cards and total matched the rules run outside
  the page. Huge, negative, empty and malformed seeds. A mouse or a finger held as the guide opens,
  a release over a card, a right click, a lost GPU, 150 random steps, "Try again", and the result
  and the guide in small windows. All of that behaved. There was no real GPU or touch screen.

### Bug: a press in or beside a hole reopens a frozen one instead
Open `/?seed=7`, tap (170, 30) at 8:59, and wait until 8:19, when that hole has frozen shut. Then do
either of these. Both were seen in the page, and the figures are from the same steps on the rules.

1. **Press inside a hole.** Press (175, 30) and hold for a second, which opens a hole with a radius
   of 5.8 m. A second later, tap (172, 30), which is open water 3 m from its center.
   - Right: it widens to 6.1 m, for 300 units of strength. The ticket says "A press within a hole's
     radius still widens it", and README.md says to hold to widen a hole.
   - Seen: it stays at 5.8 m. A second hole of 3.2 m opens at (170, 30), with its center inside the
     first, for 3,200 units. A hold that strays to (172, 30) does the same.
2. **Press beside a hole.** Tap (176, 30). A second later, tap (168, 30), which is 8 m from it. No
   whale is at it, and no other hole that shows is near.
   - Right: it's drawn to (168, 30). The guide says that a press just beside a hole draws it "unless
     a whale is at it or another hole is too near", and the ticket counts only holes that show.
     (The ticket's words "a press that would widen a hole today" could excuse this one.)
   - Seen: it stays. A second hole opens at (170, 30), 6 m from it, for the full 3,200 units.

The second brings back the trap that drawing was meant to end. On the rules, in the deep cold, a
calf could swim 45 m, a hole had frozen shut at 46 m, and one was open at 50 m. A tap at 43 m cost
6,400 units and opened a hole at 46 m, beyond the arc. Taps at 42, 41 and 40 m only widened that.

### For the owner to decide
Each of these looks deliberate, and each was seen.

- **A hole that a whale is at can't be drawn,** though the ticket makes no such exception. At
  `/?seed=7`, at 9:00, a tap at (130, 66) only widens the hole at (139, 66), where a scout is.
- **A scout that's already making for a hole reopens it after it's drawn.** A hole was drawn from
  50 m to 42 m ahead of a pod. Three seconds later both places were open water, 8 m apart, though
  the ticket leaves none at the old place.
- **A press on bare ice can open its hole almost 4 m from the hand,** where one froze lately. After
  the bug's first two steps, a tap at (167, 30) opens it at (170, 30). A press just inside a pod's
  arc can so be spent on a hole outside it.
- **Along a shore, a drawn hole can land 6 m from the hand.** A tap at (120, 11) draws a hole from
  (120, 27), which is 16 m off, to (120, 17). The ticket says "only to my hand".
- **A press on a pool's outer water moves it.** The picture's water reaches well past the radius. At
  `/?seed=7`, hold at (175, 30) for 1.2 seconds, and then tap the water at (182, 30). The hole jumps
  there, at a new hole's cost, where a player may have meant to widen it.

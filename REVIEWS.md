# Reviews

## 2027-01-09, of b00f4b1
Places are in meters east and south. At 756 by 564, (x, y) is the pixel (3x + 18, 3y + 66).

### What was tried
- **On the rules:** 600 seasons with some 35,000 taps and holds, half of them aimed around holes.
  Nothing panicked, no whale jumped or lacked the air to get back, no hole was overfull, and no pod
  spent a minute gathering, crossing or turning back. Each result matched its tally, and came within
  16 seconds of freeze-up.
- **In Chromium:** a whole season with 52 draws, whose cards and total matched the rules run outside
  the page. Huge, negative, empty and malformed seeds. A mouse or a finger held as the guide opens,
  a release over a card, a right click, a lost GPU, 150 random steps, "Try again", and the result
  and the guide in small windows. All of that behaved. There was no real GPU or touch screen.

### Bug: a press in or beside a hole reopens a frozen one instead
Open `/?seed=7`, tap (170, 30) at 8:59, and wait until 8:19, when that hole has frozen shut. Then do
either of these. Both were seen in the page, and the figures are from the same steps on the rules.

1. **Press inside a hole.** Press (175, 30) and hold for a second, which opens a hole with a radius
   of 5.8 m. A second later, tap (172, 30), which is open water 3 m from its center.
   - Right: it widens to 6.1 m, for 300 units of strength. The ticket says "A press within a hole's
     radius still widens it", and README.md says to hold to widen a hole.
   - Seen: it stays at 5.8 m. A second hole of 3.2 m opens at (170, 30), with its center inside the
     first, for 3,200 units. A hold that strays to (172, 30) does the same.
2. **Press beside a hole.** Tap (176, 30). A second later, tap (168, 30), which is 8 m from it. No
   whale is at it, and no other hole that shows is near.
   - Right: it's drawn to (168, 30). The guide says that a press just beside a hole draws it "unless
     a whale is at it or another hole is too near", and the ticket counts only holes that show.
     (The ticket's words "a press that would widen a hole today" could excuse this one.)
   - Seen: it stays. A second hole opens at (170, 30), 6 m from it, for the full 3,200 units.

The second brings back the trap that drawing was meant to end. On the rules, in the deep cold, a
calf could swim 45 m, a hole had frozen shut at 46 m, and one was open at 50 m. A tap at 43 m cost
6,400 units and opened a hole at 46 m, beyond the arc. Taps at 42, 41 and 40 m only widened that.

### For the owner to decide
Each of these looks deliberate, and each was seen.

- **A hole that a whale is at can't be drawn,** though the ticket makes no such exception. At
  `/?seed=7`, at 9:00, a tap at (130, 66) only widens the hole at (139, 66), where a scout is.
- **A scout that's already making for a hole reopens it after it's drawn.** A hole was drawn from
  50 m to 42 m ahead of a pod. Three seconds later both places were open water, 8 m apart, though
  the ticket leaves none at the old place.
- **A press on bare ice can open its hole almost 4 m from the hand,** where one froze lately. After
  the bug's first two steps, a tap at (167, 30) opens it at (170, 30). A press just inside a pod's
  arc can so be spent on a hole outside it.
- **Along a shore, a drawn hole can land 6 m from the hand.** A tap at (120, 11) draws a hole from
  (120, 27), which is 16 m off, to (120, 17). The ticket says "only to my hand".
- **A press on a pool's outer water moves it.** The picture's water reaches well past the radius. At
  `/?seed=7`, hold at (175, 30) for 1.2 seconds, and then tap the water at (182, 30). The hole jumps
  there, at a new hole's cost, where a player may have meant to widen it.

## 2027-01-09, a second review, of 9aadcee
The code is the same, so the bug above still stands. That review looked at presses. This one looked
at what the pods decide, at long runs, and at the keys, the sound and phones.

### What was tried
- **On the rules:** 12,000 seasons with no presses, and 5,000 with a player who taps inside each
  pod's arc, watching for pods that wait, give up or turn back with open water in reach. Four
  endless migrations of 24 hours each, checked in every tick for the air to get back, lowest air
  first, and crossings within the calf's range. None of those broke, and nothing panicked or piled
  up.
- **In Chromium:** a whole season with the sound on, following a pod while the cards changed order,
  and then closing the result, bringing it back and trying again. A capital P, Ctrl+P, keys inside
  the dialogs, and the guide's link and then Back. Emulated phones from 320 by 568 to 844 by 340.
  The sound was seen to run, but not heard. There was no real GPU or touch screen.

### Bug: a pod turns back from the open sea, with the air to reach it
Open `/?seed=6869`, press nothing, and watch the Aurora pod from 6:00. Its calf can swim 45 m. At
5:52 it sets out for the sea, 33 m away, on news that's 67 seconds old. This was seen in the page,
and the figures are from the same season on the rules.

- Right: it swims on, and is at the sea by about 5:46. README.md has a pod turn back when it finds
  ice or a whale has to for air, and says that news ages "until a whale is within 14 meters and sees
  whether the hole is open". Nobody had seen ice, and the sea never freezes.
- Seen: at 5:49, just after its card says that the news is 70 seconds old, it turns round. It's then
  14.4 m from the sea and 18.3 m from the hole that it left, and its calf has the air for 26 m. The
  notice says "The news was too old, and the Aurora pod has turned back." It reaches the sea at
  5:13.

At `/?seed=3397`, at 6:37, the Aurora pod gives up a crossing of 20 m after one stroke.

It's rare: 8 of the 12,000 seasons with no presses had it, and 8 of 4,000 played ones. But it can
lose a season. In one of those played, six pods were out, and the seventh turned back at 0:10, 20 m
from the sea, and wintered.

### For the owner to decide
Each of these was seen. The README allows or is silent on each, and the seeds need no presses.

- **A pod can wait for minutes with the sea inside its arc.** At `/?seed=1848`, the Lantern pod is
  41 m from the sea from 7:05 until 5:19, and its calf can swim 45 m. Its scouts reach the sea five
  times, at places that are out of range, before one finds a place that isn't. At 5:40 its card says
  "The next hole is 46 m on: too far for Wisp". The longest such wait was 156 seconds.
- **Pressing an open hole inside the arc doesn't bring the scouts,** since widening isn't heard, and
  they don't go back to check stale news. On the rules, a player kept such a hole open, 35 m ahead,
  and the pod took 111 seconds to set out.
- **Another pod's whale can make a pod give up a good crossing.** This is the README's gap, "if
  nothing freezes and no other pod is in the way". At `/?seed=914`, the Lantern pod gathers at 8:34
  for an open hole that its own scout is making for. It switches to one that another pod's scout
  visits, both scouts leave, and by 8:26 it has neither. It crosses to the first at 7:55. At
  `/?seed=334`, the Hoarfrost pod gives up at 5:38, and doesn't set out until 3:55.
- **A player with a touch screen can't check their strength.** The ring shows only while a finger is
  down, and is centered under it. A tap without the strength does nothing, and nothing says why.
- **At 844 by 340, four cards hide a sixth of the ice in which a hole can open,** though the README
  says that the whole view has all of it. At `/?seed=7`, at 5:00, a hole near the south shore is
  under them.
- **Following a pod takes the keys from the ice.** After a press on its card, Enter stops following
  instead of pushing. When a followed pod leaves, the focus doesn't go back to the picture.

# Reviews

## 2027-01-09, of 6b35cf9

I drove a plain build in Chromium, by mouse, keys and simulated touch, in windows from 390 to 1920 wide.
I tried drops outside the stage, a move in a second tab during a drag, a name with markup, emoji and
Hebrew, six tricks of six beats, and 500 random presses, drags and keys while paused. Without the page,
I taught 120 random tricks and gave each an encore and two matinees, and put on shows after 2,000 tugs of
free play, of held limbs, and of a toy that's out of reach. Nothing panicked, no saved work was lost, no
control changed a memory or a photo, and at least 39 of 40 puppets still got their ovation.

"Stretch" is the ticket's trick, and places are a grown-up's.

### Bugs, worst first

**1. A mark can be left where its part can never touch it.**
- *Input:* Pick Stretch, and choose mark 2, the front foot. Press Right three times, Up eight times, Right,
  Shift with Right twice, and Shift with Up twice. That's 200 ahead and 216 up.
- *Right:* It's refused, with the reason. The ticket says that this must hold: "Moving a mark never leaves
  it where its part could never touch it." A touch is 24 away or less, and on a fine grid of all its
  poses the foot comes no nearer than 24.38. It isn't seen to touch at any younger age either.
- *Seen:* The move is made and saved, with no word. The guide goes on saying that Pip has to touch both
  marks, and the lesson never ends. With mark 1 moved in to 174 ahead, 20 grown puppets had 2,000 tugs
  each, and none touched mark 2 once. A draft with that mark is kept, too. README.md named this gap, as
  "half a small step", but also said that the most exact of tugs touches a mark at the edge.

**2. In a laptop's window, the reason for a refused move can be out of sight.**
- *Input:* In a window of 1366 by 650, shelve three tricks of six beats. Pick the first, drag a mark out of
  reach, and drop it.
- *Right:* The caretaker sees why it went back. The ticket says "Either way, the page says why."
- *Seen:* The mark jumps back, and nothing on the screen says why, though the whole stage is in view. The
  reason is 21 pixels below the window's bottom edge. It's also hidden with five tricks of four beats, and
  at 1280 by 720 with five of six. On a phone of 390 by 664 that's scrolled just far enough to pick
  Stretch, both copies of the reason are off the screen, while mark 2 is on it and can be dragged.

**3. Escape doesn't let go of a mark, once the focus has moved on.**
- *Input:* Pick Stretch, Tab through "Mark 1" and "Mark 2" to "Steady the arm", and press Escape. Or choose
  a mark, click "Gentle", and press Escape.
- *Right:* The arrows and the shade go. README.md says that they stay "until you press Escape", and the
  card says "Escape lets go of it."
- *Seen:* The mark stays chosen and shaded. Anyone who tabs past the marks is left like that.

### For the owner to decide

- **A mark can be hopeless without being untouchable, and the guide never says so.** Press Up four times on
  Stretch's mark 2, to 150 ahead and 166 up. None of 20 grown puppets learned that in 2,000 tugs, though
  the foot touched it ten times in all. One press lower, 19 learned it within 200. README.md says
  "hundreds of tries". Should such a place be refused, or get a warning?
- **With help on, marks at the edge make the stage stutter.** Steady the back leg, and choose Time-lapse.
  Stretch falls from 59 frames a second to 43, or to 20 with mark 1 at 249 ahead. With six of the worst
  marks for the hand, such as 271 ahead and 262 up, it's 2 frames a second, with stalls of 0.65 seconds.

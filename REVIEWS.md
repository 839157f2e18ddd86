# Reviews

## 2027-01-09, of 6b35cf9

I drove a plain build in Chromium, by mouse, keys and simulated touch, in windows from 390 to 1920 wide.
I tried drops outside the stage, a move in a second tab during a drag, a name with markup, emoji and
Hebrew, six tricks of six beats, and 500 random presses, drags and keys while paused. Without the page,
I taught 120 random tricks and gave each an encore and two matinees, and put on shows after 2,000 tugs of
free play, of held limbs, and of a toy that's out of reach. Nothing panicked, no saved work was lost, no
control changed a memory or a photo, and at least 39 of 40 puppets still got their ovation.

"Stretch" is the ticket's trick, and places are a grown-up's.

### Bugs, worst first

**1. A mark can be left where its part can never touch it.**
- *Input:* Pick Stretch, and choose mark 2, the front foot. Press Right three times, Up eight times, Right,
  Shift with Right twice, and Shift with Up twice. That's 200 ahead and 216 up.
- *Right:* It's refused, with the reason. The ticket says that this must hold: "Moving a mark never leaves
  it where its part could never touch it." A touch is 24 away or less, and on a fine grid of all its
  poses the foot comes no nearer than 24.38. It isn't seen to touch at any younger age either.
- *Seen:* The move is made and saved, with no word. The guide goes on saying that Pip has to touch both
  marks, and the lesson never ends. With mark 1 moved in to 174 ahead, 20 grown puppets had 2,000 tugs
  each, and none touched mark 2 once. A draft with that mark is kept, too. README.md named this gap, as
  "half a small step", but also said that the most exact of tugs touches a mark at the edge.

**2. In a laptop's window, the reason for a refused move can be out of sight.**
- *Input:* In a window of 1366 by 650, shelve three tricks of six beats. Pick the first, drag a mark out of
  reach, and drop it.
- *Right:* The caretaker sees why it went back. The ticket says "Either way, the page says why."
- *Seen:* The mark jumps back, and nothing on the screen says why, though the whole stage is in view. The
  reason is 21 pixels below the window's bottom edge. It's also hidden with five tricks of four beats, and
  at 1280 by 720 with five of six. On a phone of 390 by 664 that's scrolled just far enough to pick
  Stretch, both copies of the reason are off the screen, while mark 2 is on it and can be dragged.

**3. Escape doesn't let go of a mark, once the focus has moved on.**
- *Input:* Pick Stretch, Tab through "Mark 1" and "Mark 2" to "Steady the arm", and press Escape. Or choose
  a mark, click "Gentle", and press Escape.
- *Right:* The arrows and the shade go. README.md says that they stay "until you press Escape", and the
  card says "Escape lets go of it."
- *Seen:* The mark stays chosen and shaded. Anyone who tabs past the marks is left like that.

### For the owner to decide

- **A mark can be hopeless without being untouchable, and the guide never says so.** Press Up four times on
  Stretch's mark 2, to 150 ahead and 166 up. None of 20 grown puppets learned that in 2,000 tugs, though
  the foot touched it ten times in all. One press lower, 19 learned it within 200. README.md says
  "hundreds of tries". Should such a place be refused, or get a warning?
- **With help on, marks at the edge make the stage stutter.** Steady the back leg, and choose Time-lapse.
  Stretch falls from 59 frames a second to 43, or to 20 with mark 1 at 249 ahead. With six of the worst
  marks for the hand, such as 271 ahead and 262 up, it's 2 frames a second, with stalls of 0.65 seconds.

## 2027-01-09, a second review, of 35256ad

The code is as above, so I looked away from moving marks, and didn't try those three bugs again. In a plain
build in Chromium, I tried toys on phones both ways up, double clicks, odd names, the Back button, blocked
storage, two windows at once, and 1,500 tugs of Time-lapse with the sound on. I played two older versions
of the page, opened their saves in this one, and left the old tab open. Without the page, I restrung 12
grown puppets at random six times each, and each relearned every gesture, in 196 tugs at worst. Shows were
faultless after 1,500 tugs with all strings tied, with one toy left out, or with help changed at every tug.
Nothing panicked. The only work that was lost is in the first question for the owner.

Touch was simulated, and places are a grown-up's.

### Bugs, worst first

**1. On a small phone that's held sideways, a toy or a draft can stop the page from scrolling.**
- *Input:* On a phone of 375 by 667, pick the star, scroll until the stage is at the top of the screen, and
  turn the phone sideways. Swipe up or down.
- *Right:* The caretaker can get back to the shelf, the guide and Pause. The page is meant to work on a phone.
- *Seen:* The stage fills the screen, and ten swipes across it didn't scroll at all, even 6 pixels from the
  screen's edge. They move the star or steady a limb. The star can't be put away, since the shelf is out of
  sight. It's the same at 640 by 360 once the stage fills the screen. With a draft open, the swipes move its
  mark, and Keep and Cancel are out of sight. Only a swipe that began 2 pixels from the edge scrolled.

**2. With a toy out, a swipe that begins on Pip steadies a limb.**
- *Input:* On an upright phone of 390 by 664, pick the star for a newborn. Put a finger on its hanging hand,
  and swipe up 150 pixels, as if to scroll to the shelf.
- *Right:* Nothing is steadied. README.md says that a click does that, and with no toy out, the same swipe
  scrolls the page and steadies nothing.
- *Seen:* The page stays where it is, and the arm is held, so Pip can't do its lesson: "Pip can't get to
  the star". A swipe from its trunk holds the body. The hold is saved, and lasts until it's undone.

**3. The guide says that Pip could never get to a toy, while Pip is touching it.**
- *Input:* Pick the ball for a grown puppet, and press the stage at 183 ahead and 88 up, which is 33 further
  out and 30 lower than usual. Let Pip go on.
- *Right:* The guide coaches the kick, since the foot can get there.
- *Seen:* "Pip could never get to the ball there. Drag it somewhere else." It still said so as Pip said
  "Another kick. I'm good at this." Three puppets of five did that on the page, within 33 tugs. Without the
  page, 6 of 10 did within 200. I found it only at the edge of a part's reach.

**4. A warning about a toy takes away a birthday that has been earned.**
- *Input:* Teach a newborn the reach and the wave. Pick the flower, and steady the body. Or pick the star,
  and hang it out of reach.
- *Right:* "Have a birthday" stays. README.md offers it "once it has done enough gestures at its age".
- *Seen:* The button goes while the warning lasts, and the card reads "2 of 2 gestures before it can grow".

### For the owner to decide

- **Two windows lose a change more often than README.md suggests.** It says that one can be lost if two tabs
  save "within a few milliseconds". With a grown Pip in Time-lapse in one window, I pressed "Keep the trick"
  in another 160 times. In 17, the draft closed as if it had been kept, the trick ended up on neither shelf,
  and nothing said so. In another 17 the draft stayed, as it should. At the gentle pace, none of 60 was
  lost. A faster machine may lose fewer. Is one in ten too many?
- **A matinee judges a gesture where its toy usually hangs, and not where it was taught.** Nothing tells the
  caretaker so. I taught 20 newborns the reach with the star at 170 ahead and 200 up, which the guide
  accepts. All 20 encores went right, but in a matinee straight afterward, 15 fluffed it, which costs the
  tick. With the star left alone, 2 did. Should the guide say so, or the matinee aim where Pip was taught?

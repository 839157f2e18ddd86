# The Marionette Finds Its Feet

Pip is a newly carved marionette that holds its own control bar, and has no idea which string moves
what. It finds out by tugging. You're its caretaker, and your job is to raise it to opening night.

The page is written in Stet, whose pages are experimental. It has been tried only in Chromium.

    stet run --watch    # serves it at http://127.0.0.1:8080, and needs Node 22.15 or later
    stet test           # the page's tests need Chromium
    stet prove

## How to play

- **Dangle a toy** from the shelf, to teach a reach, a wave, a bow, a kick or a jig. Drag it about,
  or use the arrow keys on the stage. Pip has to touch it two or four times in a row, on purpose.
- **Make the lesson simpler.** Click a limb to hold it at rest, which also calms the others. Click a
  reel on the bar to tie off its string. The panel has buttons for both.
- **On a touch screen,** tap where you'd click. A swipe that begins on the toy, or on a mark that can be
  moved, drags that. Any other swipe scrolls the page, and moves, steadies and ties off nothing. A tap on
  the bare stage places the toy or a draft's mark. A pen counts as a finger.
- **Or leave Pip alone,** and watch the Practice tab to see why it goes where it does.
- **Have a birthday,** once it has done enough gestures at its age. Some strings snap, the new ones
  go on crossed, and its wave becomes a kick. Teach it again, or move the strings back yourself.
- **Move a string** by picking a hook from its list, which swaps it with the string that's there. By
  keyboard, go to the hook with the arrows or by typing, and press Enter. Escape, or leaving the list,
  drops the choice.
- **Look through the album,** which keeps the first of each gesture. An encore repeats that photo's
  very tugs on today's strings.
- **Put on a show,** when it's grown and can do all five gestures. That button, like the birthday's,
  stays beside any warning about a toy or a trick.
- **Invent a trick,** at any age, and pick it from the shelf to teach it. If a mark turns out to be
  badly placed, move it during the lesson.
- **Put on a matinee** of the acts that you choose, from the notebook's Matinee tab.

Pip is saved in the browser after every tug. If it's playing in another tab, this one pauses. A tab
that has slept through another's saves catches up at its next tug or change, and drops that one.

If the save can't be read when the page opens, the page says so in place of the stage, and waits. Once
you accept a new puppet, its first save copies the damaged text to the key `marionette.unread`, and
replaces it. If another tab saves a puppet meanwhile, this one takes that up. A tab that's already
playing when its save is damaged keeps its puppet, and makes the same copy at its next save.

## Tricks

A trick is a name and two to six beats. A beat is a part, and a numbered mark for that part to touch.
Marks grow with Pip.

- **Inventing.** Choose a beat, and the stage shades all that its part could touch. Press on the stage
  or drag to place its mark, or use the arrow keys, with Shift for small steps. Pip carries on meanwhile,
  but the stage's toy, limbs and reels can't be pressed until you keep the trick or cancel.
- **Keeping is refused,** with the reason and the draft intact, if the name, less its outer spaces, isn't
  1 to 20 characters, or is a gesture's or a shelved trick's, ignoring case. An emoji or an accented
  letter is one character. A name counts as empty if Unicode calls each of its characters white space,
  zero-width or ignorable. It's also refused with fewer than two beats, with a mark that its part could
  never touch even with no help and no snapped string, or with six tricks on the shelf.
- **If another tab saves over a trick** that was kept in this one, before it has heard of it, the draft
  opens again as it was, and says that it wasn't kept. If another draft is open, that one says so, and the
  lost draft follows it. None comes back if the other tab saw the trick, and then retired it or carved a
  new puppet.
- **A mark is in reach** if some tug brings a grown-up's part within 24 small steps of it, and Pip would
  see that as a touch. It sees to the nearest step, so a mark less than a step inside the limit may be
  refused.
- **A mark that's in reach may still be very hard.** At the edge of the shade, Pip may not learn it in
  thousands of tries, and the guide doesn't warn of that. Move it further in during the lesson.
- **Teaching.** Picking a trick hangs its marks in place of any toy. Pip earns the tick by touching them
  all in order, from the first, on purpose, in one row. A row starts from rest, and each later beat goes
  straight on from the last. After a miss or a fluke, Pip works on that mark until it touches it on
  purpose, and then goes back to the first. A birthday clears the tick. Tricks never count toward a
  birthday or opening night, and add no places to practice.
- **Moving a mark.** During a trick's lesson, paused or not, drag any of its marks. Or go to its button
  under the shelf, and use the keys as in a draft. The chosen mark has arrows round it, and its part's
  reach is shaded, until you let go of it with Escape or press elsewhere on the stage. A press picks up the nearest
  mark, and not the limb or reel behind it. Of marks that are equally near, it picks up the one on top:
  the chosen one, then Pip's next, then the lowest number. While a draft is open, only its marks move.
- **A mark moves when it's dropped.** Until then it hangs where the drag began, and Pip aims there. It
  stays there if the drag is interrupted, or if its part could never touch the new place, by the test for
  keeping a draft. A key that would take it to such a place does nothing. The page says why.
- **After a move,** the lesson goes on. As with a toy, a break ends, and a row that's under way starts
  again. A tug that was already aimed at the old place doesn't count. The new place is saved, and is the
  one that a matinee aims at. The trick loses its tick until a new row earns it, even if the mark is
  moved back. A move that's refused or interrupted, or that ends where it began, clears nothing. It's
  still the same trick, so it keeps its places on the shelf and the bill. Its one photo, and that photo's
  encore, keep the marks of their own day.
- **The album** keeps a trick's first success, after the five gestures, with an encore.
- **Retiring** a trick, once you confirm, takes it off the shelf and the bill. That ends its lesson, and
  a matinee that began with it on the bill. Its photo and encore stay. A later trick is a different
  one, even with the same name and marks.

## Matinees

The bill has up to eight acts. An act is a gesture or a shelved trick that has a photo, ticked or not,
and may be repeated. A matinee can go on at any age, if the bill has an act and no string is snapped.

It goes as a show does, and performs the bill as that was when it began. Each act is named on the stage,
and has its own verdict. A fluffed act loses its tick, and a matinee never earns a tick, a photo or the
ovation. Picking a toy or a trick, an encore, or another performance cuts it short. The verdicts stay
under the stage until the next matinee or show.

A matinee judges a gesture where its toy usually hangs, wherever it was taught. So a gesture that was
taught somewhere else may be fluffed, though its encore goes right.

## Limits

- A toy, a row of touches, a draft, a show, and a matinee and its verdicts end at a reload. Pip, its
  strings, its help, its album, its tricks, their ticks and the bill last until you carve a new puppet.
- Saves from before there were tricks still open. The page from before then can't read today's saves.
- In a short window, the reason for a refused move can be off the screen.
- Escape lets go of a mark only while the stage or a mark's button has the focus.
- At the very edge of a part's reach, the guide may say that Pip could never get to a toy that it can touch.
- With help on, marks at the edge make Time-lapse stutter.
- A finger that slips by even a pixel as it taps a lesson's mark moves it, which costs the tick until the
  next full row.
- A save from when a move left the tick alone keeps its ticks, since it doesn't say which were earned
  after the move. Such a tick goes at the next move, fluff or birthday.
- An older save may have a mark that's just out of reach, or a name that can't be seen. It still opens,
  and the mark can be moved in.
- A save that's well formed is believed, even if it was edited by hand. A tug count of 2^56 stops the
  stage, though play can't make such a save.
- On a phone, or in a browser that can't draw a `<select>`'s list in the page, an open list of hooks is
  the browser's own. There it's up to the browser whether Escape counts as a pick.

## How Pip learns

A memory is the pull on each of eight strings, where the hand, nose and feet were then seen, and
which strings wouldn't budge. To reach for something, Pip averages a few memories that landed nearby.
After a miss, it *experiments* by changing that plan at random, and once it's past infancy it also
tries leaving out strings that don't seem to help. If a part lands far from where it expected, it
doubts the plan's oldest memory and all that came before it. Nothing else tells it that its strings
have been crossed. A miss that a stuck string could explain casts no doubt, unless Pip knows that
string to be for another part. Its hunch about a string doesn't fade while the string is stuck.

It keeps 500 tugs at most, and always its latest 100. When it's full, each new tug makes it forget
one that it can spare. That's the oldest for which four later tugs have put each part in the same
small square of the stage, leaving out any part that it has wholly come to doubt. If there's no such
tug, it makes do with three later ones, and so on. A held limb stays in one square, so what Pip knew
of it is kept.

Help reaches it only through a tug, too. At its next tug it notices a string that's tied off, since
the knot is on its own bar. It finds that a string leads to a held limb only by pulling or
straining on that string. It keeps a strain on any that it has found stuck, tied ones too, so that it
feels it come free at the first tug after you let go. Until then it plans by what it last felt. A show
lets go of everything and has no second tries, so if Pip still thinks that a string is stuck, it first
limbers up with one slack tug.

Its skill in each of nine places is how near its trusted memories have come, as a whole percentage.
Its improvement there is how much of that skill it owes to its last ten tugs. A toy overrides its
choice of where to practice, though it takes short breaks from one.

## The rules, and how they're checked

**It plans a reach only from tugs that it has tried, and their observed results.**
- *Proved:* A plan's pulls are the average of some remembered tugs, so none is harder than one that it
  remembers. It expects the part at the average of where it saw that part in those same tugs. With no
  memories there's no plan.
- *Proved:* Every reach, in free play, a lesson, a show or a matinee, has the plan that its memories
  give. If it isn't an experiment, the tug that's made pulls just what was planned, apart from strings
  that won't budge. The reaches of a show or a matinee are never experiments.
- *Proved:* Two puppets with the same memories, age, luck and place in a lesson or show choose the same
  tug, however their strings are wired, snapped, tied off or held. A tug's pulls, pose and feel don't
  change if two strings that it neither pulls nor strains change places.
- *Proved:* An encore's steps are the very pulls of its photo, whatever the wiring is now, and Pip tries
  each step just as it's written.
- *Only tested:* That it picks good memories to blend, and so learns. How an experiment changes a plan,
  when a lesson experiments or takes a break, and where each toy and each step of a show has it aim.

**It remembers what it observed.**
- *Proved:* Landing a tug adds one memory, of the pulls that the strings allowed, where the parts went
  and which strings it found stuck. No earlier tug is rewritten or reordered. Just one is forgotten, only
  when there are 500, and never one of the latest 100. Doubts grow only by that tug's surprise, for the
  part that it aimed, in the plan's oldest memory and those before it.
- *Proved:* Two puppets with the same memories, who make the same attempt and see and feel the same,
  forget and doubt the same things, however they're really strung or helped.
- *Only tested:* How the joints place the parts, how large a surprise is, and which tug it can spare.

**Leaving help on doesn't wear away its skills.**
- *Only tested:* Under ties and holds that are drawn at random, no skill falls by more than ten points,
  no hunch about a stuck string fades away, and a true plan that's held back casts no doubt. After
  as many as 2,000 tugs of help, at least 16 puppets of 20 put on a faultless show. The odd one that
  doesn't has usually blended in a memory from before a birthday, which it couldn't try while it was held.

**It practices where it has lately improved most.**
- *Proved:* With no lesson and nothing to perform, it practices, once it has tried each string that it
  thinks is free. Whenever it practices, no other place has a greater improvement, and it aims the right
  part at one of that place's three spots, for its present size. Improvement is its skill, less the
  skill that it would have without its latest tugs.
- *Only tested:* How skill is measured, that "latest" means ten, that a tie can go to any place, and
  that the spots lie inside their place, which is tried for every place and age.

**Each string attaches to exactly one point.**
- *Proved:* Each string is on one hook, and no two share a hook, however they're moved or replaced.
  Nothing else moves one. A move disturbs only the string that it displaces, and replacing disturbs only
  those that snapped. Apart from swaying, a hook is lifted by its own string and no other.
- *Only tested:* That arrows and typing move no string, and that Enter moves one just as the mouse would.
- *Checked at run time:* A saved puppet is checked for a shared hook as it's read.

**Restringing never secretly updates its memories.**
- *Proved:* Moving, replacing or tying off a string, steadying a limb and growing all leave every memory
  and doubt as it was. Only landing a tug changes them. On the page, no control can land a tug. Only the
  stage's clock does, and never while it's paused.
- *Only tested:* That no control puts an earlier copy of Pip in its place, in this tab or from another.
  That its hunches stay wrong until its own tugs correct them, and which of them are marked wrong.

**Help holds.**
- *Proved:* A string that's tied off isn't drawn in, and a steadied limb's joints stay at rest. With no
  help, every pull goes through. Help lasts until you end it, or a birthday, a show or a matinee does.
- *Only tested:* That either kind of help shortens a lesson.

**The album keeps firsts.**
- *Proved:* When a tug completes a gesture or a trick that has no photo, a photo of that row of touches
  goes in, with that day's age, strings and tug number. Nothing else adds one. A touch counts only if it's
  on purpose: Pip aimed where the toy or mark hangs now, and wasn't experimenting. Any other touch is a
  fluke. The row starts again after a miss or a fluke, or when the toy or a mark is moved. The album has
  at most one photo of each gesture or trick, wherever its marks are moved, and no photo is changed or
  removed.
- *Only tested:* How near counts as a touch, for a toy or a mark. Where a toy has to hang for its gesture
  to look right, that a row lasts from one tug to the next, that a photo is saved at once, and that an
  encore is judged by what each of its tugs did on the strings that it was made on.
- *Checked at run time:* A saved album is checked for two photos of one gesture or trick as it's read.

**A trick earns its tick and its photo only by one row of all its marks, in order, on purpose.**
- *Proved:* A row starts at the first mark, and grows only when the right part touches the next mark on
  purpose. Any other tug ends the row, and no break comes in the middle of one. The trick gets its tick
  and its photo just when a row takes in its last mark. Nothing but a tug in a gesture's or a trick's own
  lesson earns it a tick, and moving a mark clears its trick's. So a tick is for the marks where they
  hang now, unless it came in an older save, as Limits says.
- *Only tested:* That Pip gets there. With no help, at least 18 newborns of 20 that can reach and wave
  learn a trick of four beats within 200 tugs, and 18 grown puppets within 80. That a birthday clears the
  tick, that a trick doesn't count toward one, and when the guide says that Pip is held back.

**A matinee that isn't interrupted performs just the bill that it began with, in order, with one verdict
for each act.**
- *Proved:* It starts just if the bill has an act and no string is snapped. It starts with no help, at the
  first beat of the bill's first act. Each of its reaches is for the beat that's due. An act's last beat
  adds one verdict and leads to the next act's first, or to the end. Arranging the bill doesn't affect a
  matinee that's under way. It earns no tick, photo or ovation.
- *Only tested:* How many beats an act has and where each aims, whether a verdict is right, that a
  fluffed act loses its tick, that it limbers up when it needs to, and what the page shows of it.

**Inventing, retiring and arranging change no memory and no photo. A trick tells Pip only where to aim.**
- *Proved:* None of them changes a memory or the album. In two lessons that aim the same part at the
  same place, Pip tries the same tug, if it has the same memories, age and luck, and is equally due to
  experiment, tidy or take a break.
- *Proved:* A refused draft changes nothing. A kept one adds one trick, with the draft's beats, that's
  different from every trick on the shelf or in the album. Retiring takes just that trick off the shelf
  and the bill, and leaves no lesson or matinee going that uses it. An act is added to the bill just if it
  has a photo, isn't retired, and there are fewer than eight.
- *Only tested:* Which drafts are refused, the shading on the stage, and moving and removing acts.

**Neither keeping a draft nor moving a mark puts a mark out of its part's reach.**
- *Proved:* A mark passes the check for reach only if a grown-up has a pose in which that part touches it,
  and is seen to. Every mark of a draft that's kept has passed.
- *Proved:* A mark moves just if its new place passes that check. If it doesn't, nothing changes. No other
  mark moves. The trick keeps its name, its parts and its places on the shelf and the bill, and has the
  new mark in each. It loses its tick, and no other act does. Nothing else alters a shelved trick.
- *Only tested:* That the check passes a mark that's a step or more inside the limit, and that a touch
  is 24 away or less. Which mark a press picks up, where a drag or a key takes it, that it goes back, and
  what the page shows and says.

**Moving a mark changes no memory, and tells Pip only where to aim.**
- *Proved:* It changes nothing about the puppet, its memories or the album, nor the tug that's under way.
  The lesson goes on with the new mark, and touches from before the move no longer count. Like any mark,
  it tells Pip only where to aim.
- *Only tested:* Which mark Pip goes for next. That 18 grown puppets of 20 learn a trick of two beats
  within 40 tugs, once its mark has been moved in from the edge.

**A birthday or a show that has been earned is on offer.**
- *Proved:* Whatever the guide says, it offers a birthday just if Pip is ready to grow, and a show just if
  it's ready for one, except during a show or a matinee.
- *Only tested:* When Pip is ready, and that the card draws that button.

**A save that couldn't be read on opening is never replaced without the caretaker's say.**
- *Proved:* While the page is waiting for that, it writes no save, and no tug begins or lands.
- *Only tested:* That it waits just when the save can't be read, says so, and stops waiting only when you
  accept a new puppet or another tab replaces the save.

**A trick that has just been kept is never lost without a word.**
- *Proved:* The save that a trick is kept in shows that Pip has had it, and the one before doesn't. Nothing
  in that puppet's life, such as retiring the trick, stops a later save from showing it.
- *Only tested:* That the page goes by that when another tab saves, says so, and gives the draft back. That
  a new puppet's save still shows it. A tab that's closed or reloaded before it hears of that save can't
  say anything.

### Where the proofs stop

- They're about one puppet's life. "Carve a new puppet" replaces the puppet and its album, and so does
  a save from another tab.
- The rest of saving is only tested. Every page test checks, after each event and frame, that the puppet on the stage
  has been handed over to be saved. Others check that a tab that's behind saves over nothing. Browsers
  have no lock on their storage, so if two tabs save at nearly the same moment, one change can be lost.
  That's common while one is in Time-lapse, and the page only says so for a trick that was kept.
- Most are about the rules behind the page, which are `Nursery`'s methods and what those call. That each
  control asks for the right change, to the right string, trick or mark, is only tested, in a browser.
  What's proved of the page itself rests on Stet's experimental model of one.
- They cover calls that return. That nothing panics is only tested, partly by clicking at random.
- A few pixels of the stage are tested. The rest of the drawing has only been looked at, and nobody has
  listened to the sound.

## The code

Everything is in site/src.

| | |
|-|-|
| senses.stet | All that passes between mind and body: pulls, sights and stuck strings |
| mind/ | Memories, hunches, plans and curiosity. It imports nothing from body/ |
| body/ | The skeleton, and the strings as they really are |
| life/ | The whole puppet, its lessons, its tricks, its album, and its shows and matinees |
| paint/ | Drawing on the canvas |
| state.stet, views/, words.stet, music.stet | The page |

The page uses Stet's look, tabs, dialog, toasts and icons, and extra/sortable for the bill. A draft is a
card and not a dialog, since the stage has to stay in use. Why a mark didn't move is a line of text and
not a toast, since a held key would pile those up. The page leaves out extra/data_table, since the
strings and the places to practice are short lists in a fixed order, with nothing to sort or filter.
It also leaves out widgets/shortcuts, since its keys all belong to the stage or to a list, and the
Select of widgets/menus, since a plain `<select>` steps while it's closed and gets a phone's own picker.

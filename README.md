# The Marionette Finds Its Feet

This is a web page on which you raise a puppet. Pip is a newly carved marionette that holds its own
control bar, and has no idea which string moves what. It finds out by tugging them. You're its
caretaker, and you tempt it with toys until it can reach, wave, bow, kick and jig, and is ready for
opening night.

## Run it, and take a first photo

You need Stet, and Node 22.15 or later. Stet's pages are experimental, and this one has been tried only
in Chromium.

1. Run this in the project's folder, and leave it running.

       stet run --watch

2. Open http://127.0.0.1:8080.
3. Click **Flower**, on the shelf beside the stage.
4. Click **Time-lapse**, at the top, and wait. That usually takes under 20 seconds.
5. When Pip's nose has touched the flower twice running, the page says "Pip's first bow is in the
   album." Scroll down to see the photo.

From there, the guide above the shelf says what to do next. If you've played here before, begin with
**Carve a new puppet**, at the foot of the page.

## The words used here

- A **tug** is one try, in which Pip pulls on its eight strings and sees where its four **parts** go.
  Those are its hand, its nose and its two feet.
- A **memory** is a tug's pulls, where the parts were then seen, and which strings wouldn't budge. Pip
  **doubts** memories that have misled it. An **experiment** is a tug that departs from its plan.
- A **hook** is a point on the body that a string is attached to.
- **Help** is steadying a limb, which holds it at rest, or tying off a string, so that it can't be
  pulled.
- A **gesture** is a reach, a wave, a bow, a kick or a jig. Each has its own toy.
- A **trick** is a name and two to six **beats** that you make up. A beat is a part, and a numbered
  **mark** on the stage for that part to touch. Until you keep it, a trick is a **draft**.
- An **act** is a gesture or a trick. Its **lesson** lasts while its toy or its marks are out.
- A touch is **on purpose** if Pip aimed where the toy or mark hangs now, and wasn't experimenting. Any
  other is a **fluke**. A **row** is an unbroken run of touches on purpose.
- A **tick** is the ✓ on the shelf that shows that Pip can do an act. A full row earns it.
- An **encore** repeats the tugs in a photo. A **show**, such as opening night, is all five gestures,
  with no toys and no second tries, and a faultless one earns the **ovation**. A **matinee** is like a
  show, but performs the **bill**, which is your own list of acts. Each act's **verdict** is that it
  went right or was **fluffed**.
- A **small step** is the unit of distance on the stage, where a grown Pip's arm is 148 long. An arrow
  key moves a toy or a mark by 12 of them. With Shift, it moves a mark by one.

## What is proved, and what is only tested

`stet prove` proves these for every input. The rules below say just how far each goes.

- Pip plans a reach only from tugs that it remembers, and practices where it has lately improved most.
- Each string is on exactly one hook, and nothing that you do to the strings changes a memory.
- The album keeps the first success of each act, and no photo is ever changed.
- A trick earns its tick only by a full row, and no mark is kept or moved out of its part's reach.
- A matinee performs the bill that it began with, in order.

`stet test`, which needs Chromium, checks the rest by example. It's only tested that Pip really learns,
that each control asks for the right change, and that the page shows the right thing. Nearly all of
saving is only tested, too. That nothing crashes is tested partly by clicking at random, and the proofs
cover only calls that return. A few pixels of the stage are tested, but the rest of the drawing has only
been looked at, and nobody has listened to the sound.

The proofs are about one puppet's life, which ends when you carve a new one or another tab's save
replaces it. Most are about `Nursery`, the type that holds the rules behind the page. The few about the
page itself rest on Stet's experimental model of one.

## The rules

A rule is proved only if it's marked **Proved**. Every other is only tested, unless it says otherwise.

### Lessons and help

Pick a toy or a trick from the shelf to teach it. Drag a toy about, or use the arrow keys on the stage.
A gesture takes a row of two or four touches, with the toy hanging where that looks right. A grown-up's
touch is within 24 small steps. Pip takes short breaks from a lesson.

Click a limb to steady it, which also calms the others, or click a reel on the bar to tie off its
string. The panel has buttons for both, and either kind of help shortens a lesson.

On a touch screen, tap where you'd click. A tap on the bare stage places the toy or a draft's mark. A
swipe drags the toy or a movable mark if it begins on that. Any other swipe scrolls the page, and
changes nothing. A pen counts as a finger, which is untested.

- **Proved:** A row ends at a miss or a fluke, or when the toy or a mark is moved, and no other tug
  comes in the middle of one. Nothing but a tug in an act's own lesson earns its tick.
- **Proved:** A string that's tied off isn't drawn in, and a steadied limb's joints stay at rest. With
  no help, every pull goes through. Help lasts until you end it, or a birthday, a show or a matinee
  does.

It's only tested what counts as a touch, and that a row lasts from one tug to the next.

### Birthdays and strings

Pip is ready for a birthday once enough gestures have ticks. That clears every tick and snaps some
strings. The new ones go on crossed, so its wave becomes a kick. Teach it again, or move the strings
back yourself. It's ready for a show when it's grown and all five have ticks.

To move a string, pick a hook from its list, which swaps it with the string that's there. By keyboard,
go to the hook with the arrows or by typing, and press Enter. Escape, or leaving the list, drops the
choice.

- **Proved:** Whatever the guide says, even a warning, it offers a birthday or a show just if Pip is
  ready for that, except during a show or a matinee. When it's ready is only tested.
- **Proved:** Each string is on one hook, and no two share a hook. Only moving or replacing strings
  changes their hooks. A move disturbs only the string that it displaces, and replacing only those that
  snapped. Apart from swaying, a hook is lifted by its own string and no other.
- **Proved:** Only landing a tug changes a memory or a doubt. Restringing doesn't, and nor does anything
  else that you can do. Only the stage's clock lands a tug, and never while it's paused.

So Pip's hunches about which string moves what stay wrong, and are marked so, until its own tugs correct
them. It's only tested that no control puts an earlier copy of Pip in its place, in this tab or from
another.

### The album

- **Proved:** When a tug completes an act that has no photo, a photo of that row goes in, with that
  day's age, strings and tug number. Nothing else adds one. No photo is changed or removed, and no act
  has two, so a trick's photo keeps the marks of its own day.
- **Proved:** An encore's steps are the very pulls of its photo, whatever the strings are on now, and
  Pip tries each just as it's written.

Tricks' photos come after the five gestures'. An encore is judged by what each of its tugs did on the
strings that it was made on.

### Inventing a trick

You can invent a trick at any age, and its marks grow with Pip. Choose a beat, and the stage shades all
that its part could touch. Place its mark by pressing on the stage, by dragging, or with the arrow keys.
While a draft is open, Pip carries on, but only the draft's marks move, and the toy, limbs and reels on
the stage can't be pressed.

Keeping is refused, with the reason and the draft intact, in these cases:

- The name, less its outer spaces, isn't 1 to 20 characters. An emoji or an accented letter is one. A
  name counts as empty if Unicode calls each of its characters white space, zero-width or ignorable.
- The name is a gesture's or a shelved trick's, ignoring case.
- The draft has fewer than two beats, or the shelf already has six tricks.
- A mark is out of reach, even with no help and no snapped string.

A mark is in reach if some tug has a grown-up's part touch it, and Pip would see that as a touch. It
sees to the nearest small step, so a mark that's less than one step inside the limit may be refused.
Retiring a trick asks you first.

- **Proved:** A refused draft changes nothing. A kept one adds one trick, with the draft's beats. That's
  a different trick from any on the shelf or in the album, even one with the same name and marks.
- **Proved:** A mark passes the check for reach only if a grown-up has a pose in which that part touches
  it, and is seen to. Every mark of a kept draft has passed. That the check passes each mark that's a
  step or more inside the limit is only tested.
- **Proved:** Retiring takes just that trick off the shelf and the bill, and leaves its photo and
  encore. It ends the trick's lesson, and a matinee that began with it on the bill.

### Teaching a trick

A trick's marks hang in place of any toy. A row starts from rest, and each later beat goes straight on
from the last. After a miss or a fluke, Pip works on that mark until it touches it on purpose, and then
goes back to the first. The guide says when help holds it back. Tricks never count toward a birthday or
a show, and add no places to practice.

- **Proved:** A row starts at the first mark, and grows only by the right part touching the next. The
  trick gets its tick and its photo just when a row takes in the last.
- **Proved:** A mark tells Pip only where to aim. In two lessons that aim the same part at the same
  place, Pip tries the same tug, if it has the same memories, age and luck, and is equally due for a
  break or either kind of experiment.

With no help, at least 18 of 20 newborns that can reach and wave learn a trick of four beats within 200
tugs, and 18 grown puppets within 80. Once a mark is moved in from the edge, 18 grown puppets learn a
trick of two beats within 40.

### Moving a mark in a lesson

During a trick's lesson, paused or not, drag any of its marks. Or go to the mark's button under the
shelf, and use the arrow keys. The chosen mark has arrows round it, and its part's reach is shaded,
until you press elsewhere on the stage, or press Escape on the stage or a mark's button.

A press picks up the nearest mark, and not the limb or reel behind it. Of marks that are equally near,
it picks up the chosen one, then Pip's next, then the lowest number. The mark moves when it's dropped,
and until then Pip aims where the drag began. It stays there if the drag is interrupted. If a drop or a
key is refused, the page gives the reason.

A move ends any break, and a matinee aims at the new place.

- **Proved:** A mark moves just if its new place is different and passes the check for reach. Otherwise
  nothing changes. No other mark moves, and nothing else alters a shelved trick.
- **Proved:** A moved trick keeps its name, its parts and its places on the shelf and the bill. Those
  and the lesson all get the new mark. The puppet, and the tug that's under way, don't change.
- **Proved:** The trick loses its tick, and no other act does. Only a new row earns it again, even if
  the mark is moved back. So a tick is for the marks where they hang now, unless it came in an older
  save.

### Shows and matinees

Arrange the bill in the notebook's Matinee tab, where an act may be repeated. A matinee can go on at any
age, and names each act on the stage. Its verdicts stay under the stage until the next matinee or show.

In a show or a matinee, a fluffed act loses its tick. Picking a toy or a trick, an encore, or another
performance cuts either short. If Pip still thinks that a string is stuck, it first limbers up with one
slack tug. A gesture is judged where its toy usually hangs. So one that was taught somewhere else may be
fluffed, though its encore goes right.

- **Proved:** An act is added to the bill just if it has a photo, isn't retired, and the bill has fewer
  than eight. It needs no tick. Moving and removing acts are only tested.
- **Proved:** A matinee starts just if the bill has an act and no string is snapped. It ends all help.
  Unless it's cut short, it goes through each beat of the bill that it began with, in order, and gives
  each act one verdict. It earns no tick, photo or ovation.

It's only tested how many beats an act has, where each aims, and whether a verdict is right.

### How Pip plans and remembers

To reach for something, Pip averages a few memories that landed nearby. After a miss, it experiments by
changing that plan at random. Once it's past infancy, it also tries leaving out strings that don't seem
to help. If a part lands far from where it expected, that surprise makes it doubt some memories. Nothing
else tells it that its strings have been crossed.

When its memory is full, it forgets the oldest tug for which four later ones have put each part in the
same small square of the stage, leaving out any part that it has wholly come to doubt. If there's no
such tug, it makes do with three later ones, and so on.

- **Proved:** A plan's pulls are the average of some remembered tugs, so none is harder than one that it
  remembers. It expects the part at the average of where it saw it in those tugs. With no memories
  there's no plan.
- **Proved:** Every reach has the plan that its memories give. Unless it's an experiment, the tug pulls
  just what was planned, apart from strings that won't budge. A show or a matinee has no experiments.
- **Proved:** Landing a tug adds one memory, of the pulls that the strings allowed and what Pip saw and
  felt. No earlier tug is rewritten or reordered. Just one is forgotten, only when there are 500, and
  never one of the latest 100. Doubts grow only by that tug's surprise, for the part that it aimed, in
  the plan's oldest memory and those before it.
- **Proved:** However their strings are wired, snapped, tied off or held, two puppets with the same
  memories, age, luck and place in a lesson or show choose the same tug. If two with the same memories
  make the same attempt, and see and feel the same, they forget and doubt the same things. A tug's
  pulls, pose and feel don't change if two strings that it neither pulls nor strains change places.

It's only tested that Pip picks good memories to blend, when and how it experiments, where each toy has
it aim, how the joints place the parts, how large a surprise is, and which tug it forgets.

### How Pip finds out about help

Pip notices a tied string at its next tug, since the knot is on its own bar. It finds that a string
leads to a held limb only by pulling or straining on it. It keeps a strain on any string that it has
found stuck, so it feels that come free at the first tug after you let go. Until then, it plans by what
it last felt.

Leaving help on doesn't wear away its skills, since a miss that a stuck string could explain casts no
doubt, unless Pip knows that string to be for another part. Its hunch about a stuck string doesn't fade,
and a held limb stays in one square, so what Pip knew of it isn't forgotten. Under random ties and
holds, no skill falls by more than ten points. After as many as 2,000 tugs of help, at least 16 puppets
of 20 put on a faultless show.

### Where Pip practices

The notebook's Practice tab shows nine places. Pip's skill in each is how near its trusted memories have
come, as a whole percentage. Its improvement there is that skill, less the skill that it would have
without its last ten tugs.

- **Proved:** With no lesson and nothing to perform, it practices, once it has tried each string that it
  thinks is free. Whenever it practices, no other place has a greater improvement, and it aims the right
  part at one of that place's three spots, for its present size.

That subtraction is proved too. It's only tested how skill is measured, that it looks back ten tugs,
that a tie can go to any place, and that the spots lie inside their place.

### Saving, and other tabs

Pip is saved in the browser after every tug and change. It keeps its strings, help, album, tricks, ticks
and bill until you carve a new puppet. A lesson, a row, a draft, a show, and a matinee and its verdicts
end at a reload.

If Pip is playing in another tab, this one pauses. A tab that has slept through another's saves catches
up at its next tug or change, drops that one, and saves over nothing.

If another tab saves over a trick that was kept in this one, before it has heard of it, the draft opens
again as it was, and says that it wasn't kept. If another draft is open, that one says so, and the lost
draft follows it. None comes back if the other tab saw the trick, and then retired it or carved a new
puppet.

If the save can't be read when the page opens, the page says so in place of the stage, and waits. It
stops waiting only if you accept a new puppet, or if another tab saves one, which this tab then takes
up. The new puppet's first save copies the damaged text to the key `marionette.unread`, and replaces it.
A tab that's already playing when its save is damaged keeps its puppet, and makes the same copy at its
next save.

- **Proved:** While the page is waiting like that, it writes no save, and no tug begins or lands.
- **Proved:** The save that a trick is kept in shows that Pip has had it, and the one before doesn't.
  Nothing in that puppet's life, such as retiring the trick, stops a later save from showing it. That
  the page goes by this, and that a new puppet's save still shows it, are only tested.
- **Checked as a save is read:** No two strings share a hook, and no act has two photos.

## Limits

- In a short window, the reason for a refused move can be off the screen.
- Escape lets go of a mark only while the stage or a mark's button has the focus.
- At the very edge of a part's reach, the guide may say that Pip could never get to a toy that it can
  touch.
- Pip may not learn a mark at the edge of the shade in thousands of tries, and the guide doesn't warn of
  that. Move it further in during the lesson.
- With help on, marks at the edge make Time-lapse stutter.
- A finger that slips by even a pixel as it taps a lesson's mark moves it, which costs the tick until
  the next full row.
- On a phone, or in a browser that can't draw a `<select>`'s list in the page, an open list of hooks is
  the browser's own. There it's up to the browser whether Escape counts as a pick.
- Browsers have no lock on their storage, so if two tabs save at nearly the same moment, one change can
  be lost. That's common while one is in Time-lapse. The page says so only for a trick that was kept,
  and only if that tab hears of the other's save before it's closed or reloaded.
- A tick that a move carried in an older save stays, until the next move, fluff or birthday.
- Older saves open, even from before there were tricks, but the page from before then can't read
  today's. An older save may have a name that can't be seen, or a mark that's just out of reach and can
  be moved in.
- A save that's well formed is believed, even if it was edited by hand. A tug count of 2^56 stops the
  stage, though play can't make such a save.

## The code

Everything is in site/src.

| Where | What |
|-|-|
| senses.stet | All that passes between mind and body: pulls, sights and stuck strings |
| mind/ | Memories, hunches, plans and curiosity. It imports nothing from body/ |
| body/ | The skeleton, and the strings as they really are |
| life/ | The whole puppet, and its lessons, tricks, album and performances. Start at nursery.stet |
| state.stet, state/ | What the page knows: saving, the clock, the drafts and the chosen mark |
| app.stet, views/, words.stet, music.stet | What the page shows and says, and its keys and pointer |
| paint/ | Drawing on the canvas |

The page uses Stet's look, tabs, dialog, toasts and icons, and extra/sortable for the bill. A draft is a
card and not a dialog, since the stage has to stay in use. Why a mark didn't move is a line of text and
not a toast, since a held key would pile those up. The page leaves out extra/data_table, since the
strings and the places to practice are short lists in a fixed order, with nothing to sort or filter. It
also leaves out widgets/shortcuts, since its keys all belong to the stage or to a list, and the Select
of widgets/menus, since a plain `<select>` steps while it's closed and gets a phone's own picker.

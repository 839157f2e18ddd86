# The Marionette Finds Its Feet

Pip is a newly carved marionette that holds its own control bar, and has no idea which string moves
what. It finds out by tugging. You're its caretaker, and your job is to raise it to opening night.

The page is written in Stet, whose pages are experimental. It has been tried only in Chromium.

    stet run --watch    # serves it at http://127.0.0.1:8080, and needs Node 22.15 or later
    stet test           # the page's tests need Chromium
    stet prove

## How to play

- **Dangle a toy** from the shelf, to teach a reach, a wave, a bow, a kick or a jig. Drag it about,
  or use the arrow keys on the stage. Pip has to touch it two or four times in a row, on purpose.
- **Make the lesson simpler.** Click a limb to hold it at rest, which also calms the others. Click a
  reel on the bar to tie off its string. The panel has buttons for both.
- **Or leave Pip alone,** and watch the Practice tab to see why it goes where it does.
- **Have a birthday,** once it has done enough gestures at its age. Some strings snap, the new ones
  go on crossed, and its wave becomes a kick. Teach it again, or move the strings back yourself.
- **Look through the album,** which keeps the first of each gesture. An encore repeats that photo's
  very tugs on today's strings.
- **Put on a show,** when it's grown and can do all five gestures.

Pip is saved in the browser. If it's playing in another tab, this one pauses.

## How Pip learns

A memory is the pull on each of eight strings, and where the hand, nose and feet were then seen. Pip
keeps its latest 500. To reach for something, it averages a few memories that landed nearby. After a
miss, it *experiments* by changing that plan at random, and once it's past infancy it also tries
leaving out strings that don't seem to help. If a part lands far from where it expected, it doubts
the plan's oldest memory and all that came before it. Nothing else tells it that its body has changed.

Its skill in each of nine places is how near its trusted memories have come. Its improvement there
is how much of that skill it owes to its last ten tugs. A toy overrides its choice of where to
practice, though it takes short breaks from one.

## The rules, and how they're checked

| Rule | Proved | Only tested |
|-|-|-|
| It plans a reach only from tugs that it has tried. | A plan's pulls are the average of some remembered tugs, and no pull is harder than one that it remembers. With no memories there's no plan. A reach that isn't an experiment pulls just what was planned. | That it picks good memories to blend, and so learns. |
| It remembers what it observed. | A tug adds one memory, of the pulls that the strings allowed and where the parts went. No earlier tug is rewritten, and only the oldest is forgotten, to make room. | How the body moves, and when a memory is doubted. |
| It practices where it has lately improved most. | Whenever it chooses a place to practice, no other place has a greater improvement. | How improvement is measured, and that a tie can go to any place. |
| Each string attaches to exactly one point. | Each string is on one hook, and no two share a hook, however they're moved or replaced. A saved puppet is checked for this as it's read. | That a pull lifts the hook that its string is on, and no other. |
| Restringing never secretly updates its memories. | Moving, replacing or tying off a string, steadying a limb and growing all leave every memory and doubt as it was. Only landing a tug changes them. | That its hunches stay wrong until its own tugs correct them. |
| Help holds. | A string that's tied off isn't drawn in, and a steadied limb's joints stay at rest. | That either kind of help shortens a lesson. |
| The album keeps firsts. | It has at most one photo of each gesture, and no photo is changed or removed. The touch that earns a photo was a hit, and not an experiment. | The count of touches in a row, and that the toy hung where the gesture looks right. |

The proofs are about one puppet's life. "Carve a new puppet" replaces the puppet and its album, and
so does a save from another tab. The controls, the saving and a few pixels of the stage are tested in
a browser. The rest of the drawing has only been looked at, and nobody has listened to the sound.

## The code

Everything is in site/src.

| | |
|-|-|
| senses.stet | All that passes between mind and body: pulls and sights |
| mind/ | Memories, hunches, plans and curiosity. It imports nothing from body/ |
| body/ | The skeleton, and the strings as they really are |
| life/ | The whole puppet, its lessons, its album and its shows |
| paint/ | Drawing on the canvas |
| state.stet, views/, words.stet, music.stet | The page |

The page uses Stet's look, tabs, dialog, toasts and icons. It leaves out extra/data_table, since the
strings and the places to practice are short lists in a fixed order, with nothing to sort or filter.
It also leaves out widgets/shortcuts, since its only keys are the arrows on the stage.

import widgets/dialog
import widgets/toasts
import ./life/lesson { Lesson }
import ./life/life { Life }
import ./life/nursery { Nursery }
import ./mind/memory { Memories }
import ./music
import ./state { Pace }
import ./views/album { AlbumPages }
import ./views/guide { Guide }
import ./views/inventor { Inventor }
import ./views/lesson_marks { LessonMarks }
import ./views/mark_words
import ./views/matinee { Placard, Verdicts }
import ./views/notebook { Notebook }
import ./views/shelf { Shelf }
import ./views/stage { Stage }
import ./views/strings { Steadying }
import ./views/tricks { Tricks }
import ./words

// These cover every handler on the page, so no control can change a memory. Memories change only as
// a tug lands, a tug lands only as time passes, and only the stage's animation makes time pass.
claim never uses Memories.remember except [Nursery.land_turn]
claim never uses Memories.doubt_back_from except [Nursery.land_turn]
claim never uses Nursery.land_turn except [state.advance_turn]
claim never uses Nursery.begin_turn except [state.advance_turn]
claim never uses state.advance_turn except [state.pass_time]
claim never uses state.pass_time except [stage.animate]

// A kept trick's marks move only by the method that checks their reach.
claim never uses Life.revise except [Nursery.move_lesson_mark]
claim never uses Lesson.move_marks except [Nursery.move_lesson_mark]

// The only new puppets that can take the stage are the saved one and a newborn, and there's just
// one way to save.
claim never uses Nursery.new except [state.restore, state.carve]
claim never uses Storage.set except [state.write_save]

view Page() {
  live puppet = state.nursery.life.puppet

  <div class="page dark">
    <header>
      <hgroup>
        <h1>"The Marionette Finds Its Feet"</h1>
        <p class="vitals">
          "Pip · {@puppet.age.label} · {@puppet.tug_count.with_noun("tug", "tugs")}"
        </p>
      </hgroup>
      <label>
        <input
          type="checkbox"
          role="switch"
          checked={state.shows_thoughts}
          on.change={state.show_thoughts(checked)}
        />
        "Memories"
      </label>
      <label>
        <input
          type="checkbox"
          role="switch"
          checked={music.is_on}
          on.change={music.turn_on(checked)}
        />
        "Sound"
      </label>
      <div class="segmented" role="group" aria-label="Pace">
        for pace in Pace.all {
          <button aria-pressed={state.pace == pace} on.click={state.set_pace(pace)}>
            {pace.label}
          </button>
        }
      </div>
    </header>
    if state.is_save_unread { <UnreadSave/> } else { <Playroom/> }
    <dialog.ConfirmDialog/>
    <toasts.ToastList/>
  </div>
}

view Playroom() {
  <main>
    <section id="playhouse" class="playhouse" aria-label="Stage">
      <Stage/>
      <p class="thought">{words.thought(state.nursery)}</p>
      if mark_words.move_refusal is some(reason) {
        <p class="refusal" aria-hidden="true">{reason}</p>
      }
      if state.nursery.matinee is some(matinee) {
        <Placard matinee={matinee}/>
        <Verdicts matinee={matinee}/>
      }
    </section>
    <aside>
      if state.workbench.open_sheet() is some(sheet) {
        // A lost trick's draft can follow straight on from another. The key gives it a fresh card,
        // which has the focus on its name, and shows no refusal until it has had one.
        <Inventor key={sheet.lost} draft={sheet.draft} lost={sheet.lost}/>
      }
      <Guide/>
      <Shelf/>
      <Tricks/>
      if state.lesson_trick is some(trick) { <LessonMarks trick={trick}/> }
      <Steadying/>
      <Notebook/>
    </aside>
    <AlbumPages/>
  </main>
  <footer>
    <p>
      "Each dot on the stage is somewhere that Pip has seen its hand, nose or foot, and turns gray "
      "once Pip doubts it. The cross is where Pip expects its blend of tugs to take it. "
      "Click a limb to steady it, or a reel to tie off its string."
    </p>
    <button class="small ghost" on.click={state.start_over()}>"Carve a new puppet"</button>
  </footer>
}

view UnreadSave() {
  <main class="unread">
    <div role="alert">
      <h2>"This page couldn't read the saved puppet"</h2>
      <p>
        "The save may be damaged, and it has been left as it is. A new puppet would take its place, "
        "with no memories and an empty album."
      </p>
    </div>
    <button class="primary" on.click={state.replace_unread_save()}>"Carve a new puppet"</button>
  </main>
}

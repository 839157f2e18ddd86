// Inventing a trick. A draft's marks go wherever they're put, and nothing is saved until it's kept.
part of state

pub var workbench = Workbench()
pub live draft = @workbench.open_sheet()?.draft

pub fn begin_draft() {
  @workbench.begin()
  release_lesson_mark()
}

pub fn cancel_draft() { @workbench.discard_and_go_on() }
pub fn rename_draft(name: Str) { redraft((edit it) => it.name = copy name) }
pub fn add_beat() { redraft((edit it) => it.add_beat()) }
pub fn remove_beat(index: Size) { redraft((edit it) => it.remove_beat(index)) }
pub fn choose_beat(index: Size) { redraft((edit it) => it.chosen = index) }
pub fn set_part(index: Size, part: Part) { redraft((edit it) => it.beats[index].part = part) }
pub fn move_draft_mark(place: Point) { redraft((edit it) => it.move_chosen_mark(place)) }

fn redraft(change: pure fn(edit Draft)) { @workbench.change_open_draft(change) }

// Says whether the trick is on the shelf. If it isn't, the draft stays.
pub fn keep_draft() -> Bool {
  present = @draft else return false
  if present.refusal(@nursery.life.tricks) is not none { return false }
  if not tend((edit it) => _ = it.invent(present)) { return false }
  trick = @nursery.life.tricks.last() else panic("it has just been shelved")
  @workbench.keep_and_go_on(trick)
  true
}

// Saving the puppet, giving way to other tabs, and starting over.
part of state

// The page opened on a save that it couldn't read, and is waiting for leave to replace it. A save
// that's damaged later doesn't count, since the puppet on the stage is a good copy.
pub var is_save_unread = @saved.is_unreadable

// Makes a change that should outlast a reload, and says whether it stands.
fn tend(change: pure fn(edit Nursery)) -> ignorable Bool {
  change(edit @nursery)
  is_kept = save()
  if not is_kept {
    toasts.show("Pip had moved on in another tab, so that change wasn't made.")
  }

  is_kept
}

fn restore() -> Nursery { Nursery(@saved.value) }

// Says whether the puppet on the stage stands.
fn save() -> ignorable Bool { not @is_save_unread and write_save() }

// A tab that's asleep doesn't hear of another's saves. If this finds one, it leaves that alone and
// returns false, and the slot calls `follow_other_tab`.
fn write_save() -> Bool {
  proved require not @is_save_unread

  (known, life) = (@saved.value, @nursery.life)
  @saved.change(stored => {
    is_up_to_date = stored == known
    if is_up_to_date { stored = copy life }
    is_up_to_date
  })
}

// Two tabs that both played would keep saving over each other, so this one gives way.
fn follow_other_tab() {
  @workbench.take_back_lost(@nursery.life, @saved.value)
  @nursery = restore()
  if not @saved.is_unreadable { @is_save_unread = false }
  if @pace != :paused {
    toasts.show("Pip is playing in another tab, so it's paused here.")
  }

  @pace = :paused
}

pub action start_over() {
  skip if running

  detail = "Pip will forget everything, and its album will be emptied."
  if await dialog.confirm(
    "Carve a new puppet?",
    detail: detail,
    accept: "Start over",
    is_destructive: true,
  ) {
    carve()
  }
}

// As on a first visit, there's nothing to write until the newborn has tugged or been tended.
pub fn replace_unread_save() {
  @is_save_unread = false
  carve()
}

fn carve() {
  if not tend((edit it) => it = Nursery(Life { next_trick_id: it.life.next_trick_id })) { return }
  @pace = :gentle
  @workbench.discard_all()
}

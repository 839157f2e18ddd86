// One tab's drafts. A browser has no lock on its storage, so another tab can save over a trick
// before it hears of it. The bench holds on to each draft that's kept, to give it back if so.
import ./draft { Draft }
import ./life { Life }
import ./trick { Trick }

// A draft on the bench. If it has been given back, `lost` is the trick that was saved over.
pub data Sheet { draft: Draft, lost: Trick? = none }

data Kept { trick: Trick, draft: Draft }

// The first sheet in the `queue` is open, and the rest wait their turn.
pub type Workbench { queue: List<Sheet> = [], kept: List<Kept> = [] }

pub fn Workbench.new() -> Workbench { Workbench {} }

pub fn Workbench.open_sheet(self) -> read Sheet? { @queue.first() }

// The lost tricks whose drafts are waiting behind the open one.
pub fn Workbench.waiting_tricks(self) -> List<Trick> {
  if @queue.is_empty() { [] } else { @queue[1..].filter_map(sheet => sheet.lost) }
}

pub fn Workbench.begin(edit self) {
  if @queue.is_empty() { @queue.push(Sheet { draft: Draft() }) }
}

pub fn Workbench.change_open_draft(edit self, change: pure fn(edit Draft)) {
  if not @queue.is_empty() { change(edit @queue[0].draft) }
}

// Throws the open draft away, and goes on to the next, if there is one.
pub fn Workbench.discard_and_go_on(edit self) {
  if not @queue.is_empty() { _ = @queue.remove(0) }
}

// The open draft has become this trick. The next is then open, if there is one.
pub fn Workbench.keep_and_go_on(edit self, trick: Trick) {
  require not @queue.is_empty()

  @kept.push(Kept { trick, draft: @queue.remove(0).draft })
}

pub fn Workbench.discard_all(edit self) { @queue.clear() }

// A trick that's on our shelf and not on the other tab's was either retired there, or lost.
pub fn Workbench.take_back_lost(edit self, ours: Life, theirs: Life) {
  for kept in replace(edit @kept, []) {
    if theirs.is_shelved(kept.trick) {
      @kept.push(kept)
    } else if ours.is_shelved(kept.trick) and not theirs.has_had(kept.trick) {
      @queue.push(Sheet { draft: kept.draft, lost: kept.trick })
    }
  }
}

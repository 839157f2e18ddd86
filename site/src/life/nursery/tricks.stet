// Inventing a trick, retiring it, and moving its marks.
part of nursery

pub fn Nursery.invent(edit self, draft: Draft) -> Refusal? { @life.invent(draft) }

// Any copy of the trick will do, even if a mark has moved since it was made. The trick's photo
// stays in the album, and an encore of it carries on.
pub fn Nursery.retire(edit self, trick: Trick) {
  claim @life.tricks == old @life.tricks.filter(other => not other.is_same_as(trick))
  claim @life.bill.billings
    == old @life.bill.billings.filter(billing => not billing.act.is_same_as(:trick(trick)))
  claim if @lesson?.lure is some(:marks(taught)) { not taught.is_same_as(trick) }
  claim if @is_performing() and @matinee is some(matinee) {
    every other in matinee.acts { not other.is_same_as(:trick(trick)) }
  }

  act = Act.trick(trick)
  is_playing = @is_performing() and @matinee is some(matinee) and matinee.has(act)
  if is_playing or @is_teaching(act) { @dangle(none) }
  @life.retire(trick)
}

// Moves a mark of the trick that's being taught to a grown-up's place, if its part could touch
// that.
pub fn Nursery.move_lesson_mark(edit self, index: Size, place: Point) {
  claim identical(@life.puppet, old @life.puppet) and identical(@turn, old @turn)

  // On the shelf and the bill, a trick stays in its place, and no mark of it is put out of reach.
  claim are_still_themselves(old @life.shelf(), @life.shelf())
  claim are_still_themselves(old @life.bill.acts(), @life.bill.acts())

  // The lesson goes on with the mark in its new place, and no row or tick, or else nothing changes.
  claim if old @lesson?.lure is some(:marks(before))
      and before.beats.get(index)?.moved_to(place) is some(beat)
      and beat != before.beats[index]
      and beat.can_be_touched(Hook.all) {
    @lesson?.lure is some(:marks(after))
      and is_still_itself(:trick(before), :trick(after))
      and (every i, it in after.beats {
        it == if i == index { beat } else { before.beats[i] }
      })
      and row_size(@lesson) == 0
      and is_replaced(:trick(before), :trick(after), old @life.shelf(), @life.shelf())
      and @life.mastered == old @life.mastered.filter(act => not act.is_same_as(:trick(before)))
      and not @life.mastered.has(:trick(after))
      and is_replaced(:trick(before), :trick(after), old @life.bill.acts(), @life.bill.acts())
  } else {
    identical(self, old self)
  }

  edit lesson = @lesson else return
  :marks(trick) = lesson.lure else return
  moved = trick.with_mark_at(index, place)
  if moved == trick or not moved.beats[index].can_be_touched(Hook.all) { return }
  @life.clear_tick(:trick(trick))
  @life.revise(trick, moved)
  lesson.move_marks(moved)
}

// A trick has the same name and parts, and any mark of it that has moved is one that can be
// touched.
spec fn is_still_itself(before: Act, after: Act) -> Bool {
  (:trick(was), :trick(now)) = (before, after) else return before == after
  now.id == was.id
    and now.name == was.name
    and now.beats.size == was.beats.size
    and every i, beat in now.beats {
      beat.part == was.beats[i].part and (beat == was.beats[i] or beat.can_be_touched(Hook.all))
    }
}

spec fn are_still_themselves(before: [Act], after: [Act]) -> Bool {
  after.size == before.size and every i, act in after { is_still_itself(before[i], act) }
}

spec fn is_replaced(was: Act, now: Act, before: [Act], after: [Act]) -> Bool {
  every i, act in before {
    after.get(i) == if act == was { now } else { act }
  }
}

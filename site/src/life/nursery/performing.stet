// Encores, shows and matinees, and the bill.
part of nursery

pub fn Nursery.encore(edit self, act: Act) {
  // Its steps are the photo's tugs, and aren't adjusted for today's strings.
  claim if @life.album.photo_of(act) is some(photo) {
    @routine is some(routine) and routine.repeats(photo)
  }

  photo = @life.album.photo_of(act) else return
  @dangle(none)
  @routine = Routine.encore(photo, @life.puppet.size())
}

pub fn Nursery.start_show(edit self) {
  if not @life.can_perform() { return }
  @dangle(none)
  @life.puppet.let_go()
  acts = show_acts()
  @routine = @opening(acts[0], :show)
  @show = Performance(acts)
  @matinee = none
}

pub fn Nursery.start_matinee(edit self) {
  // It goes on just if the bill has an act and no string is snapped, with no help, from the top.
  spec acts = old @life.bill.acts()
  claim if acts.is_empty() or any cord: Cord { old @life.puppet.rig.is_snapped(cord) } {
    identical(self, old self)
  } else {
    @matinee is some(matinee)
      and matinee.acts == acts
      and matinee.verdicts.is_empty()
      and identical(@routine?.step(), some(step_of(acts[0], 0, :matinee, @life.puppet.size())))
      and not @life.puppet.rig.is_helped()
  }

  if @life.hitch() is not none { return }
  @dangle(none)
  @life.puppet.let_go()
  acts = @life.bill.acts()
  @routine = @opening(acts[0], :matinee)
  @matinee = Performance(acts)
}

// It has no second tries, so it has to find out beforehand that it's been let go.
fn Nursery.opening(self, act: Act, occasion: Occasion) -> Routine {
  needs_warm_up = @life.puppet.memories.stuck().has(true)
  Routine.planned(act, occasion, @life.puppet.size(), needs_warm_up: needs_warm_up)
}

// Whether a show or a matinee is on. Its last tug stays on until the next begins.
pub fn Nursery.is_performing(self) -> Bool {
  @turn?.intent.purpose is some(:show(_) | :matinee(_))
    or @routine?.step()?.occasion is some(:show | :matinee)
}

pub fn Nursery.fluffed_in_show(self) -> List<Gesture> { @show?.fluffed_gestures() else [] }

// Which of a matinee's acts is being performed. One that's been judged stays on until the next tug.
pub fn Nursery.act_on_stage(self) -> Size? {
  if not @is_performing() { return none }
  judged = try @matinee?.verdicts.size
  if @turn?.landing?.result is some(:nailed(_) | :botched(_)) { judged - 1 } else { judged }
}

pub fn Nursery.add_act(edit self, act: Act) {
  spec is_shelved = act is not :trick(trick) or old @life.tricks.has(trick)
  spec is_allowed = is_shelved and old @life.album.has(act) and old @life.bill.billings.size < 8
  claim @life.bill.acts()
    == if is_allowed { old @life.bill.acts() + [act] } else { old @life.bill.acts() }

  if @life.repertoire().has(act) { @life.bill.add(act) }
}

pub fn Nursery.move_act(edit self, from: Size, to: Size) { @life.bill.move(from, to) }
pub fn Nursery.remove_act(edit self, index: Size) { @life.bill.remove(index) }

// The acts for the next matinee, in order.
import json { Json }
import ./act { Act }

pub const most_acts = 8

// An act may be repeated, so the `id` tells its places on the bill apart.
pub data Billing { key id: Size, act: Act }
pub Billing is Json

pub type Bill { pub readonly billings: List<Billing> }
  claim @billings.size <= most_acts

pub Bill is Json

pub fn Bill.new() -> Bill { Bill { billings: [] } }

pub fn Bill.acts(self) -> List<Act> { @billings.map(billing => billing.act) }
pub fn Bill.is_full(self) -> Bool { @billings.size == most_acts }

pub fn Bill.add(edit self, act: Act) {
  if @is_full() { return }
  var id: Size = 0
  for billing in @billings { id = max(id, billing.id + 1) }
  @billings.push(Billing { id, act })
}

pub fn Bill.remove(edit self, index: Size) { _ = @billings.remove(index) }

pub fn Bill.strike(edit self, act: Act) {
  @billings.retain(billing => not billing.act.is_same_as(act))
}

pub fn Bill.substitute(edit self, act: Act, by: Act) {
  for edit billing in @billings {
    if billing.act == act { billing.act = copy by }
  }
}

// Afterward, `to` other acts come before it.
pub fn Bill.move(edit self, from: Size, to: Size) {
  billing = @billings.remove(from)
  @billings.insert(to, billing)
}

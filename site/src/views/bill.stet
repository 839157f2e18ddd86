// The notebook's page for arranging a matinee.
import icons { Icon }
import extra/sortable { Sortable }
import ../life/bill { most_acts }
import ../state

pub view BillPage() {
  live billings = state.nursery.life.bill.billings
  live is_full = state.nursery.life.bill.is_full()
  live repertoire = state.nursery.life.repertoire()
  live hitch = state.nursery.life.hitch()

  fn put_on() {
    state.start_matinee()
    Window.scroll_into_view("playhouse")
  }

  <section class="bill" aria-label="The bill" tabindex="-1">
    <p class="hint">
      if @repertoire.is_empty() {
        "A gesture or a trick can go on the bill once it has a photo in the album."
      } else if @is_full {
        "The bill is full, at {most_acts} acts."
      } else {
        "Add up to {most_acts} acts to the bill."
      }
      if @billings.size > 1 {
        " To move one, drag it, or press its handle and use the arrow keys."
      }
    </p>
    <div class="repertoire" role="group" aria-label="Acts to add">
      for act in @repertoire key act {
        <button
          class="small"
          aria-label="Add {act.label()} to the bill"
          aria-disabled={@is_full}
          on.click={state.add_act(act)}
        >
          <Icon name={icons.plus}/>{act.label()}
        </button>
      }
    </div>
    <Sortable
      items={@billings}
      id={billing => billing.id}
      name={billing => billing.act.label()}
      label="Acts on the bill"
      on.move={state.move_act(value.from.index, value.to.index)}
    >
      view row(billing) {
        index = @billings.find(billing) else return
        <span class="name">{billing.act.label()}</span>
        <button
          class="small ghost icon"
          aria-label="Remove act {index + 1}, {billing.act.label()}"
          on.click={state.remove_act(index)}
        >
          <Icon name={icons.x}/>
        </button>
      }
    </Sortable>
    <footer>
      <button
        class="small primary"
        disabled={@hitch is not none}
        aria-describedby="hitch"
        on.click={put_on()}
      >
        "Put on a matinee"
      </button>
      <span id="hitch" class="hint">
        match @hitch {
          some(:empty_bill) => "There's no act on the bill."
          some(:snapped_string) => "The snapped strings have to be replaced first."
          none => if state.nursery.act_on_stage() is not none { "Changes wait for the next one." }
        }
      </span>
    </footer>
  </section>
}

// The caretaker's notebook, which has pages for the strings, for practice and for a matinee.
import widgets/tabs
import ./bill { BillPage }
import ./practice { Practice }
import ./strings { Strings }

table Topic | label: Str {
  strings   | "Strings"
  practice  | "Practice"
  matinee   | "Matinee"
}

pub view Notebook() {
  var topic = Topic.strings

  <div class="notebook">
    <tabs.Tabs
      id="notebook"
      aria-label="Notebook"
      items={Topic.all}
      selected={@topic}
      on.select={@topic = value}
    >
      view label(item) { {item.label} }
    </tabs.Tabs>
    <tabs.Panel id="notebook">
      match @topic {
        :strings => <Strings/>
        :practice => <Practice/>
        :matinee => <BillPage/>
      }
    </tabs.Panel>
  </div>
}

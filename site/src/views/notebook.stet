// The caretaker's notebook, which has a page for the strings and one for practice.
import widgets/tabs
import ./practice { Practice }
import ./strings { Strings }

table Topic | label: Str {
  strings   | "Strings"
  practice  | "Practice"
}

pub view Notebook() {
  var topic = Topic.strings

  <div class="notebook">
    <tabs.Tabs
      id="notebook"
      aria-label="Notebook"
      items={Topic.all}
      selected={@topic}
      on.select={@topic = value}
    >
      view label(item) { {item.label} }
    </tabs.Tabs>
    <tabs.Panel id="notebook">
      match @topic {
        :strings => <Strings/>
        :practice => <Practice/>
      }
    </tabs.Panel>
  </div>
}

// The small slate beside the large one.
import widgets/tabs
import ../visit { Topic }
import ./figures { Figures }
import ./finder { Finder }
import ./herd { Herd }
import ./ledger { Ledger }

pub view Notes() {
  <aside aria-label="Notes">
    <Figures/>
    <tabs.Tabs
      id="topics"
      aria-label="Topics"
      items={Topic.all}
      selected={visit.topic}
      on.select={visit.turn_to(value)}
    >
      view label(topic) { {topic.label} }
    </tabs.Tabs>
    <tabs.Panel id="topics">
      match visit.topic {
        :goats => <Herd/>
        :trolls => <Ledger/>
        :stones => <Finder/>
      }
    </tabs.Panel>
  </aside>
}

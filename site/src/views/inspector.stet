// The tabs of settings beside the stage.
import widgets/tabs
import ./contacts_tab { ContactsTab }
import ./limits_tab { LimitsTab }
import ./pose_tab { PoseTab }
import ./room_tab { RoomTab }

table Topic | label: Str {
  pose      | "Pose"
  contacts  | "Contacts"
  limits    | "Joint limits"
  room      | "Room"
}

pub view Inspector() {
  var topic = Topic.pose

  <section class="inspector" aria-label="Settings">
    <tabs.Tabs
      id="topics"
      aria-label="Topics"
      items={Topic.all}
      selected={@topic}
      on.select={@topic = value}
    >
      view label(tab) { {tab.label} }
    </tabs.Tabs>
    <tabs.Panel id="topics">
      match @topic {
        :pose => <PoseTab/>
        :contacts => <ContactsTab/>
        :limits => <LimitsTab/>
        :room => <RoomTab/>
      }
    </tabs.Panel>
  </section>
}

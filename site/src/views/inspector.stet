// The tabs of settings beside the stage.
import widgets/tabs
import ./contacts_tab { ContactsTab }
import ./pose_tab { PoseTab }

table Topic | label: Str {
  pose      | "Pose"
  contacts  | "Contacts"
}

pub view Inspector() {
  var topic = Topic.pose

  <section class="inspector" aria-label="Settings">
    <tabs.Tabs
      id="topics"
      aria-label="Topics"
      items={Topic.all}
      selected={@topic}
      on.select={@topic = value}
    >
      view label(tab) { {tab.label} }
    </tabs.Tabs>
    <tabs.Panel id="topics">
      match @topic {
        :pose => <PoseTab/>
        :contacts => <ContactsTab/>
      }
    </tabs.Panel>
  </section>
}

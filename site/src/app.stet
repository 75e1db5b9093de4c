import widgets/toasts
import widgets/tooltips
import ./advising
import ./commands
import ./dragging
import ./rules/advice
import ./views/check { Check }
import ./views/inspector { Inspector }
import ./views/stage { Stage }
import ./views/timeline { Timeline }
import ./views/top_bar { TopBar }

view Page() {
  // The search for suggestions can take seconds, so only the task that has a worker may run it.
  claim never uses advice.suggest except [advising.search]

  // Don't give this an on.input. With one, a drag of a dot is lost if its press also finishes an
  // entry, which views/entries.tests catches.
  <main
    class="studio"
    on.pointerup={dragging.finish(event)}
    on.pointercancel={dragging.cancel()}
    on.keydown={commands.hear(event)}
  >
    <TopBar/>
    <Stage/>
    <Timeline/>
    <aside class="side-panel">
      <Check/>
      <Inspector/>
    </aside>
    <toasts.ToastList/>
    <tooltips.Tooltips/>
  </main>
}

// Timbers Inside a Log: lays out posts and boards within both ends of a tapered log.
import widgets/shortcuts
import widgets/tabs
import widgets/toasts
import widgets/tooltips
import ./state/undoing
import ./state/viewing
import ./state/workshop
import ./views/ink_sheet { InkScreen }
import ./views/layout { LayoutScreen }
import ./views/masthead { Masthead }
import ./views/trace { TraceScreen }

type Direction = back | forward

const history_keys: List<shortcuts.Command<Direction>> = [
  shortcuts.Command { id: :back, label: "Undo", keys: "mod+z" },
  shortcuts.Command { id: :forward, label: "Redo", keys: "mod+shift+z" },
  shortcuts.Command { id: :forward, label: "Redo", keys: "mod+y" },
]

view Page() {
  var listener = shortcuts.Listener()

  fn press(event: KeyEvent) {
    direction = @listener.press(event, history_keys) else return
    match direction {
      :back => undoing.undo()
      :forward => undoing.redo()
    }
  }

  <div class="app" on.keydown={press(event)}>
    <Masthead/>
    <main>
      if workshop.is_saved_plan_unreadable {
        <p class="alert warning" role="alert">
          "The plan that this browser had saved couldn't be read, so this is the example."
        </p>
      }
      for end in workshop.ends_with_stray_centers {
        <p class="alert danger" role="alert">
          "The center of the rings is outside the bark on the {end.label.lower_ascii()}. Mark it again before you trust the checks."
        </p>
      }
      <tabs.Panel id="screens">
        match viewing.screen {
          :trace => <TraceScreen/>
          :layout => <LayoutScreen/>
          :ink => <InkScreen/>
        }
      </tabs.Panel>
    </main>
    <toasts.ToastList/>
    <tooltips.Tooltips/>
  </div>
}

// Timbers Inside a Log: lays out posts and boards within both ends of a tapered log.
import widgets/shortcuts
import widgets/tabs
import widgets/toasts
import widgets/tooltips
import ./state/saving
import ./state/undoing
import ./state/viewing
import ./state/workshop
import ./views/ink_sheet { InkScreen }
import ./views/layout { LayoutScreen }
import ./views/masthead { Masthead }
import ./views/trace { TraceScreen }

view Page() {
  var listener = shortcuts.Listener()

  fn press(event: KeyEvent) {
    undoing.run(@listener.press(event, undoing.keys) else return)
  }

  <div class="app" on.keydown={press(event)}>
    <Masthead/>
    <main>
      if saving.is_unreadable {
        <p class="alert warning" role="alert">
          "The plan that this browser had saved couldn't be read, so this is the example."
        </p>
      }
      for end in workshop.ends_with_stray_centers {
        <p class="alert danger" role="alert">
          "The center of the rings is outside the bark on the {end.label.lower_ascii()}. Mark it again before you trust the checks."
        </p>
      }
      <tabs.Panel id="screens">
        match viewing.screen {
          :trace => <TraceScreen/>
          :layout => <LayoutScreen/>
          :ink => <InkScreen/>
        }
      </tabs.Panel>
    </main>
    <toasts.ToastList/>
    <tooltips.Tooltips/>
  </div>
}

// The bar along the top of the page.
import icons { Icon }
import widgets/tabs
import ../state/viewing { Screen }
import ../state/workshop

pub view Masthead() {
  <header class="masthead">
    <h1>"Timbers Inside a Log"</h1>
    <tabs.Tabs
      id="screens"
      aria-label="Steps"
      items={Screen.all}
      selected={viewing.screen}
      on.select={viewing.show(value)}
    >
      view label(screen) {
        <span class="step" aria-hidden="true">"{Int(screen) + 1}"</span>{screen.label}
      }
    </tabs.Tabs>
    <div class="row actions">
      <button
        class="ghost icon"
        aria-label="Undo"
        data-tip="Undo"
        disabled={not workshop.can_undo}
        on.click={workshop.go_back()}
      >
        <Icon name={icons.undo_2}/>
      </button>
      <button
        class="ghost icon"
        aria-label="Redo"
        data-tip="Redo"
        disabled={not workshop.can_redo}
        on.click={workshop.go_forward()}
      >
        <Icon name={icons.redo_2}/>
      </button>
    </div>
  </header>
}

// The bar along the top of the page.
import icons { Icon }
import uploads
import widgets/menus
import widgets/tabs
import ../state/documents
import ../state/viewing { Screen }
import ../state/workshop
import ./help { Help }

pub view Masthead() {
  var shows_help = false

  <header class="masthead">
    <h1>"Timbers Inside a Log"</h1>
    <tabs.Tabs
      id="screens"
      aria-label="Steps"
      items={Screen.all}
      selected={viewing.screen}
      on.select={viewing.show(value)}
    >
      view label(screen) {
        <span class="step" aria-hidden="true">"{Int(screen) + 1}"</span>{screen.label}
      }
    </tabs.Tabs>
    <div class="row actions">
      <FileButtons/>
      <button
        class="ghost icon"
        aria-label="Undo"
        data-tip="Undo"
        disabled={not workshop.can_undo}
        on.click={workshop.go_back()}
      >
        <Icon name={icons.undo_2}/>
      </button>
      <button
        class="ghost icon"
        aria-label="Redo"
        data-tip="Redo"
        disabled={not workshop.can_redo}
        on.click={workshop.go_forward()}
      >
        <Icon name={icons.redo_2}/>
      </button>
      <button
        class="ghost icon"
        aria-label="How it works"
        data-tip="How it works"
        on.click={@shows_help = true}
      >
        <Icon name={icons.circle_question_mark}/>
      </button>
    </div>
  </header>
  if @shows_help { <Help on.close={@shows_help = false}/> }
}

view FileButtons() {
  <menus.Menu class="ghost">
    view label() { "New" }
    <menus.MenuItem on.click={documents.start_new_log(false)}>"New log and order"</menus.MenuItem>
    <menus.MenuItem on.click={documents.start_new_log(true)}>
      "New log for this order"
    </menus.MenuItem>
    <menus.MenuItem on.click={documents.open_example()}>"The example"</menus.MenuItem>
  </menus.Menu>
  <uploads.FileButton
    class="ghost"
    accept=".json,application/json"
    multiple={false}
    on.files={documents.open_file(value.first() else return)}
  >
    "Open"
  </uploads.FileButton>
  <button class="ghost" on.click={documents.save_file()}>"Download"</button>
}

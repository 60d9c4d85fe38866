// The bar along the top of the page.
import icons { Icon }
import uploads
import widgets/menus
import widgets/tabs
import ../state/documents
import ../state/undoing
import ../state/viewing { Screen }
import ./help { Help }

pub view Masthead() {
  var shows_help = false

  <header class="masthead">
    <h1>"Timbers Inside a Log"</h1>
    <tabs.Tabs
      id="screens"
      aria-label="Steps"
      items={Screen.all}
      selected={viewing.screen}
      on.select={viewing.show(value)}
    >
      view label(screen) {
        <span class="step" aria-hidden="true">"{Int(screen) + 1}"</span>{screen.label}
      }
    </tabs.Tabs>
    <div class="row actions">
      <FileButtons/>
      <HistoryButton command={:undo}><Icon name={icons.undo_2}/></HistoryButton>
      <HistoryButton command={:redo}><Icon name={icons.redo_2}/></HistoryButton>
      <button
        class="ghost icon"
        aria-label="How it works"
        data-tip="How it works"
        on.click={@shows_help = true}
      >
        <Icon name={icons.circle_question_mark}/>
      </button>
    </div>
  </header>
  if @shows_help { <Help on.close={@shows_help = false}/> }
}

// A press on a `disabled` button moves the focus regardless, so at times this only looks disabled.
view HistoryButton(command: undoing.Command, children: view()) {
  <button
    class="ghost icon"
    aria-label={command.label}
    data-tip={command.label}
    disabled={not undoing.can_run(command) and not undoing.must_leave_focus}
    aria-disabled={not undoing.can_run(command)}
    on.mousedown={if undoing.must_leave_focus { event.prevent_default() }}
    on.click={undoing.run(command)}
  >
    children()
  </button>
}

view FileButtons() {
  <menus.Menu class="ghost">
    view label() { "New" }
    <menus.MenuItem on.click={documents.start_new_log(false)}>"New log and order"</menus.MenuItem>
    <menus.MenuItem on.click={documents.start_new_log(true)}>
      "New log for this order"
    </menus.MenuItem>
    <menus.MenuItem on.click={documents.open_example()}>"The example"</menus.MenuItem>
  </menus.Menu>
  <uploads.FileButton
    class="ghost"
    accept=".json,application/json"
    multiple={false}
    on.files={documents.open_file(value.first() else return)}
  >
    "Open"
  </uploads.FileButton>
  <button class="ghost" on.click={documents.save_file()}>"Download"</button>
}

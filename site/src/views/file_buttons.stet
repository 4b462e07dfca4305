import icons { Icon }
import uploads
import widgets/menus
import ../rules/examples { Example }
import ../rules/experiment { Experiment }
import ../state/files

pub view FileButtons() {
  <menus.Menu class="ghost" aria-label="New">
    view label() {
      <Icon name={icons.file_plus}/> <span class="wide-only">"New"</span>
    }
    <menus.MenuItem on.click={files.start(Experiment(""))}>"Empty plate"</menus.MenuItem>
    for example in Example.all {
      <menus.MenuItem on.click={files.start(example.experiment())}>
        "Example: {example.title}"
      </menus.MenuItem>
    }
  </menus.Menu>
  <uploads.FileButton
    class="ghost"
    aria-label="Open"
    accept=".json"
    multiple={false}
    on.files={for file in value { files.open(file) }}
  >
    <Icon name={icons.folder_open}/>
    <span class="wide-only">"Open"</span>
  </uploads.FileButton>
  <menus.Menu class="ghost" aria-label="Export">
    view label() {
      <Icon name={icons.download}/> <span class="wide-only">"Export"</span>
    }
    <menus.MenuItem on.click={files.export_plate()}>
      "Plate file, to open here again"
    </menus.MenuItem>
    <menus.MenuItem on.click={files.export_map()}>"Plate map, for a spreadsheet"</menus.MenuItem>
  </menus.Menu>
}

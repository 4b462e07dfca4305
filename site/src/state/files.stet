// Starting another plate, and moving plates in and out of the browser.
import browser
import json
import widgets/dialog
import widgets/toasts
import ../rules/examples { Example }
import ../rules/experiment { Experiment }
import ../rules/names { shared_name }
import ../rules/plate_file { read_plate }
import ../rules/plate_map { plate_map_csv }
import ./document
import ./palette
import ./stage
import ./tools

pub action start(plate: Experiment) {
  skip if running

  await replace_with(plate)
}

pub action open(file: File) {
  skip if running

  text = await Files.read_text(file)
  plate = read_plate(text else "")
    else return refuse("That isn't a plate file from this page, or it's damaged.")
  if shared_name(plate) is some(name) {
    return refuse("Two liquids in that file are named “{name}”. Rename one, and open it again.")
  }

  await replace_with(plate)
}

fn refuse(reason: Str) { toasts.show(reason, kind: :error) }

fn replace_with(plate: Experiment) {
  detail =
    "This browser keeps one plate. To come back to this one later, export its plate file first."
  if has_own_work()
      and not await dialog.confirm("Replace this plate?", detail: detail, accept: "Replace") {
    return
  }

  document.begin_plate(plate)
  palette.reset()
  tools.reset()
  stage.go_to(:paint)
}

fn has_own_work() -> Bool {
  document.experiment != Experiment("")
    and Example.all.all(it => it.experiment() != document.experiment)
}

pub fn export_plate() { download(json.encode(document.experiment), "plate.json") }

pub fn export_map() { download(plate_map_csv(document.experiment), "csv") }

fn download(text: Str, extension: Str) {
  name = if document.experiment.title.is_empty() { "Untitled" } else { document.experiment.title }
  Files.download(File([text], "{name}.{extension}"))
}

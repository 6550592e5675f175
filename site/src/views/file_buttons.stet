// Importing results from a spreadsheet, and exporting the log.
import browser
import icons { Icon }
import page
import uploads
import widgets/toasts
import ../rules/spreadsheet
import ../state/editor
import ../state/names
import ../state/results
import ../wording/refusal { file_reason }

pub view FileButtons(edit problem: Text?) {
  action import_file(file: File) {
    queue if running

    @problem = none
    text = await Files.read_text(file) else {
      @problem = "That file isn't UTF-8 text. In Excel, save it as “CSV UTF-8”."
      return
    }

    found = spreadsheet.read(
      text,
      results.log,
      editor.today(),
      page.uuid(),
      former: names.former,
    ) catch refusal {
      @problem = file_reason(refusal)
      return
    }

    results.add(found.added)
    repeats = if found.already_logged > 0 {
      ", and left out {found.already_logged} already in the log"
    } else {
      ""
    }

    toasts.show("Added {found.added.size} series{repeats}.", kind: :success)
    names.announce(found.former_names)
  }

  <uploads.FileButton
    accept=".csv,text/csv"
    multiple={false}
    on.files={for file in value { import_file(file) }}
  >
    <Icon name={icons.upload}/>
    "Import CSV"
  </uploads.FileButton>
  <button
    on.click={Files.download(
      File([spreadsheet.write(results.log)], "results-{editor.today()}.csv")
    )}
  >
    <Icon name={icons.download}/>
    "Export CSV"
  </button>
}

pub view ImportProblem(message: Text) {
  <div class="alert danger" role="alert">
    <div>
      <p><b>"Nothing was imported. "</b> {message}</p>
      <p>"A file has one row for each game. Export the log to see its columns."</p>
    </div>
  </div>
}

// Adding many parts at once, from a spreadsheet.
import calls
import uploads
import ../../share/part { Part, PartDetails }
import ../../share/parts_sheet
import ../../share/units { grams }
import ../../src/parts
import ./form_dialog { FormDialog }
import ./import_table { ImportTable }

type Reading = ready(List<PartDetails>) | unreadable(Text)

fn try_reading(text: Str) -> Reading {
  sheet = parts_sheet.read(text) catch problem { return :unreadable(problem.reason) }
  :ready(sheet.rows)
}

const example =
  "Name,Subsystem,Stage,Quantity,Grams each\nReaction wheel,Attitude control,Weighed,4,330"

pub view ImportDialog(id: Text, existing: List<Part>, on.close) {
  var text = ""
  live reading = try_reading(@text)
  live found = if @reading is :ready(rows) { rows } else { [] }

  action open_file(file: File) {
    restart if running

    @text = await Files.read_text(file)
      else fail calls.invalid("Save the file as CSV in UTF-8, and try again.")
  }

  <FormDialog title="Import parts" on.close={on.close()}>
    <form
      on.submit={
        await Server.parts.add_all(id, @found)
        @text = ""
        on.close()
      }
    >
      <label>
        "Paste cells from a spreadsheet, with their headings"
        <textarea class="sheet" value={edit @text} placeholder={example} autofocus></textarea>
      </label>
      <div>
        <uploads.FileButton
          accept=".csv,.tsv,.txt"
          multiple={false}
          on.files={for file in value { open_file(file) }}
        >
          "Or choose a CSV file"
        </uploads.FileButton>
      </div>
      if @reading is :unreadable(reason) { <p class="alert danger" role="alert">{reason}</p> }
      if not @found.is_empty() { <Findings found={@found} existing={existing}/> }
      <footer>
        <button class="primary" disabled={@found.is_empty()}>"Add these parts"</button>
        <button type="button" on.click={on.close()}>"Cancel"</button>
      </footer>
    </form>
  </FormDialog>
}

view Findings(found: List<PartDetails>, existing: List<Part>) {
  listed = found.sum(details => Part { number: 0, details }.listed())
  repeats = found.count(details => existing.any(line => line.details.name == details.name))

  <p class="preview">"{found.size.with_noun("part", "parts")}, {grams(listed)} before allowance"</p>
  if repeats > 0 {
    <p class="alert warning">
      "{repeats.with_noun("name is", "names are")} already on the list. Importing adds parts, and doesn't replace any."
    </p>
  }
  <ImportTable found={found}/>
}

// Adding many parts at once from a spreadsheet, or revising the whole list from one.
import calls
import uploads
import ../../share/budget { Budget }
import ../../share/mass { Growth }
import ../../share/part { Part, PartDetails, Parts }
import ../../share/parts_sheet { Sheet }
import ../../share/revision { Revision }
import ../../share/units { grams }
import ../../src/parts
import ./form_dialog { FormDialog }
import ./preview_tables { PartsTable }
import ./revision_preview { RevisionPreview }

table Mode | label: Str        | meaning: Str                   | button: Str {
  add      | "Add to the list" | "Every row becomes a new part" | "Add these parts"
  revise   | "Revise the list" | "Rows match parts by name, and other parts are removed" | "Save this revision"
}

// A sheet that would add no parts counts as blank.
type Reading = blank | addition(List<PartDetails>) | revision(Sheet, Revision) | unreadable(Text)

fn try_reading(text: Str, mode: Mode, existing: Parts) -> Reading {
  if text.is_empty() { return :blank }
  {
    sheet = parts_sheet.read(text)
    match mode {
      :add if sheet.rows.is_empty() => :blank
      :add => :addition(sheet.rows)
      :revise => :revision(sheet, Revision(existing, sheet))
    }
  } catch problem {
    :unreadable(problem.reason)
  }
}

const example =
  "Name,Subsystem,Stage,Quantity,Grams each\nReaction wheel,Attitude control,Weighed,4,330"

pub view ImportDialog(id: Text, existing: Parts, growth: Growth, totals: Budget, on.close) {
  var text = ""
  var mode = Mode.add
  live reading = try_reading(@text, @mode, existing)

  fn finish() {
    @text = ""
    on.close()
  }

  action open_file(file: File) {
    restart if running

    @text = await Files.read_text(file)
      else fail calls.invalid("Save the file as CSV in UTF-8, and try again.")
  }

  <FormDialog title="Import parts" on.close={on.close()}>
    <form
      on.submit={
        :addition(added) = @reading else return
        await Server.parts.add_all(id, added)
        finish()
      }
    >
      <fieldset class="modes">
        <legend class="sr-only">"What to do with the sheet"</legend>
        for choice in Mode.all {
          <label>
            <input
              type="radio"
              name="mode"
              aria-label={choice.label}
              checked={@mode == choice}
              on.change={@mode = choice}
            />
            <span>{choice.label}<small>{choice.meaning}</small></span>
          </label>
        }
      </fieldset>
      <label>
        "Paste cells from a spreadsheet, with their headings"
        <textarea class="sheet" value={edit @text} placeholder={example} autofocus></textarea>
      </label>
      <div>
        <uploads.FileButton
          accept=".csv,.tsv,.txt"
          multiple={false}
          on.files={for file in value { open_file(file) }}
        >
          "Or choose a CSV file"
        </uploads.FileButton>
      </div>
      match @reading {
        :blank => {}
        :unreadable(reason) => <p class="alert danger" role="alert">{reason}</p>
        :addition(added) => <AdditionPreview added={added} existing={existing}/>
        :revision(_, planned) => <RevisionPreview
          planned={planned}
          growth={growth}
          before={totals}
        />
      }
      <footer>
        if @reading is :revision(sheet, _) {
          <ReviseButton id={id} existing={existing} sheet={sheet} on.save={finish()}/>
        } else {
          <button class="primary" disabled={@reading is not :addition(_)}>{@mode.button}</button>
        }
        <button type="button" on.click={on.close()}>"Cancel"</button>
      </footer>
    </form>
  </FormDialog>
}

// This comes and goes with the preview, so only a change to the parts since then stops a save.
view ReviseButton(id: Text, existing: Parts, sheet: Sheet, on.save) {
  live decision = calls.deciding_on(existing)
  var is_refused = false

  fn save() {
    @is_refused = false
    await Server.parts.revise(id, @decision.seen, sheet) catch refusal {
      if refusal.code != "changed_elsewhere" { fail refusal }
      @is_refused = true
      return
    }

    await on.save()
  }

  // The page's usual notice would cover the button.
  if @is_refused {
    <p class="alert danger" role="alert">
      "The list has changed, so nothing was saved. Check the fresh preview, and save again."
    </p>
  }
  <button type="button" class="primary" on.click={await save()}>{Mode.revise.button}</button>
}

view AdditionPreview(added: List<PartDetails>, existing: List<Part>) {
  listed = added.sum(details => details.listed())
  repeats = added.count(details => existing.any(line => line.details.name == details.name))

  <p class="preview">"{added.size.with_noun("part", "parts")}, {grams(listed)} before allowance"</p>
  if repeats > 0 {
    <p class="alert warning">
      "{repeats.with_noun("name is", "names are")} already on the list. Adding doesn't replace any parts. To do that, revise the list."
    </p>
  }
  <PartsTable parts={added} label="Rows as they were read"/>
}

// The blogger chooses or pastes a file of sales, looks at its preview, and confirms it.
import browser
import calls { Seen }
import icons { Icon }
import router
import uploads
import widgets/toasts
import ../../share/import_limits { max_bytes, too_large }
import ../../src/import_plan { Plan }
import ../../src/import_preview
import ../../src/import_preview { Preview }
import ../../src/imports
import ./file_text { FileText }
import ./import_tables { GainTable, ProblemTable }
import ./layout { Shell }
import ./sample_file { sample }
import ./todays_imports { TodaysImports }

// A preview isn't followed live, so that it only changes when the blogger asks or is told.
data Shown { file: FileText, preview: Preview, warning: Text }

view ImportScreen() at "/readers/import" in Shell {
  live imported = await Server.imports.list()
  var pasted = ""
  var shown: Shown? = none
  var refusal = ""

  fn show(file: FileText, warning: Text) {
    if file.is_too_large() { fail calls.invalid(too_large) }
    preview = await Server.import_preview.of_file(file.text, encoding: file.encoding)
    @shown = Shown { file, preview, warning }
  }

  action open(chosen: File) {
    restart if running

    @refusal = ""
    (await read_and_show(chosen)) catch error { @refusal = error.message }
  }

  fn read_and_show(chosen: File) {
    if Files.size(chosen) > max_bytes { fail calls.invalid(too_large) }
    bytes = await Files.read_bytes(chosen) else fail calls.invalid("That file couldn't be read.")
    file = file_text.decode(bytes)
    await show(file, file.warning())
  }

  fn confirm(file: FileText, plan: Plan) {
    // allow(unchecked-edit): this is the preview on the screen, and no refresh changes it.
    await Server.imports.confirm(file.text, Seen.of(plan), encoding: file.encoding) catch error {
      if error.kind is not :invalid { fail error }
      return await show(file, "{error.message} Here is a fresh preview.")
    }

    toasts.show("Imported {plan.sales.size.with_noun("piece", "pieces")}.", kind: :success)
    router.push("/readers")
  }

  <title>"Import"</title>
  <header>
    <hgroup>
      <h1>"Import sales"</h1>
      <p>"Nothing is saved until you confirm, and nobody is mailed."</p>
    </hgroup>
    if @shown is none {
      <button on.click={Files.download(File([sample], "sample.csv"))}>
        <Icon name={icons.download}/>"Download a sample"
      </button>
    } else {
      <button on.click={@shown = none}>"Change the file"</button>
    }
  </header>
  if @shown is some(current) {
    if not current.warning.is_empty() {
      <p class="alert warning" role="alert">{current.warning}</p>
    }
    <Verdict preview={current.preview} on.confirm={await confirm(current.file, value)}/>
  } else {
    <TodaysImports listed={@imported}/>
    <uploads.DropZone class="empty" on.files={if value.first() is some(file) { open(file) }}>
      <Icon name={icons.file_spreadsheet}/>
      <p>"A CSV file of up to 2,000 rows and 500 KB"</p>
      <uploads.FileButton
        accept=".csv,text/csv"
        multiple={false}
        on.files={if value.first() is some(file) { open(file) }}
      >
        "Choose a file"
      </uploads.FileButton>
    </uploads.DropZone>
    if not @refusal.is_empty() { <p class="alert danger" role="alert">{@refusal}</p> }
    <form
      data-never-store=""
      on.submit={
        @refusal = ""
        await show(FileText { text: @pasted }, "")
      }
    >
      <label>
        "Or paste it here"
        <textarea value={edit @pasted} placeholder={sample} spellcheck="false" required></textarea>
      </label>
      <footer><button class="primary">"Preview"</button></footer>
    </form>
    <Columns/>
  }
}

view Columns() {
  <section>
    <h2>"Columns"</h2>
    <p>"The header names them, in any order. Any others are ignored."</p>
    <ul>
      <li><b>"Reference"</b>" is your order number. A sale that's already here is skipped."</li>
      <li><b>"Email"</b>" finds the reader, or adds one."</li>
      <li><b>"Tier"</b>" is Basic or Premium, for 1 to 3,660 "<b>"Days"</b>"."</li>
      <li><b>"Starts"</b>" is a date, written as YYYY-MM-DD."</li>
      <li>
        <b>"Name"</b>", "<b>"Kind"</b>" (Purchase, Gift or Goodwill) and "<b>"Note"</b>
        " are optional. Readers see their notes."
      </li>
    </ul>
  </section>
}

view Verdict(preview: Preview, on.confirm: Plan) {
  match preview {
    :blocked(problems) => {
      <p class="alert danger" role="alert">
        "This file has {problems.size.with_noun("problem", "problems")}, so none of it can be imported."
      </p>
      <ProblemTable problems={problems}/>
    }
    :ready(proposal) => {
      plan = proposal.plan
      <dl class="stats">
        <div><dt>"New pieces"</dt><dd>{plan.sales.size.with_commas()}</dd></div>
        <div><dt>"Skipped rows"</dt><dd>{proposal.skipped.with_commas()}</dd></div>
        <div><dt>"New readers"</dt><dd>{plan.newcomers.size.with_commas()}</dd></div>
      </dl>
      if plan.sales.is_empty() {
        <p class="empty">"Every row has already been imported, so there's nothing to confirm."</p>
      } else {
        <GainTable gains={proposal.gains}/>
        <div class="row">
          <p class="muted">"You can undo this until midnight."</p>
          <button class="primary end" on.click={await on.confirm(plan)}>
            "Import {plan.sales.size.with_noun("piece", "pieces")}"
          </button>
        </div>
      }
    }
  }
}

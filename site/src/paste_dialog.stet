import uploads
import widgets/dialog
import widgets/toasts
import ./pasted_offers
import ./pasted_sales
import ./study { Study }
import ./viewing
import ./workspace

const sales_example = """
  date,product,units,shelf,in stock
  2026-03-02,House Roast,118,Coffee,yes
  2026-03-02,Milano Espresso,0,Coffee,no
  """

const offers_example = """
  product,start,end,offer,aftermath
  House Roast,2026-04-06,2026-04-12,Double points,14
  """

// These outlast the dialog, so that closing it by accident loses nothing.
var sales_text = ""
var offers_text = ""
var omits_zeros = false

// Such a column may have marked shortages or aftermaths, so this stays until it's dismissed.
fn warn(about: Str, columns: [Text]) {
  if columns.is_empty() { return }
  toasts.show("{about}: {columns.join(", ")}.", kind: :warning, duration: 0s)
}

pub view PasteDialog(on.close) {
  var sales_problem = ""
  var offers_problem = ""

  fn load() {
    (@sales_problem, @offers_problem) = ("", "")
    sales = pasted_sales.read(@sales_text, @omits_zeros) catch problem {
      @sales_problem = problem.message
      return
    }

    calendar = pasted_offers.read(@offers_text, sales) catch problem {
      @offers_problem = problem.message
      return
    }

    pasted = Study("Your sales", sales.products, calendar.offers)
    if not await workspace.open_paste(pasted) { return }
    viewing.open_first_shelf()
    products = sales.products.size.with_noun("product", "products")
    offers = pasted.offers.size.with_noun("offer", "offers")
    toasts.show("Loaded {products} and {offers}.", kind: :success)
    if @omits_zeros {
      toasts.show(
        "{sales.zeros_filled.with_noun("zero was", "zeros were")} filled in.",
        duration: 0s,
      )
    }

    warn("Not read from the sales", sales.unread)
    warn("Only 0s and 1s, but read as sales", sales.doubtful)
    warn("Not read from the offers", calendar.unread)
    await on.close()
  }

  <dialog.Dialog class="paste" aria-label="Paste your data" on.close={on.close()}>
    <form on.submit={await load()}>
      <hgroup>
        <h2>"Paste your data"</h2>
        <p>
          "Copy from a spreadsheet, headings included, or drop a CSV file. It stays in this browser."
        </p>
      </hgroup>
      <PasteField
        label="Daily sales"
        example={sales_example}
        text={edit @sales_text}
        problem={edit @sales_problem}
      >
        "Needs " <b>"date"</b> ", " <b>"product"</b> " and " <b>"units"</b> ". "
        "Products on one " <b>"shelf"</b> " are neighbors, and without that column they all are. "
        "Mark a shortage with “no” under " <b>"in stock"</b> ". "
        "A date column and then a column for each product works too, with OOS for out of stock. "
        "A day that's left out counts as unknown, unless you tick the box below."
      </PasteField>
      <label>
        <input type="checkbox" checked={edit @omits_zeros}/>"A day with no row sold nothing"
      </label>
      <PasteField
        label="Offer dates"
        example={offers_example}
        text={edit @offers_text}
        problem={edit @offers_problem}
      >
        "Needs " <b>"product"</b> ", " <b>"start"</b> " and " <b>"end"</b> ". "
        "Rows with the same "
        <b>"offer"</b>
        " and dates are one offer on each shelf, and a shelf's name stands for all of its products. "
        "Or leave this empty, and add the offers afterward."
      </PasteField>
      <footer>
        <button type="button" on.click={on.close()}>"Cancel"</button>
        <button class="primary">"Measure the offers"</button>
      </footer>
    </form>
  </dialog.Dialog>
}

view PasteField(label: Str, example: Str, edit text: Text, edit problem: Text, children: view()) {
  action open(file: File) {
    restart if running

    match await Files.read_text(file) {
      some(contents) => (@text, @problem) = (contents, "")
      none => @problem = "That file isn't UTF-8 text. Save it as “CSV UTF-8”, or paste its cells."
    }
  }

  <uploads.DropZone class="field" on.files={if value.first() is some(file) { open(file) }}>
    <div class="row">
      <h3>{label}</h3>
      <uploads.FileButton
        class="small ghost end"
        accept=".csv,.tsv,.txt"
        multiple={false}
        aria-label="Open a file of {label.lower_ascii()}"
        on.files={if value.first() is some(file) { open(file) }}
      >
        "Open a file"
      </uploads.FileButton>
    </div>
    // A spreadsheet copies a picture of its cells too, which the drop zone would take for a file.
    <textarea
      aria-label={label}
      aria-invalid={not @problem.is_empty()}
      placeholder={example}
      wrap="off"
      spellcheck="false"
      value={edit @text}
      on.input={@problem = ""}
      on.paste={event.stop_propagation()}
    ></textarea>
    if not @problem.is_empty() { <p class="alert danger" role="alert">{@problem}</p> }
    <small class="muted">children()</small>
  </uploads.DropZone>
}

// The table of every promotion.
import browser
import icons { Icon }
import extra/data_table { DataTable }
import widgets/menus
import ./findings { Finding }
import ./result_panel { VerdictBadge, WarningList }
import ./viewing
import ./wording { day_count, signed }
import ./workspace

pub view Ranking() {
  live rows = findings.all(workspace.study)
  live columns = [
    data_table.column("title", "Offer", cell_class: "wrap"),
    data_table.column("product_names", "Product", cell_class: "wrap card-products"),
    data_table.column("shelf", "Shelf", filter: true, cell_class: "wide-only"),
    data_table.column("start", "Dates", cell_class: "card-dates"),
    data_table.column("aftermath", "Aftermath", cell_class: "wide-only"),
    data_table.column("figures.bump", "Bump", cell_class: "wide-only"),
    data_table.column("figures.later", "Later", cell_class: "wide-only"),
    data_table.column("figures.neighbors", "Neighbors", cell_class: "wide-only"),
    data_table.column("figures.net", "Net", cell_class: "card-top"),
    data_table.column("give_or_take", "Give or take", cell_class: "wide-only"),
    data_table.column("verdict", "Verdict", cell_class: "card-verdict"),
    // A search for a product shouldn't find the neighbors whose warnings name it.
    data_table.column(
      "warnings",
      "Warnings",
      sortable: false,
      cell_class: "card-buttons",
      searchable: false,
    ),
  ]
  live table = data_table.table(@rows, row => "{row.id}", @columns, default_sort: "-figures.net")

  <section class="panel ranking" aria-label="Every promotion">
    <h2>"Every promotion"</h2>
    <DataTable table={@table} label="Promotions" empty="There are no offers yet.">
      view buttons() {
        <button
          disabled={@rows.is_empty()}
          on.click={Files.download(
            File([findings.to_csv(@table.matching_rows())], "promotions.csv")
          )}
        >
          <Icon name={icons.download}/>"Download CSV"
        </button>
      }
      view cell(row, field) {
        match field {
          "title" => <Opener finding={row}/>
          "product_names" => "{wording.listed(row.products)}"
          "start" => "{row.span().label()}"
          "aftermath" => "{day_count(row.aftermath)}"
          "figures.bump" => "{figure(row.figures?.bump)}"
          "figures.later" => "{figure(row.figures?.later)}"
          "figures.neighbors" => "{figure(row.figures?.neighbors)}"
          "figures.net" => <b>{figure(row.figures?.net)}</b>
          "give_or_take" => "{row.give_or_take?.with_commas() else "–"}"
          "verdict" => <VerdictBadge verdict={row.verdict}/>
          "warnings" => {
            <WarningsButton finding={row}/>
            <More finding={row}/>
          }
          else => "{@table.cell_text(row, field)}"
        }
      }
    </DataTable>
  </section>
}

fn figure(units: Int?) -> Text { units.map(signed) else "–" }

view Opener(finding: Finding) {
  fn open() {
    viewing.open_offer(finding.id)
    Window.scroll_to("sales")
  }

  <button
    class="link row-link"
    aria-current={if viewing.saved_bracket?.promotion.id() == finding.id { "true" } else { none }}
    on.click={open()}
  >
    {finding.title}
  </button>
}

view WarningsButton(finding: Finding) {
  if finding.warnings.is_empty() { return }
  <menus.Popover class="small warnings" popup_label="Warnings about {finding.title}">
    view label() { {finding.warnings.size.with_noun("warning", "warnings")} }
    <WarningList warnings={finding.warnings}/>
  </menus.Popover>
}

// On a phone, a row is a card that has no room for these.
view More(finding: Finding) {
  <menus.Popover class="small ghost narrow-only" popup_label="More about {finding.title}">
    view label() { "More" }
    <dl class="more">
      <dt>"Shelf"</dt><dd>{finding.shelf}</dd>
      <dt>"Aftermath"</dt><dd>{day_count(finding.aftermath)}</dd>
      <dt>"Bump"</dt><dd>{figure(finding.figures?.bump)}</dd>
      <dt>"Later"</dt><dd>{figure(finding.figures?.later)}</dd>
      <dt>"Neighbors"</dt><dd>{figure(finding.figures?.neighbors)}</dd>
      <dt>"Give or take"</dt><dd>{finding.give_or_take?.with_commas() else "–"}</dd>
    </dl>
  </menus.Popover>
}

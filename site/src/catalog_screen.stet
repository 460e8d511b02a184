// The published list, as an album or as a table.
import icons { Icon }
import extra/data_table { FilterOption, Query }
import ../../share/features { Feature, Paper, Watermark }
import ../../share/names
import ../../src/browsing { Totals }
import ../../src/catalog { Stamp }
import ./layout { Layout }
import ./stamp_parts { Album }

view CatalogScreen(
  edit search: Text = "",
  edit filter: Text = "",
  edit sort: Text = "",
  edit page: Int = 1,
  edit page_size: Int = 50,
  edit as_table: Bool = false,
) at "/" in Layout {
  live query = Query {
    search: @search,
    filter: @filter,
    sort: @sort,
    page: @page,
    page_size: @page_size,
  }

  // Stet runs an awaited query before the view's other values exist, so this can't use `@query`.
  live listing = await Server.browsing.list(Query {
    search: @search,
    filter: @filter,
    sort: @sort,
    page: @page,
    page_size: @page_size,
  })

  live table = data_table.table(
    @listing.page.rows,
    stamp => stamp.number.label(),
    columns(),
    @query,
    default_sort: "number",
    server_total: @listing.page.total,
    is_loading: @listing.page.query != @query,
    on.query: (@search, @filter, @sort, @page, @page_size) = value.parts(),
  )

  <header>
    <hgroup>
      <h1>"The stamps of Saint Orrin"</h1>
      <p>{summary(@listing.totals)}</p>
    </hgroup>
    <a class="button primary wide-only" href="/identify">"Identify a stamp"</a>
  </header>
  if @listing.totals == (Totals { stamps: 0, varieties: 0, withdrawn: 0 }) {
    <p class="empty">"No stamps are listed yet."</p>
    return
  }
  <div class="row catalog-tools">
    <data_table.Search table={@table} label="Search by number, design or value" maxlength="200"/>
    for field in ["paper", "watermark", "status"] {
      <data_table.Filter table={@table} field={field}/>
    }
    <div class="segmented end" role="group" aria-label="Show as">
      <button aria-pressed={not @as_table} on.click={@as_table = false}>
        <Icon name={icons.layout_grid}/>"Album"
      </button>
      <button aria-pressed={@as_table} on.click={@as_table = true}>
        <Icon name={icons.list}/>"Table"
      </button>
    </div>
  </div>
  if @as_table {
    <data_table.Table table={@table} label="Catalog" cell={Cell}/>
  } else if @listing.page.total == 0 {
    <p class="empty">"No entry matches that."</p>
  } else {
    <Album stamps={@listing.page.rows}/>
  }
  <data_table.Footer table={@table}/>
}

fn summary(totals: Totals) -> Text {
  stamps = totals.stamps.with_noun("stamp", "stamps")
  varieties = totals.varieties.with_noun("variety", "varieties")
  "{stamps} and {varieties} listed, {totals.withdrawn} withdrawn. A number, once given, never changes."
}

fn columns() -> List<data_table.Column> {
  papers = Paper.all.map(it => FilterOption { value: it.name, label: it.label })
  watermarks = Watermark.all.map(it => FilterOption { value: it.name, label: it.label })
  statuses = ["Listed", "Withdrawn"].map(it => FilterOption { value: it, label: it })
  [
    data_table.column("number", "No."),
    data_table.column("design", "Design"),
    data_table.column("value", "Face value"),
    data_table.column("paper", "Paper", filter: true, options: papers),
    data_table.column("watermark", "Watermark", filter: true, options: watermarks),
    data_table.column("perforation", "Perforation"),
    data_table.column("finder", "Found by"),
    data_table.column("status", "Status", sortable: false, filter: true, options: statuses),
  ]
}

view Cell(stamp: Stamp, field: Text) {
  label = stamp.number.label()

  if Feature.from_name(field) is some(feature) {
    "{stamp.features.describe(feature)}"
  } else if field == "number" {
    <a class="row-link" href="/no/{label}">
      <b class="catalog-number" class.variety={stamp.number.variety > 0}>{label}</b>
    </a>
  } else if field == "finder" {
    "{names.shown(stamp.finder)}"
  } else if stamp.withdrawal is none {
    <span class="muted">"Listed"</span>
  } else {
    <span class="badge danger">"Withdrawn"</span>
  }
}

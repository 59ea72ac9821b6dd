// Every lot in the reader's book, to search, filter and sort.
import locale
import messages { translate }
import extra/data_table { Column, DataTable, FilterOption, Query }
import ../../src/account
import ../../src/lot_lists { Row }
import ../../src/lot_view { Status }
import ./figures { kilos, lot_title, pounds }
import ./parts { StatusBadge }
import ./shell { Shell }
import ./words { status_name, unmarked }

view LotsScreen(
  edit search: Text = "",
  edit filter: Text = "",
  edit sort: Text = "",
  edit page: Int = 1,
  edit page_size: Int = 25,
) at "/lots" in Shell {
  live me = await Server.account.me()
  live found = await Server.lot_lists.page(Query {
    search: @search,
    filter: @filter,
    sort: @sort,
    page: @page,
    page_size: @page_size,
  })

  live query = Query {
    search: @search,
    filter: @filter,
    sort: @sort,
    page: @page,
    page_size: @page_size,
  }

  live table = data_table.table(
    @found.rows,
    row => "{row.number}",
    columns(@me.is_mediator),
    @query,
    default_sort: "-number",
    server_total: @found.total,
    is_loading: @found.query != @query,
    on.query: (@search, @filter, @sort, @page, @page_size) = value.parts(),
  )

  <title>{translate("Lots")}</title>
  <h1>{translate("Lots")}</h1>
  <DataTable
    table={@table}
    label={translate("Lots")}
    empty={translate("Lots appear here once a sorting family opens one.")}
    cell={Cell}
  />
}

fn columns(is_mediator: Bool) -> List<Column> {
  statuses = Status.all.map(it => FilterOption { value: it.name, label: status_name(it) })
  money = if is_mediator {
    data_table.column("price", translate("Sale price"), numeric: true)
  } else {
    data_table.column("share", translate("Your share"), numeric: true)
  }

  [
    data_table.column("number", translate("Lot")),
    data_table.column("description", translate("Description"), sortable: false, cell_class: "wrap"),
    data_table.column("weight_in", translate("Weight in"), numeric: true),
    data_table.column("pellets", translate("Pellets"), numeric: true),
    money,
    data_table.column(
      "status",
      translate("Status"),
      sortable: false,
      options: statuses,
      cell_class: "card-top",
    ),
  ]
}

view Cell(row: Row, field: Text) {
  match field {
    "number" => <div class="two-lines">
      <a class="row-link" href="/lots/{row.number}">{lot_title(row.number)}</a>
      <small>{locale.moment_date(row.opened_at)}</small>
    </div>
    "description" => <div class="two-lines">
      <bdi>{row.description}</bdi><small>{unmarked(row.families.join(" – "))}</small>
    </div>
    "weight_in" => <Figure text={row.weight_in.map(it => kilos(it))}/>
    "pellets" => <Figure text={row.pellets.map(it => kilos(it))}/>
    "price" => <Figure text={row.price.map(it => pounds(it))}/>
    "share" => <Figure text={row.share.map(it => pounds(it))}/>
    else => <StatusBadge status={row.status}/>
  }
}

view Figure(text: Text?) {
  <span class="amount" class.muted={text is none}>{text else "–"}</span>
}

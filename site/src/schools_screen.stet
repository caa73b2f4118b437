// Every school, in a table to search, filter and sort.
import fields
import locale
import time { Date }
import extra/data_table { DataTable, FilterOption, Query, column }
import ../../src/outlook { Listed }
import ../../src/schools
import ../../src/timing { Standing }
import ./layout { Shell }
import ./ready_days { is_late_order }
import ./school_forms { AddSchoolButton }
import ./school_parts { LateBadge, StandingBadge }
import ./wording

data SchoolRow {
  id: Text,
  name: Text,
  standing: Standing,
  is_late: Bool,
  last_safe_day: Date?,
  first_day: Date,
  pages: Int?,
  contact: Text,
  coordinator: Text,
}

SchoolRow is fields.Fields

fn row_of(school: Listed) -> SchoolRow {
  SchoolRow {
    id: school.id,
    name: school.details.name,
    standing: school.timing.standing,
    is_late: is_late_order(school),
    last_safe_day: school.timing.last_safe_day,
    first_day: school.details.first_day,
    pages: match school.answer {
      :waiting => school.details.likely_pages
      :confirmed(order) => order.pages
      :declined => none
    },
    contact: school.details.contact,
    coordinator: school.coordinator else "Anyone",
  }
}

// The search and the order are in the address, so they're still there after Back.
view SchoolsScreen(
  edit search: Text = "",
  edit filter: Text = "",
  edit sort: Text = "",
  edit page: Int = 1,
  edit page_size: Int = 25,
) at "/schools" in Shell {
  live overview = await Server.schools.overview()
  live statuses =
    Standing.all.map(it => FilterOption { value: it.name, label: wording.standing(it) })
  live columns = [
    column("name", "School", cell_class: "wrap"),
    column("standing", "Status", options: @statuses, cell_class: "card-top"),
    column("last_safe_day", "Last safe day"),
    column("first_day", "Class starts"),
    column("pages", "Pages"),
    column("contact", "Contact", cell_class: "wide-only"),
    column("coordinator", "Coordinator", filter: true),
  ]
  live query = Query {
    search: @search,
    filter: @filter,
    sort: @sort,
    page: @page,
    page_size: @page_size,
  }

  live table = data_table.table(
    @overview.schools.map(row_of),
    row => row.id,
    @columns,
    @query,
    default_sort: "name",
    on.query: (@search, @filter, @sort, @page, @page_size) = value.parts(),
  )

  <title>"Schools"</title>
  <header>
    <hgroup>
      <h1>"Schools"</h1>
      <p>"A school's pages are an estimate until it confirms."</p>
    </hgroup>
    <AddSchoolButton today={@overview.today}/>
  </header>
  <DataTable table={@table} label="All schools" empty="No schools have been added yet.">
    view cell(row, field) {
      match field {
        "name" => <a class="row-link" href="/schools/{row.id}">{row.name}</a>
        "standing" => {
          <StandingBadge standing={row.standing}/>
          <LateBadge is_late={row.is_late}/>
        }
        "last_safe_day" => if row.last_safe_day is some(day) {
          <span class.danger={row.standing is :missed}>{locale.date(day)}</span>
        }
        "first_day" => "{locale.date(row.first_day)}"
        "pages" => "{row.pages?.with_commas() else ""}"
        else => "{@table.cell_text(row, field)}"
      }
    }
  </DataTable>
}

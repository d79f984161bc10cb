// A table on one of the papers.
import fields
import extra/data_table { Column, Query }

pub fn words(field: Str, label: Str) -> Column { data_table.column(field, label, sortable: false) }

pub fn number(field: Str, label: Str) -> Column {
  data_table.column(field, label, sortable: false, numeric: true)
}

// A paper shows all of its rows, so they go on one page.
pub fn one_page(rows: Size) -> Query { Query { page_size: max(rows, 1) } }

pub view Listing<T: fields.Fields + Owned + Copy>(
  label: Str,
  rows: List<T>,
  id: fn(T) -> Text,
  columns: [Column],
  children: view() = view() {},
) {
  live table = data_table.table(rows, id, columns, one_page(rows.size))

  <section aria-label={label}>
    <h3>{label}</h3>
    children()
    <data_table.Table table={@table} label={label} empty="None" cards={columns.size > 3}/>
  </section>
}

// The job's papers: its register and its bolt order.
import extra/data_table
import ../desk
import ../form/inputs { refuse }
import ../rules/drawer { Count, most_count }
import ../rules/register { Entry }
import ../sheet/listing { number, one_page, words }
import ./rows { RegisterRow, register_row }

pub view Register(entries: List<Entry>) {
  live table = data_table.table(
    entries.map(register_row),
    row => "{row.id}",
    [
      words("mark", "Mark"),
      words("title", "Description"),
      number("count", "Count"),
      number("bolts", "Bolts in one"),
      words("status", "Status"),
    ],
    one_page(entries.size),
  )

  <article class="paper light" id="register">
    <TitleBlock heading="Register" summary={entries.size.with_noun("joint", "joints")}/>
    <section aria-label="Register">
      <data_table.Table table={@table} label="Register">
        view cell(row, field) {
          match field {
            "mark" => <button class="link row-link" aria-label="Open {row.mark}" on.click={desk.go_to(row.id)}>{row.mark}</button>
            "count" => <CountCell row={row}/>
            "status" => <span class="progress">
              <b class.success={row.stamp != ""} class.danger={row.status == "Held"}>{row.status}</b>
              if row.stamp != "" { " " <small>{row.stamp}</small> }
            </span>
            else => "{@table.cell_text(row, field)}"
          }
        }
      </data_table.Table>
    </section>
  </article>
}

view CountCell(row: RegisterRow) {
  fn enter(typed: Str) {
    count = Count.of(typed.trim().to_int() else -1)
      else return refuse("A count is a whole number from 0 to {most_count}.")
    desk.set_count(row.id, count)
  }

  <input
    class="measure"
    aria-label="Count of {row.mark}"
    inputmode="numeric"
    autocomplete="off"
    value="{row.count}"
    on.change={enter(value)}
  />
  <span class="printed">"{row.count}"</span>
}

view TitleBlock(heading: Str, summary: Str) {
  <header>
    <hgroup>
      <h2>{heading}</h2>
      <p class="mark">
        if desk.job_name.is_blank() { "Unnamed job" } else { {desk.job_name} }
      </p>
      <p>{summary}</p>
    </hgroup>
  </header>
}

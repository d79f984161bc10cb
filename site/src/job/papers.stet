// The job's papers: its register and its bolt order.
import extra/data_table
import ../desk
import ../form/inputs { WholeNumberInput }
import ../paper/listing { Listing, number, one_page, words }
import ../paper/title_block { TitleBlock }
import ../paper/wording { release_line, spares_note }
import ../rules/drawer { most_count }
import ../rules/order { Order }
import ../rules/register { Entry, Stage }
import ../sheet/rows { bolts_in }
import ./job_rows {
  RegisterRow, erection_rows, heading_of, register_row, shown_mark, shown_name, spares_rows,
  status_of, why_no_order,
}

pub view Register(entries: List<Entry>) {
  live table = data_table.table(
    entries.map(register_row),
    row => "{row.id}",
    [
      words("mark", "Mark"),
      words("title", "Description"),
      number("count", "Count"),
      number("bolts", "Bolts in one"),
      data_table.column("status", "Status", sortable: false, has_data: false),
    ],
    one_page(entries.size),
  )

  <article class="paper light" id="register">
    <TitleBlock
      heading="Register"
      name={shown_name(desk.job_name)}
      details={[entries.size.with_noun("joint", "joints")]}
    />
    <section aria-label="Register">
      <data_table.Table table={@table} label="Register">
        view cell(row, field) {
          match field {
            "mark" => <button
              class="link row-link"
              aria-label="Open {row.mark}"
              on.click={desk.go_to(row.id)}
            >
              {row.mark}
            </button>
            "count" => <CountCell row={row}/>
            "status" => <Progress stage={row.stage}/>
            else => "{@table.cell_text(row, field)}"
          }
        }
      </data_table.Table>
    </section>
  </article>
}

view Progress(stage: Stage) {
  <span class="progress">
    <b class.success={stage is :released(..)} class.danger={stage == :held}>{status_of(stage)}</b>
    if stage is :released(revision, signature) {
      " " <small>{release_line(revision, signature)}</small>
    }
  </span>
}

view CountCell(row: RegisterRow) {
  <WholeNumberInput
    label="Count of {row.mark}"
    number={row.count}
    most={most_count}
    refusal="A count is a whole number from 0 to {most_count}."
    autocomplete="off"
    on.change={desk.set_count(row.id, value)}
  />
  <span class="printed">"{row.count}"</span>
}

pub view BoltOrder(order: Order) {
  (bolts, spares) = (bolts_in(order.bag.needed), bolts_in(order.bag.spares))

  <article class="paper light" class.part-order={not order.is_complete()} id="order">
    <TitleBlock
      heading={heading_of(order)}
      name={shown_name(desk.job_name)}
      details={[
        "{bolts.with_noun("bolt", "bolts")} for erection, and {spares.with_noun("spare", "spares")}",
      ]}
    />
    if not order.is_complete() {
      <section aria-label="Left out" class="left-out">
        <h3>"Left out"</h3>
        <ul>
          for entry in order.left_out key entry.id {
            <li>"{entry.count} × " <b>{shown_mark(entry.mark)}</b> ", {status_of(entry.stage)}"</li>
          }
        </ul>
      </section>
    }
    <section aria-label="Covers">
      <h3>"Covers"</h3>
      <ul>
        for entry in order.covered key entry.id {
          if entry.stage is :released(revision, _) {
            <li>"{entry.count} × " <b>{entry.mark}</b> ", Rev {revision}"</li>
          }
        }
      </ul>
    </section>
    <Listing
      label="For erection"
      rows={erection_rows(order)}
      id={row => row.item}
      columns={[number("count", "Qty"), words("item", "Item"), words("joints", "Joints")]}
    />
    <Listing
      label="Spares"
      rows={spares_rows(order)}
      id={row => row.item}
      columns={[number("count", "Qty"), words("item", "Item")]}
    />
    <footer>
      <p><b>"These spares replace those on the joints' bag lists."</b></p>
      <p>"They're {desk.shop.spare_percent}% of the order's totals, rounded up. {spares_note}"</p>
    </footer>
  </article>
}

// It's a paper, so that a register that's printed by itself says why too.
pub view NoOrder(entries: List<Entry>) {
  <article class="paper light" id="no-order">
    <h2>"No order"</h2>
    <p>{why_no_order(entries)}</p>
  </article>
}

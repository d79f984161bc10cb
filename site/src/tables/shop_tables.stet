// The screen for the shop's tables, which every joint is checked against.
import fields
import extra/data_table
import ../desk
import ../files
import ../form/inputs { MeasureField, MeasureInput, NumberSelect, WholeNumberInput, refuse }
import ../rules/shop { BoltSize, typical_shop }
import ./entries { Entry, read_stock, stock_text }
import ./replacing { ask_to_replace }

action reset() {
  skip if running

  _ = await ask_to_replace(typical_shop(), "Reset the shop's tables to the typical ones?", "Reset")
}

pub view ShopTables() {
  <div class="shop">
    <header>
      <hgroup>
        <h2>"Shop tables"</h2>
        <p>
          "Every joint is checked against these, in millimetres. They start as typical figures for metric structural bolts, so put in your own shop's before you rely on a sheet."
        </p>
      </hgroup>
      <button disabled={desk.shop == typical_shop()} on.click={reset()}>"Reset to typical"</button>
      <button on.click={files.save_tables()}>"Save as a file"</button>
    </header>
    <SizeTables/>
    <section>
      <h3>"Lengths in stock"</h3>
      for size in BoltSize.all { <Stock size={size}/> }
    </section>
    <section>
      <h3>"For every size"</h3>
      <Allowances/>
    </section>
  </div>
}

data Row { entry: Entry }
Row is fields.Fields

view SizeTables() {
  live columns = [data_table.column("entry", "Measure", sortable: false)] + BoltSize.all.map(
    size => data_table.column(
      size.name,
      size.label,
      sortable: false,
      numeric: true,
      has_data: false,
    )
  )
  live table =
    data_table.table(Entry.all.map(entry => Row { entry }), row => row.entry.name, @columns)

  <data_table.Table table={@table} label="Limits and dimensions" cards={false} class="pin-first">
    view cell(row, field) {
      match BoltSize.from_name(field) {
        some(size) => <SizeEntry entry={row.entry} size={size}/>
        none => <span class="meaning">
          <b>{row.entry.label}</b><small class="wide-only">{row.entry.meaning}</small>
        </span>
      }
    }
  </data_table.Table>
}

view SizeEntry(entry: Entry, size: BoltSize) {
  <MeasureInput
    label="{entry.label}, {size.label}"
    measure={entry.of(desk.shop.table_for(size))}
    range={entry.range}
    on.change={desk.change_shop(it => entry.set(edit it.table_for(size), value))}
  />
}

view Stock(size: BoltSize) {
  fn enter(typed: Str) {
    stock = read_stock(typed) else return refuse("Write the lengths like this: 50, 55, 60.")
    desk.change_shop(it => it.table_for(size).stock = copy stock)
  }

  <label class="stock">
    <b>{size.label}</b>
    <input
      class="measure"
      aria-label="{size.label} lengths in stock"
      placeholder="None in stock"
      value={stock_text(desk.shop.table_for(size).stock)}
      on.change={enter(value)}
    />
  </label>
}

view Allowances() {
  <div class="allowances">
    <MeasureField
      label="Hole tolerance"
      measure={desk.shop.tolerance}
      range={:allowance}
      on.change={desk.change_shop(it => it.tolerance = value)}
    />
    <p class="hint">
      "How far a hole may be from its bolt's axis. It's never taken as more than half the hole's clearance."
    </p>
    <NumberSelect
      label="Packing washers"
      number={desk.shop.most_packing}
      least={0}
      most={4}
      on.change={desk.change_shop(it => it.most_packing = value)}
    />
    <p class="hint">
      "The most that may be added under a nut that would otherwise run out of thread."
    </p>
    <label class="field">
      "Spares"
      <span class="with-unit" data-unit="%">
        <WholeNumberInput
          label="Spares"
          number={desk.shop.spare_percent}
          most={100}
          refusal="Spares takes a whole number from 0 to 100."
          on.change={desk.change_shop(it => it.spare_percent = value)}
        />
      </span>
    </label>
    <p class="hint">
      "Added for each line of bolts or washers, rounded up, and listed separately. Each spare bolt gets a nut, and a washer if its size takes any."
    </p>
  </div>
}

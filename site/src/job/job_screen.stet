// The screen for the whole job.
import icons { Icon }
import ../desk
import ../desk/store
import ../files
import ../rules/order { order_for }
import ../rules/register { entries_of, register_of }
import ./changeover
import ./job_rows { why_no_order }
import ./papers { BoltOrder, NoOrder, Register }

pub view JobScreen() {
  // The joints are only checked while this screen is showing, and not again for a count or the
  // name.
  live uncounted = store.drawer.uncounted()
  live checked = entries_of(@uncounted)
  live entries = register_of(store.drawer, @checked)
  live order = order_for(@entries, desk.shop.spare_percent)

  // A count that was entered by this very click may not have been drawn yet.
  fn save_order() {
    if @order is some(order) { files.save_order(order) }
  }

  <div class="job with-papers">
    <aside aria-label="Job">
      <label>
        "Job name"
        <input autocomplete="off" value={desk.job_name} on.change={desk.name_job(value.trim())}/>
      </label>
      if @order is some(order) {
        <p>
          "The order covers {order.covered.size.with_noun("joint", "joints")}"
          if order.is_complete() { "." } else { ", and leaves out {order.left_out.size}." }
        </p>
        <button class="primary" on.click={Window.print()}>
          <Icon name={icons.printer}/>"Print register and order"
        </button>
        <button on.click={save_order()}>
          <Icon name={icons.download}/>"Order as CSV"
        </button>
      } else {
        <p>{why_no_order(@entries)}</p>
      }
      <hr/>
      <button on.click={files.save_job()}><Icon name={icons.save}/>"Save the job as a file"</button>
      <button on.click={changeover.ask_to_start()}><Icon name={icons.file_plus}/>"New job"</button>
    </aside>
    <div class="papers">
      <Register entries={@entries}/>
      if @order is some(order) { <BoltOrder order={order}/> } else { <NoOrder entries={@entries}/> }
    </div>
  </div>
}

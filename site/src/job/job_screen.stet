// The screen for the whole job.
import ../desk
import ./papers { Register }

pub view JobScreen() {
  // This checks every joint, so it's only worked out while this screen is showing.
  live entries = desk.register()

  <div class="job with-papers">
    <aside aria-label="Job">
      <label>
        "Job name"
        <input autocomplete="off" value={desk.job_name} on.change={desk.name_job(value.trim())}/>
      </label>
    </aside>
    <div class="papers">
      <Register entries={@entries}/>
    </div>
  </div>
}

// The screen where a joint is signed off and printed.
import icons { Icon }
import locale
import ../desk
import ../desk/store
import ../files
import ../rules/joint { Name, longest_name }
import ../rules/release { Checked, Signature }
import ./papers { BagList, ReleaseSheet }

pub view ReleaseScreen() {
  <div class="release with-papers">
    <aside aria-label="Release">
      match desk.sheet.status {
        :held => <Held/>
        :ready => <SignOff key={desk.folder.id}/>
        :released => <Released/>
      }
      <Revisions/>
    </aside>
    <div class="papers">
      <ReleaseSheet/>
      <BagList/>
    </div>
  </div>
}

view Held() {
  <h2 class="danger">"This joint is held"</h2>
  <p>"It can't be released until every issue is cleared."</p>
  <button on.click={desk.show(:joint)}>"Go to the issues"</button>
}

// The signature is for what's on this screen. If another tab has just changed the joint, the
// release won't match that, and so it won't be stamped.
fn sign(by: Name) {
  today = locale.local_date(Clock.now()) else panic("the clock is outside the calendar")
  store.sign(desk.folder.id, desk.folder.joint, desk.shop, Signature { by, on: today })
  Window.focus("released")
}

view SignOff() {
  var name: Text = desk.folder.releases.signatures.last()?.by else ""
  live signer = Name.of(@name.trim())
  revision = desk.folder.releases.signatures.size + 1

  <h2>"Ready to release"</h2>
  <p>
    "Every check passes."
    if revision > 1
        and desk.folder.releases.latest != (Checked { joint: desk.joint, shop: desk.shop }) {
      " The joint or the shop's tables have changed since Rev {revision - 1}."
    }
  </p>
  <form on.submit={if @signer is some(by) { sign(by) }}>
    <label>
      "Checked by" <input autocomplete="name" maxlength={longest_name} value={edit @name}/>
    </label>
    <button class="primary" disabled={@name.is_blank() or @signer is none}>
      <Icon name={icons.stamp}/>"Release as Rev {revision}"
    </button>
  </form>
}

view Released() {
  <h2 class="success" tabindex="-1" id="released">"Released for erection"</h2>
  <p>
    "A change to the joint takes the stamp off again. So does a change to the shop's tables, if it fails a check or alters what was signed."
  </p>
  <button class="primary" on.click={Window.print()}>
    <Icon name={icons.printer}/>"Print both sheets"
  </button>
  <button on.click={files.save_bag_list()}><Icon name={icons.download}/>"Bag list as CSV"</button>
}

view Revisions() {
  signatures = desk.folder.releases.signatures

  if not signatures.is_empty() {
    <ol class="revisions" aria-label="Revisions">
      for i, signature in signatures key i {
        <li><b>"Rev {i + 1}"</b>" {signature.by}, {signature.on}"</li>
      }
    </ol>
  }
}

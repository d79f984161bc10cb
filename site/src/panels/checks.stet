// What's holding the joint back from release.
import icons { Icon }
import ../desk
import ../desk/drag
import ../desk/selection
import ../rules/issues { Issue, explain, headline, marks_of }
import ../rules/remedies { remedy_for }
import ../rules/units { figure }

// Each remedy costs a review of its own, so only the first few issues are given one.
const most_remedies = 4

pub view Checks() {
  <section class="checks" aria-label="Checks">
    if desk.issues.is_empty() {
      <h2 class="success"><Icon name={icons.circle_check}/>"Every check passes"</h2>
      <Cleared/>
    } else {
      <h2 class="danger">
        <Icon name={icons.octagon_alert}/>
        "Held by {desk.issues.size.with_noun("issue", "issues")}"
      </h2>
      <ul tabindex="-1">
        for i, issue in desk.issues key i {
          <IssueCard issue={issue} seeks_remedy={i < most_remedies and not drag.is_under_way}/>
        }
      </ul>
    }
  </section>
}

view Cleared() {
  is_released = desk.sheet.status == :released

  <p class="muted">"The holes line up, each bolt is in stock, and the tools can reach them all."</p>
  <ul class="bolts">
    for line in desk.sheet.bag.needed key line.item {
      if line.item is :bolt(size, length, _) {
        <li>
          <span class="figure">"{size.label} × {figure(length)}"</span>
          {line.count.with_noun("bolt", "bolts")}
        </li>
      }
    }
  </ul>
  <button class.primary={not is_released} on.click={desk.show(:sheet)}>
    if is_released { "See Rev {desk.folder.releases.signatures.size}" } else { "Go to release" }
  </button>
}

view IssueCard(issue: Issue, seeks_remedy: Bool) {
  live remedy = if seeks_remedy {
    remedy_for(issue, desk.joint, desk.review, desk.shop)
  } else {
    none
  }

  fn apply() {
    found = @remedy else return
    if issue.bolts.first() is some(first) { selection.select_bolt(first) }
    desk.change(joint => joint = found.joint)
  }

  <li class="issue" class.current={selection.bolt is some(bolt) and issue.bolts.has(bolt.number)}>
    <header>
      <h3>{headline(issue.fault)}</h3>
      if issue.bolts.first() is some(first) {
        <button class="link marks" on.click={selection.select_bolt(first)}>
          {marks_of(issue.bolts)}
        </button>
      }
    </header>
    <p>{explain(issue.fault, desk.joint)}</p>
    if @remedy is some(remedy) {
      // The next issue moves up into this one's place, where a double click would land on it.
      <button class="small remedy" on.click={if event.click_count < 2 { apply() }}>
        <Icon name={icons.wrench}/>
        {remedy.label}
      </button>
    }
  </li>
}

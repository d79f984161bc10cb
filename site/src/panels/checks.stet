// What's holding the joint back from release.
import icons { Icon }
import ../desk
import ../rules/issues { Issue, explain, headline, marks_of }

pub view Checks() {
  <section class="checks" aria-label="Checks">
    if desk.issues.is_empty() {
      <h2 class="success"><Icon name={icons.circle_check}/>"Every check passes"</h2>
    } else {
      <h2 class="danger">
        <Icon name={icons.octagon_alert}/>
        "Held by {desk.issues.size.with_noun("issue", "issues")}"
      </h2>
      <ul tabindex="-1">
        for i, issue in desk.issues key i { <IssueCard issue={issue}/> }
      </ul>
    }
  </section>
}

view IssueCard(issue: Issue) {
  <li class="issue" class.current={desk.bolt is some(bolt) and issue.bolts.has(bolt.number)}>
    <header>
      <h3>{headline(issue.fault)}</h3>
      if issue.bolts.first() is some(first) {
        <button class="link marks" on.click={desk.select_bolt(first)}>
          {marks_of(issue.bolts)}
        </button>
      }
    </header>
    <p>{explain(issue.fault, desk.joint)}</p>
  </li>
}

// The two papers that go to site: the release sheet and the bag list.
import ../desk
import ../drawings/paper_plan { paper_plan }
import ../drawings/pen { tint_of }
import ../drawings/plan { Plan }
import ../paper/listing { Listing, number, words }
import ../paper/title_block { TitleBlock }
import ../paper/wording { release_line, spares_note }
import ../rules/issues { explain, headline, marks_of }
import ../rules/units { figure }
import ./rows { bag_rows, bolts_in, place_rows, schedule }

pub view ReleaseSheet() {
  live plan = paper_plan(desk.review)

  <article class="paper light" id="release-sheet">
    <JointTitle heading="Release sheet"/>
    if not desk.issues.is_empty() { <Holds/> }
    <figure>
      <Plan
        joint={desk.joint}
        review={desk.review}
        shop={desk.shop}
        frame={@plan.frame}
        head_of={bolt => @plan.head_of(bolt)}
      />
      <Legend/>
    </figure>
    if @plan.lookup == :by_listed_places {
      <p class="no-room">
        <b>"The plan has no room for numbers that can be read. "</b>
        "Find each hole by the list of bolt places, which follows the schedule."
      </p>
    }
    <Listing
      label="Bolt schedule"
      rows={schedule(desk.review.bolts, desk.joint)}
      id={row => row.marks}
      columns={[
        words("marks", "Holes"),
        number("count", "Qty"),
        words("bolt", "Bolt"),
        words("through", "Through, from the near side"),
        number("grip", "Grip"),
        number("head_washers", "Head washers"),
        number("nut_washers", "Nut washers"),
        words("nut_side", "Nut on"),
      ]}
    />
    if desk.joint.has_one_length { <p class="tally">"One length for each size"</p> }
    if @plan.lookup == :by_listed_places { <Places/> }
    <footer>
      "The checks are for fit alone: hole alignment within {figure(desk.shop.tolerance)} mm, edge and end distances, spacing, tool room and bolt length. They say nothing about the joint's strength."
    </footer>
  </article>
}

view Places() {
  <div class="places">
    <Listing
      label="Bolt places"
      rows={place_rows(desk.review.bolts)}
      id={row => row.mark}
      columns={[words("mark", "Hole"), number("right", "To the right, mm"), number("up", "Up, mm")]}
    >
      <p>
        "Each is measured from the work point, the small ring on the plan, as the plan is drawn. A minus sign means to the left, or down."
      </p>
    </Listing>
  </div>
}

pub view BagList() {
  bag = desk.sheet.bag
  holes = desk.review.bolts.size

  <article class="paper light" id="bag-list">
    <JointTitle heading="Bag list"/>
    <Listing
      label="For the joint"
      rows={bag_rows(bag.needed, desk.review.bolts, desk.joint)}
      id={row => row.item}
      columns={[number("count", "Qty"), words("item", "Item"), words("marks", "Holes")]}
    />
    <p class="tally">
      "{bolts_in(bag.needed).with_noun("bolt", "bolts")} for {holes.with_noun("hole", "holes")}"
    </p>
    <Listing
      label="Spares, bagged separately"
      rows={bag_rows(bag.spares, [], desk.joint)}
      id={row => row.item}
      columns={[number("count", "Qty"), words("item", "Item")]}
    />
    <p class="tally">
      "{bolts_in(bag.spares).with_noun("spare bolt", "spare bolts")}, at {desk.shop.spare_percent}% of each item rounded up"
    </p>
    <footer>{spares_note}</footer>
  </article>
}

view JointTitle(heading: Str) {
  bolts = "{desk.review.bolts.size.with_noun("bolt", "bolts")}, grade {desk.joint.grade.label}"

  <TitleBlock heading={heading} name="Joint {desk.joint.mark}" details={[desk.joint.title, bolts]}>
    <Stamp/>
  </TitleBlock>
}

view Legend() {
  <figcaption>
    <ul class="legend">
      for plate in desk.joint.plates {
        <li>
          <span class="swatch" data-tint={tint_of(plate.id)}></span>{desk.joint.name_of(plate.id)}
        </li>
      }
      for obstruction in desk.joint.obstructions {
        <li><span class="swatch"></span>{desk.joint.name_of(obstruction.id)}</li>
      }
    </ul>
    "Seen from the near side. Dashed parts are on the far side, and long ones may run off the drawing. Sizes are in millimetres."
  </figcaption>
}

view Stamp() {
  signatures = desk.folder.releases.signatures

  <p class="stamp" data-status={desk.sheet.status}>
    if desk.sheet.status == :released and signatures.last() is some(signature) {
      <strong>"Released"</strong>
      <span>{release_line(signatures.size, signature)}</span>
    } else {
      <strong>
        if desk.sheet.status == :held { "Held" } else { "Unsigned" }
      </strong>
      <span>"Not for erection"</span>
    }
  </p>
}

view Holds() {
  <ul class="holds">
    for i, issue in desk.issues key i {
      where = if issue.bolts.is_empty() { "" } else { " at {marks_of(issue.bolts)}" }
      <li><b>"{headline(issue.fault)}{where}. "</b>{explain(issue.fault, desk.joint)}</li>
    }
  </ul>
}

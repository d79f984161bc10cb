// The top of one of the papers.

// `name` is the joint's or the job's, and a stamp goes between the tags.
pub view TitleBlock(heading: Str, name: Str, details: List<Text>, children: view() = view() {}) {
  <header>
    <hgroup>
      <h2>{heading}</h2>
      <p class="mark">{name}</p>
      for i, detail in details key i { <p>{detail}</p> }
    </hgroup>
    children()
  </header>
}

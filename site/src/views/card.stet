// A titled part of a screen.
pub view Card(title: Str, about: Str = "", children: view()) {
  <section class="panel stack">
    <hgroup>
      <h2>{title}</h2>
      if about != "" { <p>{about}</p> }
    </hgroup>
    children()
  </section>
}

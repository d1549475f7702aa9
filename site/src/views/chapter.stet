// A numbered part of the manual.

pub view Chapter(
  number: Int,
  title: Str,
  hint: Str,
  buttons: view() = view() {},
  children: view(),
) {
  <section class="chapter" id="chapter-{number}" aria-label={title} tabindex="-1">
    <header>
      <h2><span>"{number}"</span> {title}</h2>
      <p>{hint}</p>
      <div class="row tools">buttons()</div>
    </header>
    children()
  </section>
}

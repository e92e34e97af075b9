// A stage's heading. It gets the focus when the stage changes.
pub view Question(title: Str, hint: Str) {
  <hgroup class="question">
    <h2 id="question" tabindex="-1">{title}</h2>
    <p>{hint}</p>
  </hgroup>
}

// A box whose lines are numbered and wrap, which those of Stet's code field don't. The numbers and
// the faults are drawn behind the text, on an unseen copy that wraps in the same places.

pub view WrappingField(edit text: Text, faulty: [Size], ...textarea) {
  live marked = Set.of(faulty)

  <div class="box">
    <div class="layers">
      <div aria-hidden="true">
        for at, line in @text.split('\n').list() key at {
          <div class="line" class.faulty={@marked.has(at + 1)} data-number="{at + 1}">{line}</div>
        }
      </div>
      <textarea
        spellcheck="false"
        autocapitalize="off"
        autocorrect="off"
        autocomplete="off"
        value={edit @text}
        ...
      ></textarea>
    </div>
  </div>
}

// The box that a pedigree is pasted into.
import icons { Icon }
import uploads
import widgets/menus
import widgets/toasts
import ../examples { Example }
import ../session
import ./typing { typing_pause }
import ./wrapping_field { WrappingField }

var draft = session.text

task follow_typing {
  restart on @draft

  session.save(@draft)
  await sleep(typing_pause)
  session.set_text(@draft)
}

fn show(text: Str) {
  @draft = text
  session.start_over(text)
}

// The browser's own undo can't bring back what's replaced here, so it's kept, and a toast offers
// to. Undoing is a replacement too, and gets the same offer if something has been typed since.
action replace_draft(text: Text) {
  overlap if running

  var incoming = text
  loop {
    outgoing = copy @draft
    show(incoming)
    if outgoing == text or not is_worth_keeping(outgoing) { return }
    session.keep_replaced(outgoing)
    if not await toasts.show_with_button("Your lines were replaced.", "Undo") { return }
    incoming = outgoing
  }
}

fn is_worth_keeping(text: Str) -> Bool {
  not text.is_blank() and Example.all.all(example => example.text != text)
}

action open_first(files: List<File>) {
  restart if running

  file = files.first() else return
  if await Files.read_text(file) is some(text) {
    replace_draft(text.replace("\r\n", "\n").replace("\r", "\n"))
  } else {
    toasts.show(
      "That file isn’t plain text. Save it as CSV UTF-8, or paste its cells.",
      kind: :error,
    )
  }
}

// A longer line would take up several rows beside the results, so the box goes above them.
const most_letters_beside = 60

live has_long_lines = session.text.lines().any(line => line.char_count() > most_letters_beside)

pub view Editor() {
  <uploads.DropZone
    class="panel editor"
    class.has-no-results={session.results is none}
    class.has-long-lines={@has_long_lines}
    on.files={open_first(value)}
  >
    <header>
      <h2>"Pedigree"</h2>
      <menus.Menu class="small">
        view label() { "Examples" }
        for example in Example.all {
          <menus.MenuItem on.click={replace_draft(example.text)}>{example.title}</menus.MenuItem>
        }
      </menus.Menu>
      <uploads.FileButton
        class="small ghost"
        accept=".csv,.tsv,.txt,text/*"
        multiple={false}
        on.files={open_first(value)}
      >
        "Open file"
      </uploads.FileButton>
      <button
        class="small ghost"
        on.click={
          replace_draft("")
          Window.focus("pedigree")
        }
      >
        "Clear"
      </button>
    </header>
    // A spreadsheet copies a picture of its cells with their text. The drop zone would take that
    // for a file, so it isn't told of a paste.
    <WrappingField
      id="pedigree"
      aria-label="Pedigree lines"
      aria-describedby="format"
      placeholder="Animal, sire, dam"
      faulty={session.outcome.faulty_lines()}
      text={edit @draft}
      on.paste={event.stop_propagation()}
    />
    <p id="format" class="hint">"Animal, sire, dam on each line. Use ? if unknown."</p>
    if session.replaced is some(lines) and lines != @draft {
      <button
        class="small"
        on.click={
          replace_draft(lines)
          Window.focus("pedigree")
        }
      >
        <Icon name={icons.undo_2}/>"Bring back my lines"
      </button>
    }
  </uploads.DropZone>
}

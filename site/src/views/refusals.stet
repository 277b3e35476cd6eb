// What's shown in place of results.
import ../rules/analysis { most_animals, most_generations }
import ../rules/reading { Link }
import ../rules/cutting { Problem }
import ./short_list { ShortList }

pub view Blank() {
  <section class="panel notice">
    <h2>"Paste a pedigree to begin"</h2>
    <p>"Give each animal a line, in any order, with its name, its sire and its dam."</p>
    <pre>"Rusty, Boone, Hazel\nBoone, Chief, Dolly\nHazel, Chief, ?"</pre>
    <p class="hint">"Cells copied from a spreadsheet work too. Nothing leaves this browser."</p>
  </section>
}

pub view Unreadable(problems: [Problem]) {
  <section class="panel notice refused" role="alert">
    <h2>"This pedigree needs mending"</h2>
    <p>
      "A line that’s left out could hide a loop, so there’s no figure until they can all be read."
    </p>
    <ShortList items={problems} class="faults">
      view row(problem) { <Fault line={problem.line} message={problem.message}/> }
    </ShortList>
  </section>
}

pub view Circular(links: [Link]) {
  <section class="panel notice refused" role="alert">
    <h2>"Refused: {links[0].child} would be its own ancestor"</h2>
    <p>
      "These lines can’t all be right. Often two animals share a name, or a calf and its parent were swapped."
    </p>
    <ol class="circle" aria-label="The impossible loop">
      for at, link in links key at {
        <li><b>{link.child}</b><span>"whose {link.role.name} is"</span></li>
      }
    </ol>
    <ul class="faults">
      for at, link in links key at {
        <Fault line={link.line} message="{link.child}’s {link.role.name} is {link.parent}."/>
      }
    </ul>
  </section>
}

pub view TooLarge() {
  <section class="panel notice refused" role="alert">
    <h2>"This pedigree is too large"</h2>
    <p>
      "One animal’s chart can have {most_animals.with_commas()} animals and {most_generations} generations. Leave out the oldest lines, which matter least."
    </p>
  </section>
}

view Fault(line: Size, message: Str) {
  <li><span class="badge danger">"Line {line}"</span> " {message}"</li>
}

// Reads the hex codes that are typed for the brand color and the fixed colors, and says why one was
// turned down.
import ./color { Color }

data Complaint { message: Text, kept: List<Color> }

// `current` are the colors that a code would change. A complaint only shows while they're as it
// left them, so it lapses at an undo or at another tab's edit.
pub helper code_check(current: List<Color>) {
  var latest: Complaint? = none

  pub live message: Text? = if @latest is some(complaint) and complaint.kept == current {
    complaint.message
  } else {
    none
  }

  pub fn refuse(message: Str) { @latest = Complaint { message, kept: current } }

  pub fn clear() { @latest = none }

  // `consequence` ends the message for text that isn't a hex code.
  pub fn parse(text: Str, consequence: Str = "") -> Color? {
    clear()
    color = Color.parse(text)
    if color is none {
      refuse("“{text.first_bytes(20)}” isn't a hex code{consequence}.")
    }

    color
  }
}

// Shows its children, unless there's a complaint to show in their place.
pub view Hint(check: code_check, children: view()) {
  if check.message is some(message) {
    <p class="hint mistake" role="alert">{message}</p>
  } else {
    <p class="hint">children()</p>
  }
}

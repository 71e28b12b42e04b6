// The chosen palette: its verdict, the sample page in its colors, and the figures behind that.
import icons { Icon }
import extra/code_view
import widgets/tabs
import ./assignment { Assignment, ResetButton }
import ./borrowing
import ./color { Color }
import ./contrast_table { ContrastTable }
import ./rejection { Rejection }
import ./sample { Sample }
import ./scheme { Scheme }
import ./shelves { Entry }
import ./studio
import ./stylesheet { Format }
import ./verdict { Nudge }

table Detail | label: Str {
  colors     | "Colors"
  contrast   | "Contrast"
  css        | "CSS"
}

var detail = Detail.colors

pub view PreviewPane(entry: Entry) {
  <header>
    <h2>{entry.name}</h2>
    match entry.shelf() {
      :readable => <span class="badge success">"Meets every target"</span>
      :near_miss => <span class="badge warning">"Near miss"</span>
      :rejected => <span class="badge danger">"Rejected"</span>
    }
  </header>
  if entry.verdict is :near_miss(nudge, found) {
    <Rescue
      nudge={nudge}
      before={entry.colors[nudge.position]}
      after={found.palette[nudge.position]}
    />
  }
  if entry.scheme() is some(found) {
    <Sample scheme={found}/>
    if not found.brief.fixed.is_empty() { <Borrowers shown={found}/> }
    <Details palette={entry.name} shown={found}/>
  } else {
    <Rejection brief={studio.brief} palette={entry.colors}/>
    if studio.has_swaps(entry.name) {
      <div class="waiting">
        <p class="hint">"Your swaps are kept until this palette works again."</p>
        <ResetButton key={entry.name} palette={entry.name}/>
      </div>
    }
  }
}

view Rescue(nudge: Nudge, before: Color, after: Color) {
  <div class="rescue">
    <span class="change" aria-hidden="true">
      <span class="swatch" style.background-color="{before.css()}"></span>
      <Icon name={icons.arrow_right}/>
      <span class="swatch" style.background-color="{after.css()}"></span>
    </span>
    <p>
      <strong>"Change {before.hex()} to {after.hex()}, {nudge.summary()}."</strong>
      <span class="hint">
        "Lightness has 100 points. With this change, shown below, every target is met."
      </span>
    </p>
  </div>
}

// This stays when no role borrows, so that a swap doesn't move the swatches under the pointer.
view Borrowers(shown: Scheme) {
  roles = borrowing.borrowers(shown)

  <p class="borrowers">
    <span class="muted">
      if roles.is_empty() { "No role borrows a fixed color." } else { "Borrowing a fixed color:" }
    </span>
    for role in roles {
      <strong>
        <span class="dot" style.background-color="{shown.colors[role].css()}"></span>
        {shown.brief.roles[role].name}
      </strong>
    }
  </p>
}

view Details(palette: Str, shown: Scheme) {
  <tabs.Tabs
    id="details"
    aria-label="Details"
    items={Detail.all}
    selected={@detail}
    on.select={@detail = value}
  >
    view label(tab) { {tab.label} }
  </tabs.Tabs>
  <tabs.Panel id="details" class="details">
    match @detail {
      // A button that's being pressed mustn't turn into another palette's.
      :colors => <Assignment key={palette} palette={palette} shown={shown}/>
      :contrast => <ContrastTable scheme={shown}/>
      :css => <Stylesheet shown={shown}/>
    }
  </tabs.Panel>
}

view Stylesheet(shown: Scheme) {
  <code_view.Code
    text={stylesheet.write(shown, studio.css_format)}
    title="palette.css"
    line_numbers={false}
  >
    view buttons() {
      <div class="segmented" role="group" aria-label="Color format">
        for format in Format.all {
          <button
            class="small"
            aria-pressed={studio.css_format == format}
            on.click={studio.set_css_format(format)}
          >
            {format.label}
          </button>
        }
      </div>
    }
  </code_view.Code>
}

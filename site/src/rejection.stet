// Says why a palette was rejected.
import ./brief { Brief }
import ./color { Color }
import ./conflict
import ./contrast { ratio_text }
import ./one_decimal { tenths_text }
import ./verdict { max_points }

pub view Rejection(brief: Brief, palette: List<Color>) {
  live pairs = conflict.isolate(brief, palette).pairs

  <div class="colors">
    for at, color in palette key at {
      <div><span class="swatch" style.background-color="{color.css()}"></span>{color.hex()}</div>
    }
  </div>
  <div class="reason">
    <h3>"What's in the way"</h3>
    if @pairs is [pair] {
      best = conflict.best_try(brief, palette, pair)
      <p>
        <strong>{brief.pair_name(pair)}</strong>
        " needs {tenths_text(pair.target)}. The most it can have is {ratio_text(best.ratio)}, "
        "with {best.front.hex()} on {best.back.hex()}."
      </p>
    } else {
      <p>"Each of these targets can be met, but no assignment meets them all at once."</p>
      <ul>
        for pair in @pairs key (pair.front, pair.back) {
          <li><strong>{brief.pair_name(pair)}</strong>" needs {tenths_text(pair.target)}"</li>
        }
      </ul>
    }
    <p class="hint">
      "Other pairs may be in the way too. Making one color up to {max_points} points lighter or "
      "darker doesn't rescue this palette, not counting changes that would wash a color out."
      if not brief.fixed.is_empty() {
        " Your fixed colors were tried too. A color with the same code as one is never changed."
      }
    </p>
  </div>
}

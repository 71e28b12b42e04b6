// Some pots on a shelf, to show a palette's colors together. It's only a decoration, so no target
// applies to it.
import ./color { Color }

pub view StillLife(colors: List<Color>) {
  if colors.is_empty() { return }

  fills = List.filled_by(5, at => colors[at % colors.size].css())

  <svg viewBox="0 0 200 180" aria-hidden="true">
    <path style.fill="{fills[0]}" d="M22 172V82a78 78 0 0 1 156 0v90z"/>
    <circle style.fill="{fills[1]}" cx="132" cy="60" r="22"/>
    <path
      style.fill="{fills[2]}"
      d="M64 44h32c-8 22-5 32 10 48 22 24 10 58-8 80H62c-18-22-30-56-8-80 15-16 18-26 10-48z"
    />
    <path style.fill="{fills[4]}" d="M108 128h82c0 20-10 33-26 39v5h-30v-5c-16-6-26-19-26-39z"/>
    <path style.fill="{fills[3]}" d="M22 108h14v16c12 5 16 12 16 24v24H6v-24c0-12 4-19 16-24z"/>
    <rect style.fill="{fills[3]}" y="171" width="200" height="6" rx="3"/>
  </svg>
}

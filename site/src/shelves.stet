// Sorts a library onto three shelves, by each palette's verdict.
import ./borrowing
import ./brief { Brief }
import ./color { Color }
import ./library { Palette }
import ./scheme { Scheme, Wish, nothing_works }
import ./taste { Mood }
import ./verdict { Verdict, is_right }

pub table Shelf | label: Str {
  readable      | "Readable"
  near_miss     | "Near misses"
  rejected      | "Rejected"
}

// `colors` are the palette's own, before any nudge.
pub data Entry { key name: Text, colors: List<Color>, verdict: Verdict }

pub fn Entry.shelf(self) -> Shelf {
  claim (result == :readable) == (@verdict is :readable(_))
  claim (result == :rejected) == (@verdict is :rejected)

  match @verdict {
    :readable(_) => :readable
    :near_miss(_, _) => :near_miss
    :rejected => :rejected
  }
}

pub fn Entry.scheme(self) -> Scheme? {
  claim (result is none) == (@verdict is :rejected)
  claim if @verdict is :readable(found) | :near_miss(_, found) { identical(result, some(found)) }

  match @verdict {
    :readable(found) | :near_miss(_, found) => found
    :rejected => none
  }
}

// An entry is on the readable shelf with its colors as they are, unless nothing works with those.
// Any scheme that it shows is for this brief.
spec fn is_fair(brief: Brief, entry: Entry) -> Bool {
  (if entry.scheme() is some(found) { identical(found.brief, brief) })
    and if entry.shelf() == :readable {
      entry.scheme() is some(shown) and shown.palette == entry.colors
    } else {
      nothing_works(brief, entry.colors)
    }
}

pub fn judge_all(brief: Brief, palettes: [Palette], mood: Mood) -> List<Entry> {
  claim terminates
  claim result.size == palettes.size
  claim every at in 0..result.size {
    result[at].name == palettes[at].name
      and result[at].colors == palettes[at].colors
      and is_right(brief, palettes[at].colors, result[at].verdict)
      and is_fair(brief, result[at])
      and if result[at].scheme() is some(shown) { taste.is_best(shown, mood, []) }
  }

  palettes.map(palette => judge(brief, palette, mood))
}

fn judge(brief: Brief, palette: Palette, mood: Mood) -> Entry {
  claim result.name == palette.name and result.colors == palette.colors and is_fair(brief, result)
  claim is_right(brief, palette.colors, result.verdict)
  claim if result.scheme() is some(shown) { taste.is_best(shown, mood, []) }

  Palette { name, colors } = palette
  Entry { name, colors, verdict: verdict.judge(brief, colors) }.arranged(mood, [])
}

// Taste and wishes choose another scheme, and never another verdict.
pub fn Entry.arranged(self, mood: Mood, wishes: [Wish]) -> Entry {
  claim result.name == @name and result.colors == @colors and result.shelf() == @shelf()
  claim if @verdict is :near_miss(nudge, _) {
    result.verdict is :near_miss(same, _) and same == nudge
  }

  claim if result.scheme() is some(shown) {
    taste.follows(shown, wishes) and taste.is_best(shown, mood, wishes)
  }

  claim every brief: Brief {
    if is_right(brief, @colors, @verdict) { is_right(brief, @colors, result.verdict) }
  }

  claim every brief: Brief {
    if is_fair(brief, self) { is_fair(brief, result) }
  }

  arranged: Verdict = match @verdict {
    :readable(found) => :readable(taste.arrange(found, mood, wishes))
    :near_miss(nudge, found) => :near_miss(nudge, taste.arrange(found, mood, wishes))
    :rejected => :rejected
  }

  Entry { ..self, verdict: arranged }
}

// The smallest nudges come first, then the pages that suit the mood, then the schemes that borrow
// the least, and then those that use the most of their palettes.
pub fn on_shelf(entries: [Entry], shelf: Shelf, mood: Mood) -> List<Entry> {
  claim is_permutation(result, entries.filter(entry => entry.shelf() == shelf))
  claim every at in 1..result.size { result[at - 1].nudge_size() <= result[at].nudge_size() }

  entries.filter(entry => entry.shelf() == shelf).sorted_by(entry => entry.rank(mood))
}

fn Entry.rank(self, mood: Mood) -> (Int, Bool, Int, Int) {
  unused = @scheme().map(found => unused_colors(found)) else 0
  (@nudge_size(), @goes_against(mood), @borrow_count(), unused)
}

pub fn Entry.borrow_count(self) -> Int {
  @scheme().map(found => borrowing.borrowers(found).size) else 0
}

fn Entry.nudge_size(self) -> Int {
  if @verdict is :near_miss(nudge, _) { nudge.tenths.abs() } else { 0 }
}

pub fn Entry.goes_against(self, mood: Mood) -> Bool {
  @scheme() is some(found) and taste.mood_of(found.colors[0]) != mood
}

// How many of its palette's colors a scheme gives to some role.
pub fn used_colors(found: Scheme) -> Int { found.palette.count(color => found.colors.has(color)) }

fn unused_colors(found: Scheme) -> Int { found.palette.size - used_colors(found) }

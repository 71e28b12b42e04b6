// Decides where each role is drawn on the sample page.
import ./brief { Brief, Kind }

pub fn backgrounds(brief: Brief) -> List<Size> { of_kind(brief, :background) }

// The roles of one kind that are drawn on a surface.
pub fn placed_on(brief: Brief, surface: Size, kind: Kind) -> List<Size> {
  claim every role in result { role < brief.roles.size and brief.roles[role].kind == kind }

  // Every marked pair is drawn.
  claim every pair in brief.pairs {
    if pair.back == surface and brief.roles[pair.front].kind == kind { result.has(pair.front) }
  }

  // Words and icons are only drawn where they've been checked.
  claim if kind is not :card | :button {
    every role in result {
      any pair in brief.pairs { pair.joins(role, surface) }
    }
  }

  // A card or a button is drawn on the page if it sits on nothing, and otherwise only as marked.
  claim every role in 0..brief.roles.size {
    if brief.roles[role].kind == kind and kind is :card | :button {
      result.has(role)
        == if every pair in brief.pairs { pair.front != role } {
          surface == 0
        } else {
          any pair in brief.pairs { pair.joins(role, surface) }
        }
    }
  }

  // A card or a button that sits on nothing goes on the page, so that what's on it can be seen.
  takes_strays = surface == 0 and kind is :card | :button
  of_kind(brief, kind).filter(role => {
    brief.pairs.any(pair => pair.joins(role, surface))
      or (takes_strays and sits_on_nothing(brief, role))
  })
}

pub fn sits_on_nothing(brief: Brief, role: Size) -> Bool {
  brief.pairs.all(pair => pair.front != role)
}

fn of_kind(brief: Brief, kind: Kind) -> List<Size> {
  claim every role in 0..brief.roles.size { result.has(role) == (brief.roles[role].kind == kind) }
  claim every role in result { role < brief.roles.size }

  var found = List<Size>()
  for position, role in brief.roles {
    if role.kind == kind { found.push(position) }
  }

  found
}

// Briefs to start from.
import ./brief { Brief, Kind, Lock, Name, Pair }
import ./color { Color }
import ./contrast { Target }

pub table Template | label: Str {
  landing          | "Landing page"
  article          | "Article, at AAA"
  shop             | "Shop with a footer"
  minimal          | "Just text on a page"
}

pub fn Template.brief(self, brand: Color, fixed: [Color] = []) -> Brief {
  claim result.brand == brand and result.fixed == fixed

  var page = Brief(brand, fixed)
  match self {
    :landing => add_landing(edit page)
    :article => add_article(edit page)
    :shop => add_shop(edit page)
    :minimal => add(edit page, "Body text", :text, [("Page", 45)])
  }

  page
}

fn add_landing(edit page: Brief) {
  add(edit page, "Card", :card, [("Page", 11)])
  add(edit page, "Heading", :heading, [("Page", 45), ("Card", 45)])
  add(edit page, "Body text", :text, [("Page", 70), ("Card", 70)])
  add(edit page, "Link", :link, [("Page", 45), ("Card", 45)])
  add(edit page, "Icon", :icon, [("Page", 30), ("Card", 30)])
  add(edit page, "Button", :button, [("Page", 30)], lock: :brand)
  add(edit page, "Button label", :text, [("Button", 45)])
}

fn add_article(edit page: Brief) {
  add(edit page, "Aside", :card, [("Page", 11)])
  add(edit page, "Title", :heading, [("Page", 45)], lock: :brand)
  add(edit page, "Body text", :text, [("Page", 70), ("Aside", 70)])
  add(edit page, "Link", :link, [("Page", 70), ("Aside", 70)])
}

fn add_shop(edit page: Brief) {
  add_landing(edit page)
  add(edit page, "Footer", :background, [])
  add(edit page, "Footer text", :text, [("Footer", 70)])
  add(edit page, "Sign-up", :button, [("Footer", 30)])
  add(edit page, "Sign-up label", :text, [("Sign-up", 45)])
}

fn add(edit page: Brief, name: Name, kind: Kind, sits_on: [(Str, Target)], lock: Lock = :unlocked) {
  front = page.add_role(kind) else panic("a template has too many roles")
  if not page.rename(front, name) { panic("a template repeats a name") }
  page.set_lock(front, lock)
  for (back_name, target) in sits_on {
    back = page.find_role(back_name) else panic("a template names a missing role")
    page.mark(Pair { front, back, target })
  }
}

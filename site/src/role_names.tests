// Lets a test name a role, where the rules take its position.
import ./brief { Brief }
import ./color { Color }
import ./scheme { Wish }

pub fn role_named(page: Brief, name: Str) -> Size {
  page.find_role(name) else panic("no role has that name")
}

pub fn wish(page: Brief, name: Str, color: Color) -> Wish {
  Wish { role: role_named(page, name), color }
}

import ./brief { Pair }
import ./color { rgb }
import ./templates { Template }

const page = 0
const card = 1
const link = 4
const button = 6

test "a button that sits on nothing is still drawn, and a link isn't" {
  var landing = Template.landing.brief(rgb(0))
  landing.mark(Pair { front: button, back: card, target: 30 })
  landing.unmark(button, page)
  expect placed_on(landing, page, :button).is_empty()
  landing.unmark(button, card)
  expect placed_on(landing, page, :button) == [button]
  expect placed_on(landing, card, :button).is_empty()

  expect placed_on(landing, page, :link) == [link]
  landing.unmark(link, page)
  landing.unmark(link, card)
  expect placed_on(landing, page, :link).is_empty()
}

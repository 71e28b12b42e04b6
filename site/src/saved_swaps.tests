import ./color { rgb }

fn gray_for(role: Size, level: u32) -> Wish { Wish { role, color: rgb(level * 0x010101) } }

// The text of the second version, with any more fields at its end.
fn second_version(picks: List<Wish>, wishes: List<Wish>, more: Str = "") -> Text {
  start = json.fill(`{"stet_version": 2, "picks": ?, "wishes": ?, "fixed": []}`, picks, wishes)
  json.merged(start, "\{{more}}")
}

test "each pick's standing is read from a save, and the save is written back as it was" {
  (deferred, firm, displaced) = (gray_for(0, 1), gray_for(1, 1), gray_for(2, 1))
  holds: List<Wish> = [gray_for(0, 2), gray_for(2, 2)]
  text = second_version(
    [firm, deferred, displaced],
    [firm, displaced] + holds + [deferred],
    more: `"displaced":` + json.encode([deferred, displaced]),
  )

  set = json.decode_saved<Swaps>(text)
  expect set.picks.map(pick => pick.standing) == [:firm, :deferred, :displaced]
  expect set.holds == holds and json.encode(set) == text
}

test "a save that doesn't say which picks are displaced keeps its order, and still doesn't say" {
  (latest, earlier) = (gray_for(0, 1), gray_for(1, 1))
  wishes: List<Wish> = [latest, gray_for(1, 2), earlier, gray_for(2, 2)]
  text = second_version([latest, earlier], wishes)
  set = json.decode_saved<Swaps>(text)
  expect set.picks.all(pick => pick.standing == :unrecorded)
  expect set.wishes() == wishes and json.encode(set) == text
}

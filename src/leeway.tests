import ./limits { link }
import ./notation { Notation }
import ./samples { exact }

test "a link's room leaves space for the others" {
  narrow = Column(Notation { width: 2 })
  wide = Column(Notation { width: 5 })
  chain = [try link(narrow, exact("1")), try link(wide, exact("2")), try link(narrow, exact("3"))]
  expect Leeway.nobody.room(chain, 1) == (exact("0.1"), exact("99"))
  expect Leeway.nobody.room([chain[1]], 0) == (exact("0.0001"), exact("99999"))
  expect Leeway.nobody.room([chain[1], try link(narrow, exact("2.6"), true)], 0)
    == (exact("0.0001"), exact("3"))
  expect Leeway.nobody.room([try link(narrow, exact("0")), try link(wide, exact("-1"))], 1) is none
}

test "a member's room crosses just the sides that its leeway sets aside" {
  (fine, coarse) = (Notation { width: 4 }, Notation { width: 2 })
  (p, pmax) = (Column(fine, rounding: :down), Column(coarse, rounding: :down))
  chain = [try link(p, exact("12.34")), Link { ..try link(pmax, exact("15.6")), cell: (0, 1) }]
  expect Leeway.nobody.room(chain, 0)?.1 == exact("12.3")
  expect Leeway.members.room(chain, 0)?.1 == exact("15")
  expect Leeway.members_and_limits.room(chain, 0)?.1 == exact("99")

  granted: Leeway = each(:nobody, :members, :members_and_limits)
  wrong_sides: WrongSides = Map.of_pairs([((0, 0), exact("12.4"))])
  expect Leeway.held(granted, Frozen.of(wrong_sides)).room(chain, 0)?.1 == exact("12.4")
  expect Leeway.held(granted, Frozen.of(Map())).room(chain, 0)?.1 == exact("12.3")
}

test "a member prefers its side, unless its group was granted leeway" {
  (column, given) = (Column(Notation { width: 4 }, rounding: :down), exact("12.38"))
  (granted, wanted) =
    each((Leeway.nobody, "12.3"), (:members, "12.4"), (:members_and_limits, "12.4"))
  expect granted.preferred(column, given) == exact(wanted)
  expect Leeway.held(granted, Frozen.of(Map())).preferred(column, given) == exact(wanted)
}

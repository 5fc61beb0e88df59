test "eggs that don't hatch are counted as removed" {
  var tally = Tally(100)
  expect tally.remove(Removed { infertile: 7, dead: 2, cracked: 1 })
  expect (tally.remaining, tally.removed(), tally.hatched) == (90, 10, 0)
  expect tally.hatch(84)
  expect (tally.remaining, tally.removed(), tally.hatched) == (0, 16, 84)
  expect (tally.infertile, tally.dead, tally.cracked, tally.unhatched) == (7, 2, 1, 6)
}

test "a tray can give up all of its eggs, but no more" {
  var tally = Tally(5)
  expect not tally.remove(Removed { infertile: 3, dead: 3 })
  expect not tally.hatch(6)
  expect tally.remove(Removed { infertile: 3, dead: 2 })
  expect tally.remaining == 0
}

import ./lot { Driveway, Side }

test "a driveway is described from the lot line that it was measured from" {
  (side, line) =
    each((Side.north, "west"), (Side.east, "south"), (Side.south, "west"), (Side.west, "south"))
  site = Lot {
    width: 900,
    depth: 900,
    streets: [side],
    driveway: Driveway { side, offset: 60, width: 144 },
  }

  expect driveway(site) == "12' wide on the {side.name} side, 5' from the {line} lot line"
}

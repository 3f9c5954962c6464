test "a warehouse reaches the postcodes that begin with one of its areas" {
  south = Warehouse { id: "south", delivers_to: ["56", "600"] }
  expect south.reaches("560001") and south.reaches("600042")
  expect not south.reaches("110056") and not south.reaches("60")
  expect Warehouse { id: "hub", delivers_to: [""] }.reaches("110056")
}

test "a warehouse's coverage has just the postcodes that it reaches" {
  areas: List<Area> = ["", "5", "56", "560001", "5600011", "60"]
  warehouse = Warehouse { id: "south", delivers_to: [areas[each(0..6)], areas[each(0..6)]] }
  postcode = each("5", "560001", "570001", "110056", "6")
  expect warehouse.coverage().covers(postcode) == warehouse.reaches(postcode)
}

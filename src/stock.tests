test "a warehouse reaches the postcodes that begin with one of its areas" {
  south = Warehouse { id: "south", delivers_to: ["56", "600"] }
  expect south.reaches("560001") and south.reaches("600042")
  expect not south.reaches("110056") and not south.reaches("60")
  expect Warehouse { id: "hub", delivers_to: [""] }.reaches("110056")
}

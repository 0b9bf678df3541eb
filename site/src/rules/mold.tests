const east = 0
const west = 3

// Three sites in a row, which hold 10, 20 and 1.
fn row_of_three() -> Mold {
  var mold = Mold()
  mold.settle(100, 10)
  mold.settle(101, 20)
  mold.settle(102, 1)
  mold
}

test "food goes along a vein, but not to a neighbor whose vein has been abandoned" {
  var mold = row_of_three()
  expect mold.send(100, east, 50) == 9
  mold.resize_vein(link(101, east), 0)
  expect mold.send(101, east, 5) == 0
  expect mold.reserves[100..103] == [1, 29, 1]
}

test "a bud takes half of its parent's food, and joins the piece that it touches" {
  var mold = row_of_three()
  mold.settle(98, 7)
  mold.bud(100, west)
  expect mold.reserves[98..101] == [7, 5, 5]
  expect mold.has_vein(99, east) and mold.has_vein(99, west)
}

test "a site that's given up passes all its food back" {
  var mold = row_of_three()
  mold.withdraw(100, east)
  expect mold.reserves[100..103] == [0, 30, 1] and not mold.has_vein(101, west)
}

test "a site that runs out of food dies, and its veins go with it" {
  var mold = row_of_three()
  mold.pay_upkeep()
  expect mold.reserves[100..103] == [9, 19, 0]
  expect mold.has_vein(101, west) and not mold.has_vein(101, east)
}

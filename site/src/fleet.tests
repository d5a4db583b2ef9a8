import ./lines { Line }
import ./rules/frame
import ./rules/offer { Offer }
import ./rules/route

test "each line takes some of the fleet, and turns some away" {
  leasable =
    Line.all.map(line => Model.all.filter(it => Offer(it.wagon(), line.route()).is_cleared()))
  expect leasable == [
    [:pony, :well, :standard, :bulk, :heavy],
    [:pony, :well, :standard, :bulk],
    [:well, :bulk, :heavy],
  ]
}

// No wagon is ever beside a structure while one of its bogies is on another section's curve.
expect route.approach > frame.max_length

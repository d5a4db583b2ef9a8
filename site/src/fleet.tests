import json
import ./lines { Line }
import ./proposal { Proposal }
import ./rules/frame
import ./rules/offer { Offer }
import ./rules/route

test "each line takes some of the fleet, and turns some away" {
  leasable =
    lines.fixed_routes.map(line => Model.all.filter(it => Offer(it.wagon(), line).is_cleared()))
  expect leasable == [
    [:pony, :well, :standard, :bulk, :heavy],
    [:pony, :well, :standard, :bulk],
    [:well, :bulk, :heavy],
  ]
}

// No wagon is ever beside a structure while one of its bogies is on another section's curve.
expect route.approach > frame.max_length

test "every wagon in stock can be saved and shared" {
  for model in Model.all {
    chosen = Proposal { line: :pass, wagon: model.wagon() }
    expect json.try_decode<Proposal>(json.encode(chosen)) == chosen
  }
}

// A shared name would be shown with its number, which would change a fixed line's offer.
test "no two sections of a line have the same name" {
  for line in Line.all {
    names = line.route(lines.unedited).sections.map(it => it.name)
    expect Set.of(names).size == names.size
  }
}

import ../lines

test "every section of the fixed lines is drawn at the usual size" {
  for route in lines.fixed_routes {
    for section in route.sections { expect view_box(zoom(section)) == "-3000 -5350 6000 5800" }
  }
}

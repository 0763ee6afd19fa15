import ./sketches { cottage, site_of }

test "departures come first, and doors count among them" {
  result =
    inspect(site_of(cottage(), "h 1.5 7.5, d 6 4, b 4 3.5, w 3 3.5, new 5 5", "h-d h-b b-w d-new"))
  expect result.findings.map(finding => finding.kind.name).join(" ")
    == "addition resized as_approved as_approved as_approved"
  expect result.departure_count() == 3
}

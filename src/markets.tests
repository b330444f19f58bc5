import ./testing/samples

test "each market has its own seats, and a chain of audiences makes one market" {
  names = ["runners", "cooks", "readers", "owls"]
  var campaigns = [0, 3, 2, 1, 3, 0].map(at => samples.campaign("ad", 100, names[at], 1))
  audiences = names.map(name => samples.audience(name, 60))
  expect seats(samples.world(audiences, campaigns)) == [0, 0, 0, 0, 1, 1]

  campaigns[3].relevance["readers"] = 0
  campaigns[5].relevance["cooks"] = 1
  expect seats(samples.world(audiences, campaigns)) == [0, 0, 1, 2, 1, 3]
}

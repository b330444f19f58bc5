import server/scenarios
import ./testing/command { printed }
import ./testing/reports { rehearsal_with }
import ./testing/sources { tiny }

test "--json gives the numbers behind the curves" with scenarios {
  trial = json.parse(printed(tiny, "--json")).at("controllers").item(0)
  expect trial.at("hours").item(8).json()
    == `{"visitors":60,"shown":{"ads":40,"average_relevance":1,"pushed_aside":0}}`
  expect trial.at("campaigns").item(0).json()
    == `{"name":"shoes","budget":4995,"spent":4995,"written_off":205,"spent_by_hour":`
      + "[400{",600".repeat(7)},395{",0".repeat(15)}],"
      + `"spent_after_midnight":0,"ran_out_at_minute":520,"clicks":520,`
      + `"shown":{"ads":520,"average_relevance":1,"pushed_aside":0},`
      + `"lowest_relevance":1.0000,"oscillations":[],"bid_by_minute":`
      + "[20{",20".repeat(1439)}]}"
}

// Whole objects are compared, since a key that's missing also reads as null.
test "--json writes null for what there's none of" with scenarios {
  trial = json.parse(printed(tiny, "--json")).at("controllers").item(0)
  expect trial.at("hours").item(9).json()
    == `{"visitors":60,"shown":{"ads":0,"average_relevance":null,"pushed_aside":0}}`
  expect trial.at("campaigns").item(1).json()
    == `{"name":"spam","budget":5005,"spent":0,"written_off":0,"spent_by_hour":`
      + "[0{",0".repeat(23)}],"
      + `"spent_after_midnight":0,"ran_out_at_minute":null,"clicks":0,`
      + `"shown":{"ads":0,"average_relevance":null,"pushed_aside":0},`
      + `"lowest_relevance":null,"oscillations":[],"bid_by_minute":`
      + "[900{",900".repeat(1439)}]}"
}

test "the JSON repeats a campaign's last bid, or the opening bid if it made none" {
  var rehearsed = rehearsal_with(100)
  rehearsed.trials[0].day.campaigns[0].bids = [50, 70]
  exported = text(rehearsed)
  expect exported.contains(`"bid_by_minute":` + "[50{",70".repeat(1439)}]")
  expect exported.contains(`"bid_by_minute":` + "[50{",50".repeat(1439)}]")
}

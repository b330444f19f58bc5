// Runs the real main on scenarios with boosts.
import server/scenarios
import ./testing/command { printed, refused, run }
import ./testing/reports { rows }
import ./testing/sources {
  Source, all_day, audience, busy_evening, campaign, cooks_by_hour, hasty, market, stepper, unpaced,
}

// A campaign that can afford its one bid all day.
fn fixed(name: Str, bid: Int, relevance: Str, boost: Str? = none) -> Text {
  campaign(name, 100_000, bid, bid, "\"runners\": {relevance}", boost)
}

fn duel(first: Str, second: Str) -> Source { Source { campaigns: [first, second] } }

test "a boosted ad beats a better one, and is reported at its true relevance" with scenarios {
  lines = rows(printed(duel(fixed("shoes", 40, "0.7"), fixed("socks", 40, "0.5", "0.25"))))
  expect lines[4] == "unpaced 26,334 13.2% 0 0 0.500 0.500 100.0% 0.0% 0"
  expect lines[13..15]
    == ["shoes 100,000 0 0 - 0 0 - 0", "socks 100,000 26,334 0 - 1,440 693 0.500 0"]
  expect lines.has("relevance, %{" 50".repeat(24)}")
}

test "a winner has to match the runner-up's boosted score" with scenarios {
  lines =
    rows(printed(duel(fixed("shoes", 40, "0.7", "0.05"), fixed("socks", 40, "0.5", "0.1234"))))
  expect lines[4] == "unpaced 33,966 17.0% 0 0 0.700 0.700 100.0% 0.0% 0"
  expect lines[13..15]
    == ["shoes 100,000 33,966 0 - 1,440 999 0.700 0", "socks 100,000 0 0 - 0 0 - 0"]
}

test "a boost that stops at 1 ties, and loses to the truly better ad" with scenarios {
  lines = rows(printed(duel(fixed("socks", 32, "0.5", "0.7"), fixed("shoes", 40, "0.8", "0"))))
  expect lines[4] == "unpaced 45,520 22.8% 0 0 0.800 0.800 100.0% 0.0% 0"
  expect lines[13..15]
    == ["socks 100,000 0 0 - 0 0 - 0", "shoes 100,000 45,520 0 - 1,440 1,138 0.800 0"]
}

test "a boost does nothing for an ad that's below the floor" with scenarios {
  shoes = fixed("shoes", 40, "0.7")
  expect printed(duel(shoes, fixed("spam", 900, "0.2999", "1")))
    == printed(duel(shoes, fixed("spam", 900, "0.2999")))
}

test "a boost that's out of range is refused" with scenarios {
  expect run(duel(fixed("shoes", 40, "0.7"), fixed("socks", 40, "0.5", each("1.0001", "-0.1"))))
    == refused(`"campaigns[1].boost": must be 0 to 1`)
}

test "a traffic plan saves money for an audience that only the boost can reach" with scenarios {
  (busy, quiet) = (List.filled(12, 120), List.filled(12, 0))
  source = Source {
    audiences: [audience("runners", busy + quiet), audience("cooks", quiet + busy, spread: "0.1")],
    campaigns: [campaign("socks", 9000, 16, 20, `"runners": 0.8, "cooks": 0.4`, boost: "0.15")],
    controllers: [stepper("paced", "0.1", every_minutes: 20)],
  }

  lines = rows(printed(source))
  expect lines[4] == "paced 9,000 100.0% 16 0 0.721 0.469 18.5% 0.0% 0"
  expect lines[13] == "socks 9,000 9,000 16 23:16 1,055 757 0.721 0"
  expect lines.has("socks: 01:20-13:40 (34 turns)")
}

const calm = stepper("calm", "0.03")

// Watches may have a boost, and so may socks, which takes the place of loans.
fn boosted(take controllers: List<Text>, watches: Str? = "0.2", socks: Str? = "0.3") -> Source {
  var source = Source {
    ..market,
    controllers,
    surprises: [busy_evening],
    goals: `"max_out_early": 3, "min_evening_relevance": 0.72`,
  }

  source.audiences[1] = audience("cooks", cooks_by_hour, spread: "0.15")
  source.campaigns[1] = campaign("watches", 90_000, 45, 150, `"runners": 0.7`, watches)
  source.campaigns[3] = campaign("socks", 45_000, 40, 150, `"runners": 0.5, "cooks": 0.5`, socks)
  source
}

test "boosts apply in the replays that measure a chase" with scenarios {
  lines = rows(printed(boosted([hasty]), "--seed 3"))
  expect lines[4] == "hasty 354,083 99.7% 2,789 1 0.741 0.760 100.0% 12.5% 3"
  expect lines[13..17] == [
    "shoes 120,000 120,000 1,236 23:28 9,217 3,845 0.822 1,396",
    "watches 90,000 90,000 580 overnight 9,451 3,399 0.714 475",
    "pans 100,000 99,083 0 - 10,506 4,208 0.811 0",
    "socks 45,000 45,000 973 21:53 6,026 1,650 0.538 2,526",
  ]

  expect lines.last_items(13) == [
    "Chasing one another",
    "shoes and watches: 00:50-22:50",
    "Top two in 12,257 auctions. Of their 18,168 ads, 10.0% pushed a better one aside.",
    "With watches held steady, shoes bids 23.1% differently, and swings by 15.6% instead of 16.0%.",
    "With shoes held steady, watches bids 25.7% differently, and swings by 16.3% instead of 15.6%.",
    "shoes and socks: 00:50-20:40",
    "Top two in 4,837 auctions. Of their 13,749 ads, 26.1% pushed a better one aside.",
    "With socks held steady, shoes bids 7.8% differently, and swings by 15.5% instead of 15.9%.",
    "With shoes held steady, socks bids 22.0% differently, and swings by 13.7% instead of 15.2%.",
    "pans and socks: 00:20-20:40",
    "Top two in 13,500 auctions. Of their 14,936 ads, 16.4% pushed a better one aside.",
    "With socks held steady, pans bids 14.9% differently, and swings by 15.8% instead of 15.1%.",
    "With pans held steady, socks bids 13.6% differently, and swings by 14.2% instead of 15.6%.",
  ]
}

test "boosts apply in surprises and stress tests" with scenarios {
  expect printed(boosted([calm, hasty]), "--stress 2") == """
    Seeds 1 to 2. Days: 4, the same for each controller.
    Goals: max_out_early 3, min_budget_used 0.9, min_evening_relevance 0.72, max_chasing_pairs 0.

                                Days    Out  Budget    Evening  Chasing         First
    Controller  Traffic       passed  early    used  relevance    pairs  failing seed
    calm        forecast           2      3  100.0%      0.772        0             -
    calm        busy evening       0     !4  100.0%      0.767        0             1
    hasty       forecast           0      1   99.3%      0.762       !4             1
    hasty       busy evening       0      3   99.9%      0.760       !4             1

    Each figure is the worst over the seeds, and ! marks one that misses its goal. To see a day,
    run it with --seed, and with --surprise unless it's the forecast.

    Controller  Days passed  Relevance
    calm                  2      0.765
    hasty                 0      0.744

    Best: calm.

    """
}

test "boosts of 0 give the same reports as none" with scenarios {
  options = each("", "--json", "--stress 1")
  expect printed(boosted([hasty], "0", "0"), options)
    == printed(boosted([hasty], none, none), options)
}

test "in a mixed market, a boosted ad wins only where a visitor's taste takes it over the floor"
    with scenarios {
  source = Source {
    ..market,
    audiences: [audience("runners", all_day(240), spread: "0.1")],
    campaigns: [
      campaign("shoes", 30_000, 40, 150, `"runners": 0.8`),
      campaign("watches", 24_000, 40, 150, `"runners": 0.7`)
        .replace(`"budget"`, `"controller": "slow", "budget"`),
      campaign("socks", 6000, 40, 150, `"runners": 0.25`, boost: "0.5"),
      campaign("casino", 9000, 900, 900, `"runners": 0.1999`, boost: "1"),
    ],
    controllers: [unpaced, stepper("slow", "0.02")],
  }

  lines = rows(printed(source))
  expect lines[4..6] == [
    "unpaced 59,957 86.9% 829 1 0.690 0.605 93.9% 10.2% 0",
    "slow 60,000 87.0% 679 2 0.700 0.750 93.3% 30.0% 0",
  ]

  expect lines[14..18] == [
    "shoes 30,000 30,000 572 14:43 2,061 837 0.825 0",
    "watches 24,000 24,000 257 23:31 2,635 927 0.720 576",
    "socks 6,000 5,957 0 - 976 170 0.326 0",
    "casino 9,000 0 0 - 0 0 - 0",
  ]
}

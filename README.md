# Ad Budget Pacing Rehearsal

`rehearse` is for an ad network's relevance team. The team wants each advertiser's budget to last all day, because once the good ads have run out, the evening fills with poor matches.

The network makes a budget last with a *pacing controller*. That's a rule which checks a campaign's spending every few minutes, and raises its bid if it's behind its plan or lowers it if it's ahead. But clicks are charged late, and campaigns compete for the same visitors. So when one controller raises its bid, a rival falls behind and raises its own, and then both overspend and cut back. Such controllers *chase* one another. Their bids swing for hours, and a slot goes to whichever ad is on the upswing, even when a more relevant one was on offer.

This command lets the team find that out before a controller goes live. You describe the campaigns, their audiences and the controllers that you're considering. It plays the same simulated day of auctions once for each controller, and reports spending curves, average relevance and the campaigns that chase one another.

## A first run
From this folder, build the program and run it on the example, which compares three controllers on five campaigns:

    stet build -o tmp/rehearse
    tmp/rehearse examples/weekday.json

The report opens with a comparison:

    Seed 1. Visitors: 352,000, the same for each controller. Relevance floor: 0.3.

                         Budget  Written    Out               Evening  Evening  Pushed  Chasing
    Controller    Spent    used      off  early  Relevance  relevance   filled   aside    pairs
    unpaced     710,000   97.3%   33,287      4      0.743      0.533    57.7%    0.0%        0
    gentle      710,000   97.3%    6,912      0      0.791      0.794    95.0%   11.0%        0
    eager       710,000   97.3%    6,079      0      0.771      0.765    98.3%   22.2%        4

Each row is one controller's day. An ad's *relevance* says how well it suits a visitor, from 0 to 1, and an ad below the *floor* is never shown.

| Column | What it tells you |
|-|-|
| Spent | This is what all the campaigns were charged, in whole units of money. |
| Budget used | This is the same amount as a share of all their budgets. |
| Written off | This is the cost of clicks that arrived too late for a budget to cover them. The network bears it. |
| Out early | This many campaigns had no money left before their last hour of visitors, which here begins at 23:00. |
| Relevance | This is the average relevance of the ads that were shown. |
| Evening relevance | This is the same average from 18:00 on. |
| Evening filled | This share of the visitors from 18:00 on saw an ad. |
| Pushed aside | This share of the ads took the place of a more relevant one, which would have won at the opening bids. |
| Chasing pairs | This many pairs of campaigns chased one another. |

Unpaced, the good campaigns run out and leave the evening to a poor match. Both other controllers make the money last, but the eager one sets rivals swinging, and pushes twice as many better ads aside. Each controller then has a section with its campaigns, its curves and its chases:

      shoes and watches: 00:30-22:30
        Top two in 142,218 auctions. Of their 179,306 ads, 27.5% pushed a better one aside.
        With watches held steady, shoes bids 20.1% differently, and swings by 12.7% instead of 13.9%.
        With shoes held steady, watches bids 8.8% differently, and swings by 19.9% instead of 20.6%.

"Held steady" is a replay of the day with that campaign's bid smoothed. A swing is a bid's average distance from its trend. If it shrinks a lot in the replay, the rival was causing it. If it doesn't, the controller also overshoots by itself, or has other rivals. If either of the two runs out during the replay, that line's numbers cover only the minutes before then.

These options change the day that's played, or what's printed:

    tmp/rehearse examples/weekday.json --seed 7 --json
    tmp/rehearse examples/weekday.json --surprise "evening surge"
    tmp/rehearse examples/weekday.json --stress 30

`--seed` chooses the day's visitors, and is 1 by default. `--json` gives the exact numbers, with spending by the hour and bids by the minute. There `average_relevance` and `lowest_relevance` are null if no ad was shown, and `ran_out_at_minute` is null if the campaign bid all day. To read the scenario from standard input, give `-` as its name. Bad input exits with 2, and lost output with 3.

## Surprises and the stress test
`hourly_visitors` is a forecast, and a *surprise* is a day that misses it. `--surprise NAME` gives the usual report for that day. Plans still use the forecast, and all else uses the visitors who really came.

`--stress N` plays every controller on the forecast and then on each surprise, each on N seeds (1 to 1,000) counting up from `--seed`. A day passes if its figures in the comparison meet all four of the scenario's goals, before rounding. Equal is enough. For the example, `--stress 30` prints:

    Seeds 1 to 30. Days: 90, the same for each controller.
    Goals: max_out_early 1, min_budget_used 0.95, min_evening_relevance 0.75, max_chasing_pairs 0.

                                   Days    Out  Budget    Evening  Chasing         First
    Controller  Traffic          passed  early    used  relevance    pairs  failing seed
    unpaced     forecast              0     !4   97.3%     !0.531        0             1
    unpaced     evening surge         0     !4   97.3%     !0.535        0             1
    unpaced     afternoon slump       0     !3   97.3%     !0.638        0             1
    gentle      forecast             22     !4   97.3%      0.787        0             6
    gentle      evening surge         0     !4   97.3%      0.786        0             1
    gentle      afternoon slump       0     !4   97.3%      0.782        0             1
    eager       forecast              0      1   96.9%      0.759       !4             1
    eager       evening surge         0     !2   97.0%      0.761       !4             1
    eager       afternoon slump       0     !2   97.2%      0.765       !4             1

    Each figure is the worst over the seeds, and ! marks one that misses its goal. To see a day,
    run it with --seed, and with --surprise unless it's the forecast.

    Controller  Days passed  Relevance
    unpaced               0      0.749
    gentle               22      0.792
    eager                 0      0.773

    Best: gentle.

At seed 1, gentle had nobody out early. But it fails 8 of the 30 forecast days, and every day with a surprise. Eager has fewer campaigns out early, but sets rivals chasing.

The best controller passes the most days. A tie goes to the higher average relevance of all its days' ads together, and then to the first listed. With `--json`, every day is listed with the goals that it missed. There `surprise` is null for the forecast, a relevance is null if no ad was shown, and `best` is null if no controller passed a day. Failing days still exit with 0.

## The scenario
Start from [examples/weekday.json](examples/weekday.json). Money is in whole units, and bids are for a click. Relevances, spreads, boosts and the click rate are from 0 to 1, with up to four places. A rule's numbers may have six.

| Field | Meaning |
|-|-|
| `auction.relevance_floor` | An ad that's less relevant to a visitor takes no part in that auction, whatever its boost. |
| `auction.reserve_price` | The least that an ad's score has to reach. At least 1. |
| `clicks.rate` | An ad is clicked with a chance of this × its relevance. |
| `clicks.min_delay_minutes`, `max_delay_minutes` | A click is charged after a delay in this range. |
| `audiences[].name`, `hourly_visitors` | The forecast: 24 counts, starting at midnight. |
| `audiences[].relevance_spread` | How far an ad's relevance to one visitor may be above or below the audience's. Default 0. |
| `campaigns[].name`, `budget`, `opening_bid`, `max_bid` | A controller starts at the opening bid, and never passes the maximum. |
| `campaigns[].relevance` | The audiences that it bids on, and its relevance to each. |
| `campaigns[].boost` | Added to its relevance in auctions, stopping at 1. See [Boosts](#boosts). Default 0. |
| `campaigns[].controller` | Optional. A listed controller that it keeps in every trial, for a mixed market. |
| `controllers[].name`, `rule` | The rules are listed below. Each controller is tried on all the campaigns at once. |
| `controllers[].every_minutes` | How often it corrects the bid. Default 10. |
| `controllers[].plan` | `"traffic"` (the default) shares the remaining money over the campaign's remaining visitors, and `"even"` over the remaining time. |
| `surprises[].name`, `changes` | Optional. Each has at least one change, and no two of its changes may cover the same audience in the same hour. |
| `changes[].audience` | The audience that it covers. By default, all of them. |
| `changes[].from_hour`, `to_hour` | It covers the hours from the first (default 0) up to, but not including, the second (default 24). |
| `changes[].percent` | Each covered count becomes this whole percent of the forecast, from 0 to 1,000, rounded down. |
| `goals.max_out_early`, `max_chasing_pairs` | Optional. Whole numbers from 0. Both are 0 by default. |
| `goals.min_budget_used`, `min_evening_relevance` | Optional. From 0 to 1, with up to four places. The defaults are 0.9 and 0. |

At each check, a controller compares what's been charged since the last check with what was planned. The *shortfall* is 1 − charged ÷ planned.

| Rule | What it does to the bid |
|-|-|
| `{"type": "fixed"}` | Nothing. |
| `{"type": "step", "size": 0.1}` | Multiplies it by 1 + size when behind, divides it when ahead, and holds it when exactly on plan. The arithmetic is exact, and only the bid that's offered is rounded down. |
| `{"type": "proportional", "gain": 0.03, "damping": 0}` | Multiplies it by exp(gain × shortfall + damping × change in shortfall). `damping` is optional. The arithmetic is approximate (floating point), so a bid may differ from the exact value rounded down. |

## What's proved, and what's tested
A proof covers every scenario and seed, but only for runs that finish, so it doesn't rule out a crash. [src/day_rules.stet](src/day_rules.stet) has the rules of a day.

These are proved of each controller's day, including a surprise's and those of a stress test:
- **Budgets.** No campaign is charged more than its budget, counting late clicks. Each click is billed once, to the winner, and is written off only if the campaign can't pay.
- **The floor.** No visitor sees an ad that's below the floor for them, whatever its bid or boost.
- **The same visitors.** Neither a controller nor a boost changes who comes, when they come or what they'd click.
- **Auctions.** Of the ads that take part, the one with the highest score wins, and pays the price that's described below. That's never more than its bid, and no bid is above its maximum.
- **Counts.** Each campaign's and each hour's ads and relevance are those that were shown, and each charge is in the right hour. Just the campaigns that were out early are counted so.
- **Chases.** Two campaigns are only said to chase if they share an audience, and the replay that's made for each of them changes at least one of the other's bids during the chase.

These are proved of one part, given the numbers that it's handed:
- **Controllers.** A plan weighs each hour as described below, a fixed bid never moves, and a step bid is the exact value, rounded down.
- **Traffic.** A pool's total in each minute follows the formula below, and a surprise changes just the counts that it covers, by its percents.
- **Stress tests.** A day misses just the goals that its figures fall short of. The count of days passed on each traffic, the first failing seed and the choice of the best are right.

The rest is only tested:
- **Input and output.** Tests cover reading and refusing a scenario, printing the reports, their totals, averages and Peaks, and that a second run prints the same.
- **Visitors.** Tests cover how pools are formed and mixed, how tastes, clicks, delays and ties are drawn, and that a visitor is offered to every campaign that bids on their audience.
- **Controllers in a day.** Tests cover the proportional rule, and that each campaign is paced by the right controller, from its own forecast and charges, without foreseeing a surprise.
- **Finding chases.** Tests cover oscillations, ads pushed aside, that real chases are found and false ones aren't, and all of a chase's numbers. They also check that a replay steadies the right bids, and changes nothing in another market.
- **A stress test's days.** Tests cover that the right days are played and added up, and that each has the same figures as when it's run alone.

`stet prove` checks the proofs, and `stet test --scripts` runs the tests. Each subject's tests are in the src/ file of its name, such as src/plan.tests, and the helpers that they share are in src/testing/.

## Fine print
[NOTES.md](NOTES.md) has the rules that aren't here, including exactly what counts as a chase.

### Auctions
Each visitor sees at most one ad. An ad's *score* is its bid × (relevance + boost), where that sum stops at 1. An ad takes part if its relevance to that visitor is at least the floor, and its score is at least the reserve. The highest score wins. A tie goes to the ad with the higher true relevance, and then by a seeded draw. A click costs the least whole bid that would have matched the runner-up's score, or the reserve if there's no runner-up.

### Boosts
A *boost* is how a network favors a new ad. It lasts all day, and applies in replays, surprises and stress tests too. A bid of 40, with a relevance of 0.5 and a boost of 0.25, scores 30. That beats a rival's 28, and a click costs 38. The ad itself is no better, so the floor, a tie between scores, the chance of a click, every reported relevance and the goal for evening relevance all use its true relevance. "Pushed aside" compares true relevances too, but its auction at the opening bids has the boosts. So a slot that the boost would have won at those bids isn't counted there, and shows only in the relevances.

### Traffic plans
A traffic plan counts only the *share* of each audience that the ad could be shown to, whatever its rivals bid. It takes every relevance from the campaign's less the spread to the campaign's plus the spread, in steps of 0.0001 and with both ends, counting one below 0 as 0 and one above 1 as 1. The share is the part of those that reach the floor without the boost, and whose score with it, at `max_bid`, reaches the reserve, rounded down to four places. Equal is enough for both. So with a floor of 0.3, a relevance of 0.15 and a spread of 0.15, it's at most 1 in 3,001, or 0.0003. An hour's weight is the sum of each audience's forecast visitors times its share.

### Out early
A campaign is *out early* if it has a budget, and no money left before its *last hour* begins. That's the last hour in which visitors really come from an audience whose share, as a traffic plan works it out, is above 0, whatever the campaign's controller. With no such hour, it's never out early. With traffic all day, it has to last until 23:00.

### When visitors come
Audiences on which exactly the same campaigns bid form one *pool*, whose visitors are spread evenly over each hour. By the end of the hour's mth minute, a pool with n visitors in that hour has sent (s + n × m) ÷ 60, rounded down. Its head start s keeps pools from rounding alike. They're numbered from 0, in the order of their first audiences, and s is 60 times the fractional part of 0.618034 × that number, rounded down: 0, 37, 14 and so on. Each pool is even by itself, but a campaign that spans many small pools can still meet bursts, and its controller may then be said to oscillate.

### How long it takes
The example takes under a second. Each oscillating campaign that has a rival needs a replay: on four cores, three controllers on 40 campaigns and 2.3 million visitors took 11 seconds. But campaigns that no chain of shared audiences links are in separate *markets*, and one replay holds a campaign steady in each market. So there are never more replays than the largest market has campaigns, and twice the markets take about twice as long: 500 markets of two campaigns took 2 seconds, and 8,000 took 34 seconds and 2.3 GB.

A stress test plays its days one after another, so it takes about as long as they do separately. The one above takes about 15 seconds. Only `--json` keeps anything of each day, and that's under 100 bytes.

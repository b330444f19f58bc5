# Ad Budget Pacing Rehearsal

`rehearse` plays one seeded day of ad auctions for each of your pacing controllers, on the same visitors. It reports spending curves, average relevance and the campaigns whose controllers chase one another.

    stet build -o tmp/rehearse
    tmp/rehearse examples/weekday.json
    tmp/rehearse examples/weekday.json --seed 7 --json
    tmp/rehearse examples/weekday.json --surprise "evening surge"
    tmp/rehearse examples/weekday.json --stress 30

The report opens with a comparison:

                         Budget  Written    Out               Evening  Evening  Pushed  Chasing
    Controller    Spent    used      off  early  Relevance  relevance   filled   aside    pairs
    unpaced     710,000   97.3%   33,287      4      0.743      0.533    57.7%    0.0%        0
    gentle      710,000   97.3%    6,912      0      0.791      0.794    95.0%   11.0%        0
    eager       710,000   97.3%    6,079      0      0.771      0.765    98.3%   22.2%        4

A campaign is *out early* if it has a budget, and no money left before its *last hour* begins. That's the last hour in which visitors really come from an audience whose share, as a traffic plan works it out below, is above 0, whatever the campaign's controller. With no such hour, it's never out early. With traffic all day, it has to last until 23:00.

Unpaced, the good campaigns run out and leave the evening to a poor match. Both other controllers make the money last, but the eager one sets rivals swinging, and pushes twice as many better ads aside. Each controller then has a section with its campaigns, its curves and its chases:

      shoes and watches: 00:30-22:30
        Top two in 142,218 auctions. Of their 179,306 ads, 27.5% pushed a better one aside.
        With watches held steady, shoes bids 20.1% differently, and swings by 12.7% instead of 13.9%.
        With shoes held steady, watches bids 8.8% differently, and swings by 19.9% instead of 20.6%.

"Held steady" is a replay of the day with that campaign's bid smoothed. A swing is a bid's average distance from its trend. If it shrinks a lot in the replay, the rival was causing it. If it doesn't, the controller also overshoots by itself, or has other rivals. If either of the two runs out during the replay, that line's numbers cover only the minutes before then.

`--json` gives the exact numbers, with spending by the hour and bids by the minute. `average_relevance` and `lowest_relevance` are null if no ad was shown, and `ran_out_at_minute` if the campaign bid all day. The seed is 1 by default, and the scenario `-` is standard input. Bad input exits with 2, and lost output with 3.

## Surprises and the stress test
`hourly_visitors` is a forecast, and a *surprise* is a day that misses it. `--surprise NAME` gives the usual report for that day. Plans still use the forecast, and all else uses the visitors who really came.

`--stress N` plays every controller on the forecast and then on each surprise, each on N seeds (1 to 1,000) counting up from `--seed`. A day passes if its figures in the comparison meet all four of the scenario's goals, before rounding. Equal is enough. For the example, `--stress 30` prints:

    Seeds 1 to 30. Days: 90, the same for each controller.
    Goals: max_out_early 1, min_budget_used 0.95, min_evening_relevance 0.75, max_chasing_pairs 0.

                                   Days    Out  Budget    Evening  Chasing         First
    Controller  Traffic          passed  early    used  relevance    pairs  failing seed
    unpaced     forecast              0     !4   97.3%     !0.531        0             1
    unpaced     evening surge         0     !4   97.3%     !0.535        0             1
    unpaced     afternoon slump       0     !3   97.3%     !0.638        0             1
    gentle      forecast             22     !4   97.3%      0.787        0             6
    gentle      evening surge         0     !4   97.3%      0.786        0             1
    gentle      afternoon slump       0     !4   97.3%      0.782        0             1
    eager       forecast              0      1   96.9%      0.759       !4             1
    eager       evening surge         0     !2   97.0%      0.761       !4             1
    eager       afternoon slump       0     !2   97.2%      0.765       !4             1

    Each figure is the worst over the seeds, and ! marks one that misses its goal. To see a day,
    run it with --seed, and with --surprise unless it's the forecast.

    Controller  Days passed  Relevance
    unpaced               0      0.749
    gentle               22      0.792
    eager                 0      0.773

    Best: gentle.

At seed 1, gentle had nobody out early. But it fails 8 of the 30 forecast days, and every day with a surprise. Eager has fewer campaigns out early, but sets rivals chasing.

The best controller passes the most days. A tie goes to the higher average relevance of all its days' ads together, and then to the first listed. With `--json`, every day is listed with the goals that it missed. There `surprise` is null for the forecast, a relevance is null if no ad was shown, and `best` is null if no controller passed a day. Failing days still exit with 0.

Days are played one after another, so a stress test takes about as long as its days do separately: about 15 seconds for the one above. Only `--json` keeps anything of each day, and that's under 100 bytes.

## The scenario
Start from [examples/weekday.json](examples/weekday.json). Money is in whole units, and bids are for a click. Relevances, spreads, boosts and the click rate are from 0 to 1, with up to four places. A rule's numbers may have six.

| Field | Meaning |
|-|-|
| `auction.relevance_floor` | An ad that's less relevant to a visitor takes no part in that auction, whatever its boost. |
| `auction.reserve_price` | The least that an ad's score has to reach. At least 1. |
| `clicks.rate` | An ad is clicked with a chance of this × its relevance. |
| `clicks.min_delay_minutes`, `max_delay_minutes` | A click is charged after a delay in this range. |
| `audiences[].name`, `hourly_visitors` | The forecast: 24 counts, starting at midnight. |
| `audiences[].relevance_spread` | How far an ad's relevance to one visitor may be above or below the audience's. Default 0. |
| `campaigns[].name`, `budget`, `opening_bid`, `max_bid` | A controller starts at the opening bid, and never passes the maximum. |
| `campaigns[].relevance` | The audiences that it bids on, and its relevance to each. |
| `campaigns[].boost` | Added to its relevance in auctions, stopping at 1. See below. Default 0. |
| `campaigns[].controller` | Optional. A listed controller that it keeps in every trial, for a mixed market. |
| `controllers[].name`, `rule` | See below. Each is tried on all the campaigns at once. |
| `controllers[].every_minutes` | How often it corrects the bid. Default 10. |
| `controllers[].plan` | `"traffic"` (the default) shares the remaining money over the campaign's remaining visitors, and `"even"` over the remaining time. |
| `surprises[].name`, `changes` | Optional. Each has at least one change, and no two of its changes may cover the same audience in the same hour. |
| `changes[].audience` | The audience that it covers. By default, all of them. |
| `changes[].from_hour`, `to_hour` | It covers the hours from the first (default 0) up to, but not including, the second (default 24). |
| `changes[].percent` | Each covered count becomes this whole percent of the forecast, from 0 to 1,000, rounded down. |
| `goals.max_out_early`, `max_chasing_pairs` | Optional. Whole numbers from 0. Both are 0 by default. |
| `goals.min_budget_used`, `min_evening_relevance` | Optional. From 0 to 1, with up to four places. The defaults are 0.9 and 0. |

Audiences on which exactly the same campaigns bid form one *pool*, whose visitors are spread evenly over each hour. By the end of the hour's mth minute, a pool with n visitors in that hour has sent (s + n × m) ÷ 60, rounded down. Its head start s keeps pools from rounding alike. They're numbered from 0, in the order of their first audiences, and s is 60 times the fractional part of 0.618034 × that number, rounded down: 0, 37, 14 and so on. Each pool is even by itself, but a campaign that spans many small pools can still meet bursts, and its controller may then be said to oscillate.

A traffic plan counts only the share of each audience that the ad could be shown to, whatever its rivals bid. It takes every relevance from the campaign's less the spread to the campaign's plus the spread, in steps of 0.0001 and with both ends, counting one below 0 as 0 and one above 1 as 1. The share is the part of those that reach the floor without the boost, and whose score with it, at `max_bid`, reaches the reserve, rounded down to four places. Equal is enough for both. So with a floor of 0.3, a relevance of 0.15 and a spread of 0.15, it's at most 1 in 3,001, or 0.0003. An hour's weight is the sum of each audience's forecast visitors times its share.

At each check, the *shortfall* is 1 − charged ÷ planned, since the last check.

| Rule | What it does to the bid |
|-|-|
| `{"type": "fixed"}` | Nothing. |
| `{"type": "step", "size": 0.1}` | Multiplies it by 1 + size when behind, divides it when ahead, and holds it when exactly on plan. The arithmetic is exact, and only the bid that's offered is rounded down. |
| `{"type": "proportional", "gain": 0.03, "damping": 0}` | Multiplies it by exp(gain × shortfall + damping × change in shortfall). `damping` is optional. The arithmetic is approximate (floating point), so a bid may differ from the exact value rounded down. |

Each visitor sees at most one ad. An ad's *score* is its bid × (relevance + boost), where that sum stops at 1. The highest score wins, and a click costs the least whole bid that would have matched the runner-up's, or the reserve. [NOTES.md](NOTES.md) has the finer rules, including what counts as a chase.

A *boost* is how a network favors a new ad. It lasts all day, and applies in replays, surprises and stress tests too. A bid of 40, with a relevance of 0.5 and a boost of 0.25, scores 30. That beats a rival's 28, and a click costs 38. The ad itself is no better, so the floor, a tie between scores, the chance of a click, every reported relevance and the goal for evening relevance all use its true relevance. "Pushed aside" compares true relevances too, but its auction at the opening bids has the boosts. So a slot that the boost would have won at those bids isn't counted there, and shows only in the relevances.

The example takes under a second. Each oscillating campaign that has a rival needs a replay: on four cores, three controllers on 40 campaigns and 2.3 million visitors took 11 seconds. But campaigns that no chain of shared audiences links are in separate *markets*, and one replay holds a campaign steady in each market. So there are never more replays than the largest market has campaigns, and twice the markets take about twice as long: 500 markets of two campaigns took 2 seconds, and 8,000 took 34 seconds and 2.3 GB.

## What's proved, and what's tested
The proofs start from a scenario that has been read, and end at each campaign's and each hour's counts. Turning those into the report's totals, averages and percentages, and its count of chasing pairs, is only tested. The proofs cover every run that finishes, and don't rule out a crash. [src/day_rules.stet](src/day_rules.stet) has the rules of a day.

Proved of each controller's day, for every scenario and seed:
- It meets the same visitors as every other's, in the same minutes and order, with the same tastes, readiness to click and delays.
- Changing the boosts changes none of those visitors.
- No campaign is charged more than its budget, counting late clicks and those after midnight.
- No visitor sees an ad whose true relevance to them is below the floor, whatever its boost.
- Each visitor gets one auction, among the interested campaigns that still have money, at the reported bids and with their boosts. The slot stays empty only if no offer reaches both the floor and the reserve. Of the offers that do, the highest score wins, and a tie never goes to the ad with the lower true relevance.
- The price is the least whole bid whose score matches the runner-up's or, with no runner-up, reaches the reserve. It's never more than the winner's bid, and no bid is more than its campaign's maximum.
- A visitor clicks just when the click rate × the ad's true relevance reaches a threshold that was drawn for them. Each click is billed once, to the winner, at that price. All of it ends up charged or written off, and nothing is written off while the campaign can pay.
- A click is in the spending curve for the hour in which its delay ends, as far as the budget goes. The curve and what comes after midnight add up to what was spent. A campaign bids until its budget has been charged, and no longer.
- The count and total true relevance of each campaign's and each hour's ads, and a campaign's lowest relevance, are those of the ads that were shown.
- The count of campaigns out early is of just those that had a budget, and had run out before their last hour began. So one that still has money when that hour begins is never counted.
- Two campaigns are only said to chase if they bid on the same audience, and if replaying the day with either held steady changes at least one of the other's bids during the chase. A replay's bids count only until either of the two runs out in it. That replay may steady campaigns in other markets too.
- A replay has the same visitors, and keeps the rules above. No two of the campaigns that are picked for one replay are in the same market. That it holds just their bids steady, and leaves the other controllers as they were, is only tested.

Proved of one pool, given its number and its audiences' counts:
- In each minute it sends as many visitors as the formula above gives for the hour's total, however that's split among its audiences.

Proved of one controller, given what's left of the budget at each check:
- A traffic plan gives each hour exactly the weight that's described above, from the visitor counts that it's given. So an audience has no weight if the ad can't be shown to it, even with its boost and at its maximum bid. An even plan weighs all hours alike.
- A fixed controller keeps its opening bid.
- A step controller starts at the opening bid, with the scenario's size and limits, and moves only when a check is due. It multiplies the unrounded bid by exactly 1 + size when behind, divides it when ahead and holds it on plan, stopping at either limit. The bid that's offered is that value, rounded down. The comparison of a charge with its plan is exact.
- As many steps down as up, in any order and touching neither limit, give the bid back.

Proved of surprises and stress tests:
- On a surprise's day, each covered count is its change's percent of the forecast, rounded down. No other count, and nothing else in the scenario, is different. That changes which overlap are refused is only tested.
- The rules of a day hold on a surprise's day, with the visitors who really came, and on each day that a stress test plays.
- Given its figures, a day misses just the goals that they fall short of, with no rounding. An evening without ads misses any minimum above 0, and a day with no budget meets its goal for budget used.
- Given the figures of one controller's days on one traffic, the count of days that passed and the first failing seed are right, and the worst figures miss a goal just when one of those days does.
- Given each controller's days passed and total ads, the best has the most days passed. A tie goes to the higher exact average relevance, where no ads is the lowest, and then to the first listed. A best is named just when some controller passed a day.

Also only tested:
- Which audiences form each pool, how pools are numbered, and that each audience sends its own count, mixed evenly among its pool's.
- How visitors are drawn: that their numbers, tastes, delays and chance of a click are the scenario's, and that each is offered to every campaign that bids on its audience.
- That no controller foresees a surprise. The code that makes plans isn't given the real day, and on generated surprises, the bids and hourly charges before the first changed hour are compared with the forecast day's.
- That boosts of 0 give the same reports as none.
- That a stress test plays the right traffics and seeds, that each day has the same figures as when it's run alone, and that a controller's days are added up correctly.
- That each campaign gets the right controller, that the controller is given the forecast of its own audiences, that it's told what's been charged, and that its bid is the one played. Step bids are compared with an exact model's too.
- The proportional rule, and the draw between equal ads.
- Finding oscillations and ads that were pushed aside, that real chases are found, and a chase's limits and numbers. Generated markets check that campaigns which share an audience, but can't affect each other, aren't said to chase.
- That steadying a campaign changes nothing in another market. On generated markets, the chases and all their figures are compared with those of replaying the whole day with just one campaign held steady.
- That a bid's Peak is the highest that was offered, on generated bids.
- Reading the scenario, printing the reports, and that a second run prints the same.

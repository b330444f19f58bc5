# Notes

## Open questions
None.

## Rules that must always hold
1. No campaign is charged more than its budget, even when late clicks arrive.
2. Money is counted in whole units, and none goes missing: each click's price is charged or written off, once.
3. An ad below the relevance floor never wins, at any bid or boost. A boost never lifts an ad over the floor, in auctions or in plans.
4. A click never costs more than the campaign bid for it.
5. Every controller meets the same visitors, and the same scenario and seed give the same report.
6. Campaigns that don't affect each other are never said to chase one another.
7. Every bid of a step controller is the exact value, rounded down.
8. As many steps down as up, in any order and touching neither limit, give the bid back.
9. No number in a chase rests on a minute of a replay in which either of the pair had run out.
10. An audience that an ad can't be shown to, even with its boost and at its maximum bid, has no weight in its traffic plan.
11. No campaign offers a bid above its Peak.
12. No controller foresees a surprise: before the first hour that it changes, every bid and charge is as on the forecast day with that seed.
13. Each day of a stress test has the same figures as that traffic and seed run alone.
14. A boost changes no visitor: with the same seed, the same people come, with the same tastes, readiness to click and delays.
15. A scenario whose boosts are all 0 gives the same reports as one without boosts.
16. A pool sends as many visitors in each minute, however its hourly total is split among its audiences.
17. A campaign that still has money when its last hour begins is never out early.
18. Every figure of a chase is what replaying the whole day, with just that rival held steady, would give.

## Other rules
- Time moves by the minute. A click is charged at the end of the minute in which its delay ends.
- In each minute, an audience sends a sixtieth of its hour's count, rounded down. The visitors that are left over take turns in their pool, so that audiences with the same relevances and spread come evenly between them, however they're listed. A minute's visitors come in their audiences' order.
- A campaign bids on every audience that its `relevance` names, even at 0 or with no budget, and that's what makes a pool or links a market. The audiences that nobody bids on are a pool too.
- A campaign bids until its whole budget has been charged. Its controller sees only charged clicks, and then stops, so the JSON repeats its last bid, or its opening bid if it made none.
- If a budget can't cover a late click, the campaign pays what it has left, and the network writes off the rest, which the report shows. No money is held back for ads that might still be clicked.
- Clicks that arrive after midnight are charged to the same budget, but aren't in the hourly curve. If they use it up, or the day's last minute does, it ran out "overnight".
- A campaign with a budget of 0 never bids, and isn't counted as out early.
- The floor applies to each visitor. So with a `relevance_spread`, an ad that's a little under the floor for an audience can still be shown to the visitors for whom it clears it.
- An ad that's exactly at the floor may win. A tie goes to the ad with the higher true relevance, and then by a seeded draw.
- A boost is added after a visitor's relevance has been stopped at 0. So with a floor of 0, a boosted ad can win a visitor to whom its relevance is 0, who never clicks it, and a traffic plan counts that visitor.
- Only the bid that's offered is rounded down to a whole unit, and a controller carries the fraction on to its next check. A bid can fall to half of the reserve or of the opening bid, whichever is less, and then wins nothing. One that would pass a limit stops exactly on it, and goes on from there.
- While no spending is planned, the bid holds. So on a traffic plan, a campaign whose share of every audience rounds down to 0 keeps its opening bid.
- A *turn* is a high or a low of a bid with a swing of 20% or more on both sides. A bid *oscillates* during four or more turns, each no further from the last than two hours plus three times the sum of the longest click delay and the controller's interval.
- Two campaigns *chase* one another where their oscillations overlap by two turns each, the auctions in which they take the top two places, whichever of them wins, number at least 10% of each one's wins, and steadying either moves the other's bids by at least 5% on average.
- Only bids that were offered count toward a trend or a chase. For a pair, a replay ends as soon as either of the two has run out in it. The response and both swings cover only the chase's minutes before then, and if there are none, there's no chase. The replay's trend uses no later bid. The real day's trend, and a chase's times, meetings and ads, aren't cut short.
- A chase's counts of auctions and ads cover the whole hours that it touches.
- Each curve is scaled from zero to its own peak, and a dot means zero. A bid's Peak is the highest that the campaign offered in any minute, or 0 if it offered none. Each column shows the bid at the start of its 20 minutes, so a row may have no full bar.
- An hour whose relevance rounds to 100% shows as `**`. Only a row that has one is followed by `** is 100%.`
- A scenario is refused if it has an unknown field, a repeated or unknown name, or no audiences, campaigns or controllers.
- A fraction or a rule's number that's in range, but has too many places, is told so however it's written. An `every_minutes` below 1 is told "must be at least 1".
- Whichever options are given, a scenario is refused if a surprise is named "forecast", has no changes, covers an audience's hour twice (even with the same percent), or takes a count above the most that `hourly_visitors` may hold. An empty list of surprises is allowed.
- `--surprise forecast` is refused, like any other name that isn't listed. A stress test is refused with `--surprise`, or if its last seed is above the most that `--seed` takes.
- In a stress test, an evening without ads is the worst, and shows as "-", or "!-" if the minimum is above 0. If every budget is 0, budget used shows as "-".
- In a stress test, counts have commas, but seeds and goals are printed as they'd be typed.

# Notes

## Open questions
None.

## Rules that must always hold
1. No campaign is charged more than its budget, even when late clicks arrive.
2. Money is counted in whole units, and none goes missing: each click's price is charged or written off, once.
3. A click never costs more than the campaign bid for it.
4. An ad below the relevance floor never wins, at any bid or boost.
5. An audience that an ad can't be shown to, even with its boost and at its maximum bid, has no weight in its traffic plan. A boost doesn't lift an ad over the floor there either.
6. With the same seed, the same people come, with the same tastes, readiness to click and delays, whatever the controller and the boosts.
7. A pool sends as many visitors in each minute, however its hourly total is split among its audiences.
8. The same scenario and seed give the same report, and a day has the same figures in a stress test as when it's run alone.
9. Every bid of a step controller is the exact value, rounded down. So as many steps down as up, in any order and touching neither limit, give the bid back.
10. No campaign offers a bid above its Peak.
11. A campaign that still has money when its last hour begins is never out early.
12. No controller foresees a surprise: before the first hour that it changes, every bid and charge is as on the forecast day with that seed.
13. Campaigns that don't affect each other are never said to chase one another.
14. Every figure of a chase is what replaying the whole day, with just that rival held steady, would give. None rests on a minute of that replay in which either of the pair had run out.

## Other rules

### Visitors
- A campaign bids on every audience that its `relevance` names, even at 0 or with no budget, and that's what makes a pool or links a market. The audiences that nobody bids on are a pool too.
- In each minute, an audience sends a sixtieth of its hour's count, rounded down. The visitors that are left over take turns in their pool, so that audiences with the same relevances and spread come evenly between them, however they're listed. A minute's visitors come in their audiences' order.
- A boost is added after a visitor's relevance has been stopped at 0. So with a floor of 0, a boosted ad can win a visitor to whom its relevance is 0, who never clicks it.

### Money
- Time moves by the minute. A click is charged at the end of the minute in which its delay ends.
- A campaign bids until its whole budget has been charged, so one with a budget of 0 never bids. No money is held back for ads that might still be clicked. If a budget can't cover a late click, the campaign pays what it has left, and only the rest is written off.
- Clicks that arrive after midnight are charged to the same budget, but aren't in the hourly curve. If they use it up, or the day's last minute does, it ran out "overnight".

### Bids
- A controller carries its bid's fraction on to the next check. A bid can fall to half of the reserve or of the opening bid, whichever is less, and then wins nothing. One that would pass a limit stops exactly on it, and goes on from there.
- While no spending is planned, the bid holds. So on a traffic plan, a campaign whose share of every audience rounds down to 0 keeps its opening bid.

### Chases
- A *turn* is a high or a low of a bid with a swing of 20% or more on both sides. A bid *oscillates* during four or more turns, each no further from the last than two hours plus three times the sum of the longest click delay and the controller's interval.
- Two campaigns *chase* one another where their oscillations overlap by two turns each, the auctions in which they take the top two places, whichever of them wins, number at least 10% of each one's wins, and steadying either moves the other's bids by at least 5% on average.
- Only bids that were offered count toward a trend or a chase. If either of a pair has run out in a replay before their chase would begin, there's no chase. The replay's trend uses no bid from after either has run out, but the real day's trend and a chase's times aren't cut short.
- A chase's counts of auctions and ads cover all the whole hours that it touches in the real day.

### Reports
- Each curve is scaled from zero to its own peak, and a dot means zero. A bid's Peak is the highest that the campaign offered in any minute, or 0 if it offered none. Each column shows the bid at the start of its 20 minutes, so a row may have no full bar.
- An hour whose relevance rounds to 100% shows as `**`. Only a row that has one is followed by `** is 100%.`
- Once a campaign has run out, the JSON repeats its last bid, or its opening bid if it made none.
- In a stress test, an evening without ads is the worst. It shows as "-", or as "!-" if the minimum is above 0, which it misses. If every budget is 0, budget used meets its goal and shows as "-". In a tie for the best, no ads at all is the lowest relevance.
- In a stress test, counts have commas, but seeds and goals are printed as they'd be typed.

### Refusals
- A scenario is refused if it has an unknown field, a repeated or unknown name, or no audiences, campaigns or controllers. An empty list of surprises is allowed.
- Whichever options are given, a scenario is refused if a surprise is named "forecast", has no changes, covers an audience's hour twice (even with the same percent), or takes a count above the most that `hourly_visitors` may hold.
- A fraction or a rule's number that's in range, but has too many places, is told so however it's written. An `every_minutes` below 1 is told "must be at least 1".
- `--surprise forecast` is refused, like any other name that isn't listed. A stress test is refused with `--surprise`, or if its last seed is above the most that `--seed` takes.

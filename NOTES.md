# Notes

## Open questions
- **Who pays for a late click that the budget can't cover?** Here the campaign pays what it has left, and the network writes off the rest, which the report shows. Holding money back for every ad that might still be clicked would also keep the budget, but it would throttle campaigns by itself, and hide what the controllers do.
- **What counts as chasing?** The spec doesn't say. Here two campaigns chase one another if both of their bids oscillate while they compete, and a replay shows that each one's swings move the other's bids.

## Rules that must always hold
1. No campaign is charged more than its budget, even when late clicks arrive.
2. Money is counted in whole units, and none goes missing: each click's price is charged or written off, once.
3. An ad below the relevance floor never wins, at any bid.
4. A click never costs more than the campaign bid for it.
5. Every controller meets the same visitors, and the same scenario and seed give the same report.
6. Campaigns that don't affect each other are never said to chase one another.

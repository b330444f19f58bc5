# Reviews

## 2027-01-08, of commit 5ab6022
Three bugs. None is in budgets, the floor, prices or boosts.

### What was tried
- A separate model in Python, on 600 random scenarios with boosts, mixed controllers and surprises. It was given the program's visitors, and agreed on every bid, hourly charge, write-off, count of ads pushed aside, oscillation and chase (260 of them), and on the goals that a stress test's day missed.
- The ends of the ranges of boosts, budgets, gains, delays and seeds. Repeated, unknown and null fields, and odd names.
- A scenario that's cut short, doubled, reached through a link or piped from the program's own output, and a full disk.
- The example on one core and on four, and its `--stress 30` against README.md. With 50 times its visitors, it took 6 seconds and 14 MB.

### Bugs
**1. Audiences of just over 60 visitors an hour come in bursts together, and the controller is blamed.**

Input: 20 audiences of 63 visitors in every hour. The floor is 0, the reserve 10, the click rate 1 and both delays 0. One campaign has a budget of 302,400, an opening bid of 40, a maximum of 150, and a relevance of 1 to them all. The controller is `{"type": "step", "size": 0.25}`.

Right answer: "No bids oscillate", with the bid at 40 all day. NOTES.md says that an hour's visitors are spread evenly over it, which is 21 a minute, and exactly on plan. The program gives that answer for the same market as 1 audience of 1,260, as 21 of 60, and as 30 of 42.

What it did: it printed "Oscillating", with `x: 00:10-23:40 (142 turns)`, and the bid alternates between 40 and 50. It sends 40 visitors in minutes 19, 39 and 59, and 20 in the others.

It doesn't take a plan that's met exactly. Give every audience a spread of 0.3, with a floor of 0.3, a reserve of 30, a click rate of 1 and no delay. Two campaigns each have a budget of 2,160,000, an opening bid of 100, a maximum of 1,500 and a relevance of 0.7. The controller is proportional, with a gain of 0.2, and checks every minute. On seeds 1 to 3, nothing oscillates with 1 audience of 9,000, 150 of 60 or 200 of 45. With 100 of 90, there are 163, 184 and 187 turns. No false chase was seen.

**2. Many separate markets take minutes, where seconds would do.**

Input: 1,000 audiences of 200 visitors an hour, with a spread of 0.1. Each has two campaigns of its own, with a budget of 2,400, an opening bid of 40, a maximum of 150 and a relevance of 0.8. The auction and clicks are the example's, and the one controller is proportional, with a gain of 0.14.

Right answer: a report in seconds. No market can affect another, and run one after another as 1,000 scenarios, they took 7 seconds in all, and found the same number of chases. README.md does warn that each oscillating rival adds a replay. But test/scale.sh has larger scenarios than this, and expects the time to grow with their size, and not with its square.

What it did: it took 265 seconds on four cores, for one controller and one seed. 500 such markets took 61 seconds, and 250 took 15. With a fixed controller, all 1,000 take 0.4 seconds.

**3. Hourly relevances of 100% run together.** This is only how it looks.

Input: any day with neighboring hours whose relevance rounds to 100%, such as the first in bug 1.

Right answer: a number for each hour that can be told from the next, as in `82 82 83`.

What it did: it printed `relevance, %   100100100100100100…`.

### For the owner to decide
Each of these follows README.md or NOTES.md, but could mislead a team.
1. **Should "pushed aside" show what a boost displaces?** It can fall as relevance gets worse. In the example, give loans a budget of 2,000,000. Gentle then has a relevance of 0.572, and 62.9% pushed aside. Add a boost of 0.6, and it has 0.492, and 0.3%. The ticket asks for this, but the report doesn't say that any campaign is boosted.
2. **Should a boosted ad win, and plan for, visitors who can never click it?** This needs a floor of 0.
   - An ad with a relevance of 0, a boost of 1 and a bid of 50 took all 14,400 slots from one with a relevance of 0.9 and a bid of 40. It paid nothing, so it never ran out.
   - A campaign with a relevance of 0.5 to a daytime audience, and of 0 to a larger evening one, spent its whole budget. With a boost of 0.1 it saved for the evening, and spent 25.4%.
3. **Is a campaign "out early" if its audience has already gone?** One whose visitors come from 09:00 to 17:00 bid on them all, and its late clicks used up its budget at 17:19. That counts as out early. With the default goals, its controller failed 9 days of 10.
4. **Should there be a goal for money that's written off?** In the example with both delays at 1,440 minutes, gentle is charged 710,000, and 2,710,429 is written off. Yet it passes all 3 forecast days of `--stress 3` and, with the surprises left out, is named best. A stress test doesn't show write-offs.

## 2027-01-08, second review, of commit e1a5e8b
Two more bugs. Each is close to one above, but mending that one needn't mend it. The code hasn't changed, so those three still stand.

### What was tried
- The visitors, which the last review took as given. Over 0.6 to 1.2 million of them, clicks, tastes, delays and the draw between equal ads have the right rates. Neighboring seeds look independent, over 1,000.
- On 1,000 random scenarios, the printed comparison against the JSON, and a stress test's days and rows against the same days run alone. They mixed the largest budgets, bids, gains, delays and intervals. All agreed, and none panicked.
- Files as other tools write them: a byte-order mark, UTF-16, exponents, quoted numbers and a million open brackets. Fields in the wrong rule, joined emoji, odd options, a folder as the scenario, and closed input and output.
- The gap that README.md names, where a replay runs out during a chase. On 90 variants of the example, a scratch copy that prints each replay's end showed that they all covered at least two thirds of the pair's time.
- Up to 400 rivals for one audience, 100 controllers, damping, bids of a few units, and the order of the audiences.

### Bugs
**1. Small audiences come in bursts too, depending on how they're listed, and that can reverse a stress test.** Bug 1 above needs over 60 visitors an hour. These have 3.

Input: 20 regions with 13 segments each, listed a region at a time, which makes 260 audiences of 3 visitors in every hour. The floor is 0, the reserve 10, the click rate 1 and both delays 0. One campaign has a budget of 14,400, an opening bid of 40, a maximum of 150, and a relevance of 1 to the first segment of every region. The controller is `{"type": "step", "size": 0.25}`.

Right answer: "No bids oscillate", with the bid at 40 all day. NOTES.md says that audiences of under 60 take turns "so that they don't come in bursts", and 10 visitors every 10 minutes is exactly on plan. The program gives that answer when the same audiences are listed a segment at a time.

What it did: it printed `x: 00:10-23:40 (142 turns)`. The campaign meets 5 visitors and 15 in alternate 10 minutes, and none in minutes 0 to 5, 20 to 25 or 40 to 45. It's also 142 turns with 12, 21, 34 or 55 segments, and none with 8.

It can make a false chase, too. Take 50 regions of 55 segments, again of 3 visitors, with a spread of 0.3, a floor of 0.3 and a reserve of 30. Two campaigns each have a budget of 36,000, an opening bid of 100, a maximum of 1,500, and a relevance of 0.7 to the first segment of every region. The controller is proportional, with a gain of 0.2. Listed by segment, `--stress 20` passes all 20 days, with no chase. Listed by region, it passes none, and has a chase on every one.

**2. Time grows with the square of the size even when nothing is replayed.** Bug 2 above is quick with a fixed controller, and this isn't. It takes a very large scenario to matter.

Input: test/scale.sh's scenario with 80,000 audiences and 80,000 campaigns. Each campaign has an audience of its own, with one visitor an hour, and the one controller is fixed.

Right answer: a report in seconds. As 80 scenarios of 1,000, one after another, they took 16 seconds in all. test/scale.sh expects the time to grow with the size, and not with its square, but it stops at 5,000 of each.

What it did: it took 182 seconds. 40,000 of each took 46 seconds, 20,000 took 15, and 5,000 took 2.

### For the owner to decide
1. **Should a bid's curve show swings that fall between its columns?** NOTES.md says that a column shows the bid at the start of its 20 minutes. But at the default interval of 10, a step controller that goes up and down by turns repeats every 20. So in this review's bug 1, a bid that jumps between 40 and 50 all day is drawn as a flat line, `▆▆▆▆…`, above "142 turns". Had it been 40 and 44, it wouldn't be listed as oscillating either.
2. **Should a surprise leave the other audiences' visitors as they were?** Their counts stay, but those listed after the changed audience are drawn anew, so part of a surprise's effect is luck. In the example without loans and casino, pans shares no audience with anyone. Yet under gentle, the runners' "evening surge" changes its figures on all of seeds 1 to 30, as from 12,025 clicks to 11,995 at seed 1. With cooks listed first, it changes none. It never changed whether pans was out early.

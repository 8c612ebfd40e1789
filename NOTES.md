# Notes

## Rules that must always hold

### Who may do what
| | Collector | Outreach worker | Coordinator |
|-|-|-|-|
| See the lanes, their daily totals, the visits, the plans and the results | yes | yes | yes |
| Add a tally, and see, correct or delete their own | yes | no | yes |
| See who made someone else's tally, or change it | no | no | no |
| Record a visit | no | yes | yes |
| Delete a visit | no | their own | any |
| Make, move or cancel a plan, or mark it as done | no | their own | anyone's |
| Hand a plan to another worker | no | no | yes |
| Add a lane | no | yes | yes |
| Rename, close or reopen a lane | no | no | yes |
| Set a lane's day aside, or put it back, even in a closed lane | no | no | yes |
| Invite people, give roles, and see email addresses | no | no | yes |

- Nobody gets in without an invitation, and someone who isn't signed in sees no data.
- An invitation can't be accepted once its sender has been disabled or given another role. It belongs to whoever sent it last, and ends as if it were withdrawn, so enabling them again doesn't bring it back. README.md has the exception for older ones.

### Tallies and visits
- Nobody can add, change or delete a tally in someone else's name.
- A tally never identifies a household. It's a lane, a day and two counts, with nowhere to write a name, and covers at least 5 homes.
- No more homes separated their waste than were served.
- A collector has one tally for a lane on a day, and a lane has one visit on a day, so nothing is counted twice by being sent twice.
- Nothing is recorded for a day that hasn't come yet in Pune.
- A form with a day to fill in says so when a new day begins, and keeps its day and what was typed. A phone with no signal hears of the new day within two minutes of getting one.
- Every tally and visit is in a lane that exists, and a lane is never removed.

### Plans
- A lane never has two plans.
- Every plan has an open lane, and a worker who may record visits: an outreach worker or coordinator who has joined and isn't disabled. So closing its lane, disabling its worker or making them a collector ends it.
- A plan that has ended never comes back.
- People never ends more of someone's plans than it warned of. "Disable" and "Make collector" ask once if the person has any, naming them and how many will end, overdue ones included. If there are more by the time that it's agreed, it's refused, and choosing it again asks about the new number.
- "Done" records one ordinary visit and ends its plan, or does neither.
- A plan is never a visit. It changes no level, standing, curve or download, takes no lane off Slipped, and tells nobody who made a tally.

### Finding a lane
- Capitals, spaces and invisible marks never hide a lane from a picker, a search or an Area filter.

### The figures
- A lane's starting level comes from the 14 days before a visit, and from no others.
- Each later tally belongs to the most recent visit before it in its own lane, and to no other.
- A lane that rose after its latest visit is listed as slipped exactly when it's open and is now no more than 2 points above its starting level. That goes by the weeks that count, as below.
- A day that's set aside counts in no figure, chart, list or warning about lanes and visits, and isn't in the download. It changes nobody's own tallies or the lanes on their round, and tells nobody whose tally it is. Putting it back gives exactly the figures that its tallies would have given all along.

## Other rules that a user would notice

### Levels and weeks
- A level is all the homes that separated over all the homes served, to the nearest whole percent, so a large tally weighs more than a small one. Two collectors' tallies for one lane and day are added together.
- Week 1 is the 1st to the 7th day after a visit. A week with no tallies is a gap, and not a zero.
- A tally from the day of a visit belongs to the visit before, if there is one, since waste is put out before anyone knocks. It isn't one of the 14 days that give the starting level.
- A visit with no tallies in the 14 days before it has no starting level, and is left out of the curve.

### Where a lane stands
- The week that today falls in, after a lane's latest visit, counts only once it has tallies from 3 different days. Once its seventh day has passed in Pune, it counts however few it has. The lane's screen says when a week that has tallies isn't counted yet.
- Only a lane's standing, Now, best week, homes lost, "back by week" and small chart wait for a week to count. Until one does, a lane that has a starting level is waiting.
- A lane's level now is that of its latest week that counts and has tallies. In a lane that has never been visited, it's from the seven days up to its latest tally.
- A lane that never rose hasn't slipped. It's listed under those that have, as "No rise".
- The homes that a slipped lane has lost are the fall from its best week, times the homes served on an average day of its latest week that counts.
- On a lane's chart, every visit has its own line. Visits too close for a caption each share one, such as "3 visits".

### The curve
- The curve covers 26 weeks. Each week is the average gain of the visits that have tallies in it, and each visit counts once, whatever its lane's size.
- The headline is about one stretch of weeks that are more than 2 points up. It's the one that holds the week whose gain times its number of visits is greatest, and the earlier on a tie. A talk "lasts" until that stretch's last week. The page calls that a first guess if the deciding week has fewer than 3 visits.

### Making and ending a plan
- A plan is made for, or moved to, a day from today to 28 days ahead in Pune on which its lane has no visit. A lane's second plan is refused, naming the first's worker and day.
- For the 7 days after its day, a plan is "Overdue", and can still be moved, handed over or cancelled. Then it ends. Handing it over keeps its day.
- Changing a plan, or marking it as done, is refused if it has ended or changed since it was seen, even if it was changed back, or cancelled and made again. New tallies don't count as a change.
- A visit that anyone records ends the lane's plan, unless it's dated before the day that the plan was first made. Moving it or handing it over doesn't change that day.

### Marking a plan as done
- A plan has "Done" on Plan, on its lane's screen and on its card on Slipped, from its day until it ends. Before that day it's neither offered nor accepted, so someone who went early uses "Record a visit".
- It asks once, naming the lane and the plan's day. Its visit is dated that day, and is in the name of whoever pressed it. Its starting level is announced as the visit form's is, or else that it has none.

### Ready for a visit
- A lane is ready for a day when at least 3 of the 14 days before it have tallies. Not being ready never blocks a plan or a visit.
- A plan shows "Ready", or how many more days of tallies it needs, even if too few days are left. An overdue one goes by today.
- While a plan isn't ready and today is among the 14 days before its day, rounds that have the lane mark it "Visit coming: please count", even once today's tally is in. So an overdue plan marks no round until it's moved.

### The Plan screen
- "Planned" has the earliest day first. "Only mine" narrows that list alone.
- "To plan" has the open lanes without a plan that are ready for today: the slipped, with the most homes lost first, and then those never visited, with the most homes mixing first. No others are listed.
- The homes mixing are those served less those that separated, on an average tallied day of the lane's Now, to the nearest home.
- "Needs tallies" has the open lanes without a plan that aren't ready for today, whatever their standing. Those with no tallies come first, and then the oldest last tally.
- Ties, and a collector's round, go by area and then name, whatever their capitals or spaces, with "Lane 2" before "Lane 10".
- A list has paging controls only if it has more than 10 rows, once it's narrowed by area or "Only mine".
- These rows, a lane's screen and all the cards on Slipped show the lane's plan, or offer one to those who may make it.

### Records
- A tally covers at most 2,000 homes, and a new tally or visit is at most 365 days old. Both limits catch slips of the finger.
- A closed lane takes no new tallies or visits. Its past still counts in the curve. A tally's counts can still be corrected there, but its day can't.
- Only a day that has tallies can be set aside. Its lane's table then shows everyone its totals, marked "Set aside", until it's put back, even if its tallies are corrected, added to or all deleted.
- Tallies and visits stay when their author is disabled or given another role.

### Names and areas
- Two lanes in one area can't have the same name, whatever their capitals, spaces or invisible marks. Two that were already saved like that stay, until a coordinator renames or closes one.
- Areas are matched in the same way. Every filter has one entry for an area, spelled as in its oldest lane, and each lane shows its own spelling.
- An Area filter is kept in the screen's address, where any spelling of an area chooses its entry. An area with no lanes stays chosen, with empty lists.
- On Plan and Slipped, the Area filter has "Ward 2" before "Ward 10", and a chosen area with no lanes takes its place among the others. On the curve it goes letter by letter, so "Ward 10" comes first, and an area with no lanes is last.
- A picker or a search finds a lane by any parts of its name and area, with or without a comma between them. The searches on Lanes and Visits also look in their other columns.
- A picker offers only open lanes. One whose whole name and area were typed comes first, and the rest go by name and then area.

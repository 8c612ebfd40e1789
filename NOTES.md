# Notes

## Open questions for the owner
The brief leaves these open. Each says what the app does for now.

1. **How close is "back to where they started"?** A fade seldom lands exactly on its starting level, so a lane is back when its latest week is no more than 2 points above it.
2. **Has a lane slipped back if it never rose?** No. It's listed under those that have, as "No rise".
3. **Where does a tally from the day of a visit belong?** Waste is put out before anyone knocks, so it doesn't follow that visit. It belongs to the visit before, if there is one, and isn't one of the 14 days that give the starting level.
4. **What does a repeat visit start from?** Its own two weeks before, as the brief says, even if an earlier visit had lifted them. So a lane that goes from 40% to 70%, is visited again and falls to 40% is listed as "No rise", and not as slipped. If those two weeks have no tallies, it isn't listed at all. Going door to door on two days running is two visits, and the later one gets the tallies that follow, so the rise counts under "Repeat visits". The alternative is to treat visits that are close together as one.
5. **How few homes would identify a household?** A tally has to cover at least 5. It can still say that all of a lane's homes separated, or that none did, which tells the team about each home in it. A lane's name is free text too, and only a hint keeps a household's name out of it. The alternative is a higher minimum, or hiding such days' totals.
6. **Does every collector have an email address?** Signing in needs one. A coordinator can enter paper tallies for someone who hasn't, and those are then the coordinator's own. Two sheets for one lane and day have to be added up by hand, and a sheet that its collector also enters is counted twice.
7. **Who mends a wrong tally once its collector has left, or if nobody knows whose it is?** Nobody can, since collectors edit only their own. Any collector may tally in any lane, and one stray tally can take a lane off the slipped list. The alternative is to let a coordinator strike out a lane's day, without seeing who tallied it.
8. **Is one day enough to say that a lane has slipped?** Yes. A lane's level now is from its latest week, even if that has only just begun, and its card says how many days that is. The alternative is to wait for a few days' tallies.
9. **Which rise is the headline about?** The first. A curve of +3, +2, +30 and +30 is headed "A talk lasts about 1 week", with a peak of 3. The alternative is the stretch that has the highest week.
10. **Should a coordinator's invitations end when they're disabled?** They don't, so one who had invited another address of their own can come back within the week. People lists it as invited, and another coordinator can withdraw it.

## Rules that must always hold

### Who may do what
| | Collector | Outreach worker | Coordinator |
|-|-|-|-|
| See the lanes, their daily totals, the visits and the results | yes | yes | yes |
| Add a tally, and see, correct or delete their own | yes | no | yes |
| See who made someone else's tally, or change it | no | no | no |
| Record a visit | no | yes | yes |
| Delete a visit | no | their own | any |
| Add a lane | no | yes | yes |
| Rename, close or reopen a lane | no | no | yes |
| Invite people, give roles, and see email addresses | no | no | yes |

Nobody gets in without an invitation, and someone who isn't signed in sees no data.

### Tallies and visits
- Nobody can add, change or delete a tally in someone else's name.
- A tally never identifies a household. It's a lane, a day and two counts, with nowhere to write a name, and covers at least 5 homes.
- No more homes separated their waste than were served.
- A collector has one tally for a lane on a day, and a lane has one visit on a day, so nothing is counted twice by being sent twice.
- Nothing is recorded for a day that hasn't come yet in Pune.
- Every tally and visit is in a lane that exists, and a lane is never removed.

### The figures
- A lane's starting level comes from the 14 days before a visit, and from no others.
- Each later tally belongs to the most recent visit before it in its own lane, and to no other.
- A lane that rose after its latest visit and is now back where it started is listed, unless it's closed. A lane that's still more than 2 points up is not.

## Other rules that a user would notice
- A level is all the homes that separated over all the homes served, to the nearest whole percent, so a large tally weighs more than a small one. Two collectors' tallies for one lane and day are added together.
- Week 1 is the 1st to the 7th day after a visit. A week with no tallies is a gap, and not a zero.
- A lane's level now is that of its latest week with any tallies, even if that week isn't over. In a lane that has never been visited, it's from the seven days up to its latest tally.
- A visit with no tallies in the 14 days before it has no starting level, and is left out of the curve.
- The curve covers 26 weeks. Each week is the average gain of the visits that have tallies in it, and each visit counts once, whatever its lane's size.
- A talk "lasts" until the last week of the curve's first stretch that's more than 2 points up. The page calls that a first guess if the deciding week has fewer than 3 visits.
- The homes that a slipped lane has lost are the fall from its best week, times the homes served on an average day of its latest week.
- A collector's round has the open lanes that they've tallied in the last 28 days.
- A form keeps the day that it was opened with. If a new day begins while it's open, it says so.
- A tally covers at most 2,000 homes, and a new tally or visit is at most 365 days old. Both limits catch slips of the finger.
- Two lanes in one area can't have the same name, whatever their capitals, spaces or invisible marks, and areas are matched in the same way. Two that were already saved like that stay, until a coordinator renames or closes one.
- A closed lane takes no new tallies or visits. Its past still counts in the curve, and can still be corrected.
- Tallies and visits stay when their author is disabled or given another role.

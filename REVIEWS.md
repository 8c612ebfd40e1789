# Reviews

Bugs 1 to 4 below have since been fixed. People now asks before it ends plans, and a picker offers a lane that's typed in full first. The owner has left the rest as it is.

## 2027-01-09, at e0e9a68
I read the server and the page, ran the built server, and played scenes of the page, some in Chromium. I found two bugs, both on the page, and no wrong figure or breach of access in the server.

### Bugs
**1. Correcting an area's capitals empties the lists that are filtered to it.**
- Input: add "Lane 1" in "AUNDH", and then "Lane 2" in "Aundh". Give each a visit on day -40, and 40, 70 and 40 of 100 homes on days -41, -35 and -10, so both have slipped. Om plans Lane 2 for today. He opens Slipped, chooses the filter's one entry for that area, "AUNDH", and sees both lanes. A coordinator renames Lane 1's area to "Aundh".
- Right: he still sees both lanes, and the filter has one entry for the area. NOTES.md says that areas are matched whatever their capitals, and that every filter has one entry for an area. Neither lane has left it.
- Seen: Slipped says "No lane in AUNDH has slipped back." Plan, filtered the same way, says "No visits are planned.", with all three lists empty. Both offer "Aundh" and "AUNDH", and reloading `/slipped?area=AUNDH` or `/plan?area=AUNDH` doesn't help, so a saved link stays wrong. An open, filtered Lanes or Visits goes to "No results". The curve offers both spellings too, but still finds both lanes.

**2. The form that corrects a tally doesn't say that a new day has begun, so today's count can replace yesterday's.**
- Input: on March 1, Asha tallies 40 of 100 homes in Temple Lane. Her round stays open overnight with no signal. At 6:30 the next morning she taps Temple Lane, and the signal comes back while the form is open. Two minutes later she types today's 75, and saves.
- Right: the form says "A new day has begun. Check the day before you save.", as it does for a new tally. NOTES.md says of a form, "If a new day begins while it's open, it says so."
- Seen: the round behind it moves on to March 2, but "Correct a tally" keeps March 1 with no warning. March 1 becomes 75 of 100, its 40 is lost, and March 2 has no tally. There's no warning with a good signal either, if the form is opened at 23:58 and left until 00:01.

### For the owner to decide
Each of these is as README.md or NOTES.md describes it. I saw each happen, and it could hurt a user.
- **An overdue plan can say "Ready" beside a "Done" that gives no starting level.** A plan is for day 0, and the lane has tallies on days 0, 1 and 2 only. On day 3 it's "Overdue" and "Ready", which goes by today. "Done" records day 0, and only then warns that the visit can't be measured.
- **Writing up today's visit ends a follow-up that was planned earlier today.** Om plans day 14, and Pia then records a visit for day 0. His plan is gone, and he isn't told.
- **A repeat visit can keep a fallen lane off the slipped list.** One that goes from 40% to 70%, is visited again and falls to 40% is under "No rise", below "No lane has slipped back." With no tallies in the two weeks before the repeat visit, one that fell from 70% to 30% is in neither list.
- **Going door to door on two days running takes a lane out of "First visits",** though it then rose 30 points.
- **One home can list a small lane as slipped,** as with 8, 9 and then 8 of 20 homes.
- **A tally of 0 of 5 homes is accepted,** which tells the team about each of the five.
- **A sheet that both its collector and a coordinator enter is counted twice,** with no warning.
- **A plan asks nobody to count** if its lane was last tallied 29 days ago.
- **Whoever reads the server's log** sees which account saved a tally, and when.
- **Setting the server's clock back** shows a plan again that had run out.
- **There's no "Done" before a plan's day,** which is the open question in NOTES.md.

### What else I tried
- Access and repeats: a stranger, a collector asking for "Done", a forged plan, twelve "Done"s at once, a tally sent twice, inviting a member again, an invitation whose sender is disabled, and restarts with other values of ADMIN_EMAIL.
- Odd input: names with formulas, quotes, control characters and Marathi digits, two lanes whose labels read the same, dates from year 0 to 9999, and impossible page numbers.
- The page: a reload, Cancel and Escape in the middle of a tally, a slow or lost save, and Plan's second page as its list shrinks to 10 rows or fewer.
- Size: with 2,000 lanes and 720,000 tallies, the curve and each list took about 0.1 s or less, and the download 0.25 s.
- Looks: the captions of 21 visits are readable at 320 and 768 px. At 320 px, Plan cuts off the end of "Needs 3 more days of tallies", and the page scrolls sideways. It fits at 360 px.

I didn't try enlarged text, a Devanagari font, or invitations from an older release.

## 2027-01-09, again, at d62ae2f
I looked where the review above didn't, mostly with the built server and Chromium. I found two more bugs, and neither loses data or gives a wrong figure. No code has changed since that review, so its bugs are still open.

### Bugs
**3. The lane picker denies a lane that exists, if its area is typed as the app's own filters spell it.**
- Input: add "Lane 14" in "Karvenagar", and then "Lane 4" and "Lane 7" in "Karve Nagar". The Area filter has one entry for all three, "Karvenagar". Press "Add a tally", and type "Lane 7, Karvenagar".
- Right: Lane 7 is offered. NOTES.md says that areas are matched whatever their capitals, spaces or invisible marks, and the search on Lanes does find it by "Lane 7 Karvenagar".
- Seen: "No such lane. Ask your coordinator to add it." A coordinator who tries is refused with "Karve Nagar already has a lane called Lane 7." Typing "Lane 4, Karvenagar" offers only the wrong lane, Lane 14. "Search by lane" finds none of Lane 7's tallies by "Lane 7, Karvenagar" either.
- The picker also denies "Lane7", and "दुसर्या" for a lane whose name has that word with an invisible joiner (U+200D) after "र्".

**4. When the app is started as README.md says, an invitation's link opens a blank page.**
- Input: in a fresh clone, run the command under "Starting it", which has `--watch`. Sign in at port 8081, invite someone from People, and open the link that's printed in the terminal.
- Right: "Choose a password". README.md gives this as the way to invite the team, and nobody gets in without an invitation.
- Seen: the link is `http://127.0.0.1:8080/reset#…`, and that page stays blank, with no message. It works if 8080 is changed to 8081 by hand, or if the app is run without `--watch`.

### For the owner to decide
I saw each of these happen. An owner could have wanted each, but it could hurt a user.
- **A disabled coordinator can come back by an invitation from an older release.** Ann invited a coordinator at 3750a37, and was disabled after the upgrade. The link still worked, and the new account could invite others.
- **One slip in People's menu ends all of a worker's plans.** "Disable" and "Make collector" act at once, with no question and no word about plans, which never come back.
- **A collector isn't told that their day is set aside.** A lane goes from 40% to 70%, and a mistyped 99 is set aside. The collector corrects it to 39 and sees an ordinary tally, but the lane stays off Slipped until a coordinator puts the day back.
- **A wrong day in a closed lane can't be corrected.** Changing a tally's day gets "That lane has been closed.", though NOTES.md says that its past can still be corrected. README.md has the narrower rule.
- **An invitation that the mail relay refuses looks like any other.** The call succeeds, and People goes on showing "Invited".
- **Numbered lanes in numbered wards are hard to find.** With 50 lanes in each of 40 wards, "Lane 5, Ward 3" gives 188 choices in the picker. The first is "Lane 1, Ward 35", and the right one is eighth. On Lanes, "Lane 5 Ward 3" gives 787 rows.

### What else I tried
- An upgrade from 3750a37 with a tally half typed: it was saved, and the download was the same before and after.
- Mail through a relay that was down until after a restart, with a bad address and a withdrawn invitation among good ones. Invitations that had expired, were disabled, or were used through "Forgot your password?".
- A session that ends under an open form, followed by the same person or another on that phone. Back after signing out, ten tabs at once, and plain HTTP under a local name.
- Counts typed in odd ways, forms opened with no signal, moving a tally with a lost, late or repeated call, deleting the last row of a page, and changing a plan under each of its open forms.
- The page with 2,000 lanes and 6,000 visits, on a processor slowed four times: Slipped took 12 s to draw its 1,592 cards, the curve 3.5 s, and the other lists under 2 s.
- Small things that I noticed: switching language drops the Area filter. Lanes and Visits find "Lane 7 Karve Nagar" but not "Lane 7, Karve Nagar". At 360 px, an area of 45 letters makes the curve's screen too wide. At 240 px, which is a phone zoomed to 150%, the round's top and bottom bars don't fit.

I didn't try a Devanagari font, a release build or its backups.

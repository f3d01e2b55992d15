# Reviews

## 2027-01-09, at ceeab5f
The plan below is 1 2 3 4 5 6 7 8, the hard section is 4, 5 and 6, and hold 9 is spare. Ann and Cy are setters. Bo and Di are testers.

### What I tried
- **The built server:** strangers and those who are waiting, odd and overlong sequences and comments, four callers filling a log at once, a restart, the crew's link in the log, and test/largest_route.py, whose timed calls each took under 0.2 s.
- **Chromium, as a phone and as a desktop:** double taps on a repeat while its reply reorders the methods, the "When did you climb?" dialog, and a wall of 99 holds.
- **Scenes:** repeats through lost requests, lost replies, outages, a reload and a sign-out, and beside an unsent attempt. Also "When did you climb?" through Back, Forward, a reload and a second move, the "doesn't count" notice among many toasts, sessions that end, and random steps.

I saw no wrong skipped holds, no second alert, no old attempt that counted, and no leak.

### Bugs, worst first
**1. An unsent route or attempt is erased when its author's session ends, though they never signed out.**
- Input, in a scene: Ann signs in on her phone. 719 hours later she opens New route, presses "Lay them out", names it "Final 1" and closes the tab. Two hours after that her 30-day session has run out. She opens New route again, and signs in.
- Right answer: her route comes back, as it does if she returns after ten minutes. NOTES.md says that it's "kept on the device until it's sent, discarded or its author signs out".
- What it did: the name and the sequence are blank, and nothing offers them back. She only reads "Your last change may not have been saved before you left. Please check."
- Bo's unsent 1 2 9, with the comment "Slipped", goes the same way if he closes the tab and then changes his password on another device.

**2. A repeat is taken for the form's attempt on the same holds, if that one may not have been saved.** This takes a connection that loses writes for 40 seconds or so, but still carries reads. It didn't happen when the tab was closed while sending, or when the form had a comment.
- Input, in a scene: Bo has posted the plan once. He types it in the form again, with no comment. After `set_network(:lost_request(5000))` he presses "Post attempt", and a minute later has "This may or may not have been saved". The network comes back. He follows the link to the route, and presses the plan's "I climbed this too".
- Right answer: the repeat is an attempt of its own, since it "never sends, changes or discards an unsent attempt" (NOTES.md). The form should then have his holds, with "This wasn't saved. Please send it again.", as it does if he doesn't press the button.
- What it did: he reads "That was the same as your earlier try, so it's been saved only once." The form is then empty, and quotes his holds under "This may already have been saved". It never was, but the log shows the repeat, which looks just like it. He only gets it back by pressing "It wasn't saved".
- With `:lost_reply(5000)`, the form's attempt is saved, and the repeat adds none. He reads "Posted. That method was already known." beside that same notice, and the log has 2 attempts where it should have 3.

**3. An alert's "Show" doesn't open its card if the setter is already on that route's page.**
- Input, in Chromium and in a scene: Ann has the route's page open. Bo posts 1 2 3 9 7 with the comment "First find", and Di then posts 1 2 3 9 7 8. Ann presses "Show" on the toast.
- Right answer: the card opens to show Bo's method. NOTES.md says "An alert's link opens it if the alert's method isn't the first."
- What it did: the address draws 1 2 3 9 7, but the card stays closed on Di's method. Bo's comment is hidden, and no method reads "Drawn". Reloading that address opens the card.
- It needs no quick second post if an edit raises the alert. Bo has posted 1 2 9 8, 1 3 4 5 6 7 and 1 3 4 5 6 7 8, and Cy adds hold 2 to the hard section while Ann watches.

### For the owner to decide
I saw each of these. They look deliberate, and README.md already gives the first five as limits.
- **One tester can close a route's log for good.** Bo posted 1,000 attempts and was removed from the crew. Di's attempt was refused, and Ann, the head setter, couldn't remove any of his.
- **A new alert can be left off the list.** With 50 newer alerts open, Cy's edit made an old attempt a shortcut. Ann's count went to 51, but she got no toast, and her list didn't name that route.
- **Allowing a fall also allows a top by the same crossing.** Ann allowed 2 3 9 7, and Di then climbed 1 3 9 7 8. There was no alert, and the table called the route clear.
- **A fall can be shown as a top.** With the plan 1 2 3 1 and hard hold 2, the attempt "1" is a topped shortcut.
- **Anyone can fill the server.** A new account started 500 competitions in a quarter of a second.
- **A tester can take an unanswered shortcut away.** Di topped by the plan, and Bo posted 1 2 3 9 7 8 and withdrew it. The table went from "New shortcut" to "Topped, nothing to fix", though the wall hadn't changed.
- **Disabling a competition's only head setter leaves nobody to run it.** Ann was still its head setter, but was signed out, and nobody else may let people in or give roles.
- **Repeats make a closed card outgrow a phone.** At 360 by 640, each adds 46 pixels. With four attempts the card is 510 high, past the 500 that its test allows, and with seven it's taller than the screen.

## 2027-01-09, a second look, at ecee09e
The code is as it was above, and so are the plan and the people. I looked where that review didn't. I didn't try its three bugs again, and these are numbered on from them.

### What I tried
- **Upgrades:** data saved by the builds of 8f9d0c4 and 3490849, with answers and a moved hold, opened by this one, and then changed and restarted.
- **Setters' forms, in scenes:** two setters editing one route, an edit that comes back after another's save, and changing a hold or setting a route through lost replies and outages.
- **Alerts:** either side of the limit of 50, and a tester who is made a setter.
- **Attempts:** odd separators, repeats on two routes during an outage, a tester who is removed while typing and let in again, and a server that's killed just before a post.
- **Accounts:** joining with an invited address, staff inviting an address that's taken or outranks them, and a server with no mail.
- **Chromium, as a phone and as a desktop:** long names and comments, placing and nudging holds, second presses on an answer, and the table's sorting and search.
- **Size:** 60 routes with 12,800 attempts in all. The alerts, the table and a route of 1,000 attempts each took under 30 ms on the server, and that route's page loaded in under 2 s.

I saw no lost attempt or answer, no wrong skipped holds, no leak and no panic. I couldn't try out/backup, since `stet deploy docker` doesn't run here.

### Bugs, worst first
All three are small. The first two need more than 50 open alerts, counted over all of a setter's competitions.

**4. With 51 alerts open, a setter isn't told of new ones that are on their list.**
- Input, in Chromium and in a scene: Bo posts 4 different bypasses on Slab (1 2 3 9 7 8, 1 2 3 9 9 7 8 and so on), and then 47 on Roof. Ann opens her first screen. Cy makes Slab's hard section 4 and 5.
- Right answer: a toast for each of the three new alerts that her list shows. NOTES.md says that an alert is a new one if an edit changes its skipped holds. README.md's limit only excuses one that has "50 or more newer ones", and these have 47 to 49.
- What it did: her list shows three cards that read "Skips holds 4 and 5", but she gets no toast, and the count stays at 51. With 3 bypasses on Slab, she gets all three toasts.
- With 50 on Slab and then just 1 on Roof, the edit puts 49 new alerts on her list, and she's told of none.

**5. With 51 alerts open, a repeat and a withdrawal tell a setter of an old alert again.**
- Input, in a scene: Ann's page is open. Bo posts 1 2 3 9 7 8 on Slab, and she's told. He posts 50 different bypasses on Roof, and she reloads. Di repeats 1 2 3 9 7 8 on Slab, and Bo then withdraws his.
- Right answer: no toast. The bypass had its alert all along, and NOTES.md says that a setter "is told of an alert once".
- What it did: she gets "New shortcut on Slab: it skips holds 4, 5 and 6." a second time. With 49 on Roof, she doesn't.

**6. A setter's long name pushes their answer off a phone's screen.**
- Input, in Chromium at 360 wide: Bo posts 1 2 3 9 7 8. A setter called "María del Carmen Fernández García" marks it to fix, and Ann opens the route.
- Right answer: the line wraps inside the card. The ticket's case 7 has the card fit a phone of that width, with nothing that scrolls sideways, and a name may have 100 characters.
- What it did: the line runs out of the card and is cut off in "marked", so the verdict can't be read without scrolling. The page is 418 wide. With "Christopher Montgomery-Smith" it's 378 wide, and "fix" is cut off. "Alexandra Montgomery" fits.
- A name that's one word of over 50 letters also widens the route's screens.

### For the owner to decide
I saw each of these.
- **"3..8" is read as two holds, though "3-8" is refused as unclear.** Bo typed 1 2 3..8 for the plan. It was posted as 1 2 3 8, and raised an alert for skipping 4, 5 and 6. Three dots do the same, but "…" is refused.
- **A second press on "Allow it" can allow the next bypass.** The answered card moves down, and the next takes its place, here with the same title. Two taps 0.65 s apart allowed both 3 9 7 and 3 7. A quick double tap or click doesn't. An answer can be changed to "to fix", but can't be taken back.
- **An added hold can hide another.** Each starts at the same spot. Ann added holds 10 and 11 without placing them, and a tap on 10 then picked 11. So on a phone she can't record a change to 10 without first moving 11, which ends its attempts.
- **Someone who is made a setter gets a toast for every open alert at once.** Di got 32, which covered most of her phone's screen for about ten seconds.
- **An old screen's attempt is refused if it uses a hold that was just added,** though NOTES.md says that such a screen's attempt "isn't refused". Bo was offline when Ann added hold 10. He pressed "Post attempt" on 1 2 3 10 7 8, and once he was back read "Hold 10 wasn't on the wall then." A second press posted it.
- **Any head setter can remove the one who started the competition,** at once. Ann made another head setter, who removed her, and she lost all of its routes until she's let in again.

# Notes

## Open questions
- **Should a shortcut that outgrows its allowance go to the top of the alerts?** Today it takes its
  place by when it was first found, like any that an edit makes a shortcut. So a setter who has 50
  or more newer alerts sees the count rise, and the table and the route's page change, but gets no
  toast for it.

## Rules that must always hold

### Who may see and do what
Anyone can create an account and start a competition. Each competition has its own crew.

| Who | May see | May do |
|-|-|-|
| Someone signed in, with the crew's link | The competition's name and date | Ask to join, and take that back |
| A tester | The crew's names, and each route's holds, start, top and changes. Once they've posted an attempt on a route, its plan, methods and everyone's attempts too | Post attempts, withdraw their own, and leave |
| A setter | All of every route, and the alerts | That, and set routes, change any route's plan or holds, answer alerts, and delete routes that they set |
| A head setter | That, and who is waiting, with the crew's email addresses | That, and let people in, give roles, remove people, delete any route, and edit or delete the competition. They can't leave or change their own role |
| The site's staff and admins | Every account's name and email address | Invite and disable accounts. They have no say in a competition |

- Nobody outside a competition's crew learns anything about its routes.
- Only a head setter lets someone in or changes a role, and a competition always has one.
- Only a setter sets or changes a route, or answers an alert.
- Nobody posts in someone else's name, and a posted attempt is never edited. Only its tester can
  withdraw it, unless its route is deleted.

### Methods and shortcuts
- Attempts with the same holds in the same order are one method, and no others are.
- A shortcut names exactly the required holds that were skipped.
- Nobody reaches the top without a required hold and goes unnoticed.
- A shortcut is never shown as allowed while it skips a hold that its allowance wasn't for.
- Repeating a known method never raises a second alert, whether or not the first was answered.
- A saved answer changes only when a setter answers again, and never when the route is edited.
- The holds that are drawn as skipped are exactly those that the shortcut names.
- Shortcuts come before every other method on a setter's page.

### Moved holds
- An attempt that used a hold since moved never counts for the current route, even if it's sent
  from an old screen, and even if the hold is moved back.
- An attempt that used none of the moved holds still counts.
- A tester whose attempt doesn't count is always told why.
- The form never says, on a tester's behalf, that they climbed after a change.
- No hold changes without a record, and that record is never rewritten.
- A plan uses only holds that are on the wall, and its hard section only holds that are in it.

## Other rules
- A tester sees the plan only once they've posted an attempt on that route, so that their first try
  isn't led by it. That's a help to them and not a lock, since any attempt will do.
- A route's top is the last hold of its plan, and an attempt has topped if it ends there.
- A required hold is skipped only if the climber got past it, by using a hold that comes later in
  the plan or by ending on the top. So a fall skips none of the holds above it, and someone who
  pulls on above the hard section is shown as a shortcut, which a setter can allow.
- A sequence may use a hold more than once. It's typed with spaces, commas, dots or arrows between
  the numbers. "3-6" is refused, since it might mean two holds or four.
- Taking the hard section's holds in another order is a variation, and not a shortcut.
- Turning a hold in place, or taking it off, ends attempts as moving it does. A change can't be undone.
- A hold that's in the plan can't be taken off. One that's taken off keeps its number, and an added
  hold gets the next. If another setter takes that number first, the form moves on to the one after.
- A sequence is no longer a known method once one of its holds has moved. If someone climbs the
  shortcut again on the changed wall, the fix has failed, so that raises one new alert. Moving a
  hold that the method doesn't use changes nothing about it.
- An attempt from an old screen isn't refused. If one of its holds has changed, it's kept in the log
  with its comment and marked out of date, and a notice tells the tester why it doesn't count.
  - The notice stays until they dismiss it or leave the route's page, and no longer. So there's never
    more than one, and none over a form.
  - If they had set off for another screen before the reply came, they're taken to the route's page
    all the same. If the reply never comes, there's no notice, and that page's list of attempts that
    no longer count says why.
- Whenever an attempt uses a hold that has been moved, turned or taken off, the tester says when they
  climbed, for that attempt. Nothing that they posted before answers for them. An attempt on
  unchanged holds is posted with no question.
- That answer lasts while it still settles the question, even if the holds are corrected.
  - "On the wall as it is now" covers the changes that the tester was asked about, and any before
    those. So they're asked again if one of the attempt's holds changes again, or if a correction
    brings in a hold that changed later.
  - "Before hold 9 was moved" is also before every later change, but says nothing of an earlier move
    of another hold. So the tester is asked again if a correction brings in such a hold, whether or
    not it keeps the 9, or if it drops the 9 and keeps such a hold.
- An attempt, a new route or an edit of one is kept on the device until it's sent, discarded or
  its author signs out. When an attempt comes back, the tester says again when they climbed.
- Everyone on the crew can read the note on a changed hold.
- Editing the plan or the hard section judges every attempt afresh.
- An allowance is for the holds that the shortcut skipped when the setter gave it, and applies while
  every hold that it now skips is among those.
  - While it skips any other, it's unanswered on the route's page, in the table and in the alerts.
    Like any unanswered shortcut, it's only listed while it has an attempt that counts.
  - A setter who is watching is told once each time that an allowance stops applying, and not again
    for a repeat, or for an edit that leaves the shortcut unanswered.
  - If a later edit leaves it skipping only allowed holds, the allowance applies again, in the same
    name, and the alert goes.
  - Answering again replaces the earlier answer. Allowances don't add up.
  - One that was saved without its holds is for those that its shortcut skipped when this version
    first opened the data, which may be none.
- An alert is shared by a competition's setters, and ends when any of them allows the shortcut or
  marks it to fix. It also goes if none of its attempts is left or counts. Alerts aren't mailed.
- A list of alerts shows the newest 50, and says how many there are in all.
- A shortcut that's marked to fix stays on the route until one of its holds changes, the plan no
  longer makes it one, or a setter allows it. It stays whichever holds it skips, and even if all of
  its attempts are withdrawn.
- A route's shortcuts are listed with the unanswered first, then those to fix, then the allowed.
  Within each, and among the other methods, tops come first, and then the most climbed.
- The attempts of someone who leaves or is removed stay in the log.
- A competition's date is only a label. Nothing closes when it has passed.
- A route has up to 99 holds, 500 changes, 1,000 attempts and 1,000 answered shortcuts, and a
  sequence up to 150 holds.

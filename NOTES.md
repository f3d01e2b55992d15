# Notes

## Open questions
None.

## Rules that must always hold

### Who may see and do what
Anyone can create an account and start a competition. Each competition has its own crew.

| Who | May see | May do |
|-|-|-|
| Someone signed in, with the crew's link | The competition's name and date | Ask to join, and take that back |
| A tester | The crew's names, and each route's holds, start, top and changes. Once they've posted an attempt on a route, its plan, methods and everyone's attempts too | Post attempts, withdraw their own, and leave |
| A setter | All of every route, and the alerts | That, and set routes, change any route's plan or holds, answer alerts, and delete routes that they set |
| A head setter | That, and who is waiting, with the crew's email addresses | That, and let people in, give roles, remove people, delete any route, and edit or delete the competition. They can't leave or change their own role |
| The site's staff and admins | Every account's name and email address | Invite and disable accounts. They have no say in a competition |

- Nobody outside a competition's crew learns anything about its routes.
- Only a head setter lets someone in or changes a role, and a competition always has one, though
  their account may be disabled.
- Only a setter sets or changes a route, or answers an alert.
- Nobody posts in someone else's name, and a posted attempt is never edited. Only its tester can
  withdraw it, unless its route is deleted.

### Methods and shortcuts
- Attempts with the same holds in the same order are one method, and no others are.
- A shortcut names exactly the required holds that were skipped.
- Nobody reaches the top without a required hold and goes unnoticed.
- Every shortcut is in exactly one bypass.
- A bypass is never shown as allowed unless a setter allowed a method that now has its crossing to
  skip all of its skipped holds, and no hold in that crossing has changed since.
- Repeating a known method, or posting another by a known bypass, never raises a second alert,
  whether or not the first was answered. Nor does it tell a setter of the first again, however many
  are open.
- A saved answer changes only when a setter answers again, and never when the route is edited.
- The holds that are drawn as skipped are exactly those that the shortcut names.
- Shortcuts come before every other method on a setter's page.
- A press never answers a bypass that took another's place because of an answer.

### Moved holds
- An attempt that used a hold since moved never counts for the current route, even if it's sent
  from an old screen, and even if the hold is moved back.
- An attempt that used none of the moved holds still counts.
- A tester whose attempt doesn't count is always told why.
- Neither the form nor a repeat ever says, on a tester's behalf, that they climbed after a change.
- No hold changes without a record, and that record is never rewritten.
- A plan uses only holds that are on the wall, and its hard section only holds that are in it.

### Repeats
- A repeat adds one attempt, with exactly the holds of the method that was pressed, in the presser's
  own name.
- It never sends, changes or discards the form's attempt, even one that may not have been saved.

## Other rules
- A tester sees the plan only once they've posted an attempt on that route, so that their first try
  isn't led by it. That's a help to them and not a lock, since any attempt will do.
- A route's top is the last hold of its plan, and an attempt has topped if it ends there.
- A required hold is skipped only if the climber got past it, by using a hold that comes later in
  the plan or by ending on the top. So a fall skips none of the holds above it, and someone who
  pulls on above the hard section is shown as a shortcut, which a setter can allow.
- A sequence may use a hold more than once. It's typed with spaces, commas, single dots or arrows
  between the numbers. "3-6" is refused in an attempt or a plan, since it might mean two holds or
  four, and so are two or more dots in a row, as in "3..6".
- Taking the hard section's holds in another order is a variation, and not a shortcut.
- Turning a hold in place, or taking it off, ends attempts as moving it does. A change can't be undone.
- A hold that's in the plan can't be taken off. One that's taken off keeps its number, and an added
  hold gets the next. If another setter takes that number first, the form moves on to the one after.
- A sequence is no longer a known method once one of its holds has moved. Moving a hold that the
  method doesn't use changes nothing about it.
- An attempt from an old screen isn't refused, unless it uses a hold that the screen hasn't heard was
  added. If one of its holds has changed, it's kept in the log with its comment and marked out of
  date, and a notice tells the tester why it doesn't count.
  - The notice stays until they dismiss it, leave the route's page or begin a repeat, and no longer.
    So there's never more than one, and none over a form. If repeats that were being sent together
    don't count, it names the changed holds of them all.
  - If they had set off for another screen before the reply came, they're taken to the route's page
    all the same. If the reply never comes, there's no notice, and that page's list of attempts that
    no longer count says why.
- Whenever an attempt uses a hold that has been moved, turned or taken off, the tester says when they
  climbed, for that attempt. Nothing that they posted before answers for them. An attempt on
  unchanged holds is posted with no question.
- That answer lasts while it still settles the question, even if the holds are corrected.
  - "On the wall as it is now" covers the changes that the tester was asked about, and any before
    those. So they're asked again if one of the attempt's holds changes again, or if a correction
    brings in a hold that changed later.
  - "Before hold 9 was moved" is also before every later change, but says nothing of an earlier move
    of another hold. So the tester is asked again if a correction brings in such a hold, whether or
    not it keeps the 9, or if it drops the 9 and keeps such a hold.
- An attempt, a new route or an edit of one is kept on the device until it's sent or discarded, or
  its author signs out or their session ends. When an attempt comes back, the tester says again when
  they climbed.
- Anyone's name wraps wherever it's shown, even if it's one word, and makes nothing scroll sideways.
- Everyone on the crew can read the note on a changed hold.
- Editing the plan or the hard section judges every attempt afresh, and gathers the bypasses afresh.
- The attempts of someone who leaves or is removed stay in the log.
- A competition's date is only a label. Nothing closes when it has passed.
- A route has up to 99 holds, 500 changes, 1,000 attempts and 1,000 answered shortcuts, and a
  sequence up to 150 holds.

### "I climbed this too"
- Every method on a route's page has this button, for everyone who can see it, even on a method of
  their own, or one to fix that has no attempt left. For a screen reader it also names the holds.
- It posts a repeat, which is an ordinary attempt with no comment. They're told what the form would
  tell them, and stay on the page, with the same cards open and the method that they chose still drawn.
- If one of the holds has changed, a dialog asks when they climbed, afresh for each press. Nothing is
  posted until they've answered.
- While a repeat is being sent, another press on that method adds nothing. A press on another method
  is a repeat of its own. A double tap is one press, however soon the reply comes.
- If a repeat may not have been saved, the next press on that method is another try of it, and it's
  saved only once. It's never taken for a try of the form's attempt, nor that for a try of it.

### Bypasses
- Shortcuts with the same skipped holds and the same crossing are one bypass. A crossing is the
  stretch of the climb that gets past the skipped holds. A hold's place in the plan is where the plan
  first comes to it.
  - It ends at the climb's first hold that's later in the plan than all the skipped ones, or else at
    the climb's last hold.
  - It begins at the nearest hold before that which is earlier in the plan than all the skipped ones,
    or else at the climb's first hold. It takes in any holds outside the plan straight before that.
- A route's page has a card for each bypass that has an attempt that counts, or is to fix. It has
  the skipped holds, the crossing, the numbers of methods and attempts, the answer and the first
  method, and opens to show the rest. While it's closed, comments are cut to three lines. An alert's
  link opens it if the alert's method isn't the first, unless that route's page is already open.
  - Its methods are those with an attempt that counts. A bypass to fix that has none shows those
    that were marked, and says that no attempt on it counts now.
  - When the page is opened or reloaded, cards are listed with the unanswered first, then those to
    fix, then the allowed. Within each, in a card, and among the other methods, tops come first, and
    then the most climbed. A card is a top if any of its methods is.
- An answer, whoever gives it, moves no card on a route's page that's open, apart from making room
  for a name that wraps, and doesn't change which method is drawn. The card is still sorted as if the
  answer hadn't been given. Its alert leaves the lists of alerts at once.
  - A new bypass appears at once among the unanswered, and so does one that loses its answer. That's
    above any card that was already answered when the page was opened.
  - A card to fix with no attempt left stays when it's allowed, until a reload or an edit of the plan
    or the hard section. It can't be marked to fix again until someone climbs it.
- A second press on the spot of an answer, within two seconds, changes no answer. Each button keeps
  its own place, so the one that was pressed leaves a gap. If a post, a withdrawal or an edit changes
  the cards in those two seconds, no answer is taken until they're over, and the setter is told why.
  - A press that's stopped because its own card has changed gives no answer, so it can be made again
    at once.

### Answers
- An answer can be changed to the other verdict, but can't be taken back.
- A setter answers a whole bypass, even if a method has just joined it, and methods that join later
  share the answer. It's refused if the bypass has gone since they looked, its verdict has changed,
  or a hold in its crossing has.
- An answer ends for good when a hold changes in the crossing that it was given for. If someone then
  climbs that way again, the fix has failed, so that raises one new alert. Changing any other hold
  ends the attempts that used it, but not the answer.
- After an edit, an answer follows the methods that its bypass had when it was given, into whichever
  bypass each now belongs to. It doesn't apply there if a hold in that crossing has changed since.
  - Those methods include any with no attempt left that an earlier answer had followed into it.
  - Answering again replaces the earlier answers for those methods, and leaves them for methods that
    are now in other bypasses. Allowances don't add up.
- An allowance is for the holds that its bypass skipped when the setter gave it, and applies while
  every hold that's now skipped is among those. If an edit stops it applying and a later one undoes
  that, it applies again, in the same name.
- A mark to fix applies whichever holds are skipped. Its bypass stays on the page and in the table
  even with no attempt that counts.
- Where answers that apply meet in one bypass, "to fix" wins, and the latest answer with the winning
  verdict gives the name.
- An answer that was saved before there were bypasses works the same way, but ends when any of its
  method's holds changes. An allowance that was saved without its holds is for those that its
  shortcut skipped when a later release first opened the data, which may be none.

### Alerts
- A bypass has one alert while it has an attempt that counts and no answer that applies. That shows
  its crossing and its earliest such attempt, and every count of new shortcuts counts these.
- An alert is shared by a competition's setters. Alerts aren't mailed.
- A setter who is watching is told of an alert once. It's the same alert when a method joins or
  leaves it, even if it had none for a while.
  - It's a new one if an edit changes its crossing or skipped holds, even back to what they were, or
    if the bypass was answered and no longer is.
- A list of alerts shows the newest 50, and says how many there are in all. A setter is only told of
  a new alert if it's among their newest 50 when their page hears of it, and not if it moves up later.
- Someone who is made a setter while their page is open is told of that competition's listed alerts.

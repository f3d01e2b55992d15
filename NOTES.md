# Notes

## Open questions
None.

## Rules that must always hold

### Who may see and do what
Each competition has its own crew.

| Who | May see | May do |
|-|-|-|
| Someone signed in, with the crew's link | The competition's name and date | Ask to join, and take that back |
| A tester | The crew's names, and each route's holds, start, top and changes, with their notes. While they have an attempt on a route, its plan, methods and everyone's attempts too | Post attempts, withdraw their own, and leave |
| A setter | All of every route, and the alerts | That, and set routes, change any route's plan or holds, answer alerts, and delete routes that they set |
| A head setter | That, and who is waiting, with the crew's email addresses | That, and let people in, give roles, remove people, delete any route, and edit or delete the competition. They can't leave or change their own role |
| The site's staff and admins | Every account's name and email address | Invite and disable accounts. They have no say in a competition |

- Nobody sees or does more than this, so nobody outside a crew learns anything about its routes.
- A competition always has a head setter, though their account may be disabled.
- Nobody posts in someone else's name, and a posted attempt is never edited. Only its tester can
  withdraw it, unless its route is deleted.

### Methods and shortcuts
- Attempts with the same holds in the same order are one method, and no others are.
- A shortcut names exactly the required holds that were skipped, and just those are drawn as skipped.
- Nobody reaches the top without a required hold and goes unnoticed.
- Every shortcut is in exactly one bypass.
- Shortcuts come before every other method on a setter's page.
- Repeating a known method, or posting another by a known bypass, never raises a second alert,
  whether or not the first was answered. A setter is never told of the same alert twice, however
  many are open.

### Setters' answers
- A bypass is never shown as allowed unless a setter allowed a method that now has its crossing to
  skip all of its skipped holds, and no hold in that crossing has changed since.
- A saved answer changes only when a setter answers again, and never when the route is edited.
- A press never answers a bypass that took another's place because of an answer.

### Moved holds
- An attempt that used a hold since moved never counts for the current route, even if it's sent
  from an old screen, and even if the hold is moved back.
- An attempt that used none of the moved holds still counts.
- A tester whose attempt doesn't count is always told why.
- Neither the form nor a repeat ever says, on a tester's behalf, that they climbed after a change.
- No hold changes without a record, and that record is never rewritten.
- A plan uses only holds that are on the wall, and its hard section only holds that are in it.

### Repeats
- A repeat adds one attempt, with exactly the holds of the method that was pressed, in the presser's
  own name.
- A repeat and the form's attempt are kept apart, even if either may not have been saved. A repeat
  never sends, changes or discards the form's, and neither is taken for another try of the other.

## Other rules

### Routes and holds
- A route has up to 99 holds, 500 changes and 1,000 attempts, and a sequence up to 150 holds.
- A sequence may use a hold more than once. It's typed with spaces, commas, single dots or arrows
  between the numbers. "3-6" is refused in an attempt or a plan, since it might mean two holds or
  four, and so are two or more dots in a row, as in "3..6".
- Turning a hold in place, or taking it off, ends attempts as moving it does. A change can't be undone.
- A hold that's in the plan can't be taken off. One that's taken off keeps its number, and an added
  hold gets the next. If another setter takes that number first, the form moves on to the one after.
- Editing the plan or the hard section judges every attempt afresh, and gathers the bypasses afresh.

### Attempts
- Any attempt shows a tester the plan. Hiding it until then is a help to them, and not a lock.
- A method is only known while it has an attempt that counts.
- An attempt that doesn't count isn't refused, but is kept in the log with its comment, and marked
  out of date. The attempts of someone who leaves or is removed stay in the log too.
- A notice tells a tester why the attempt that they've posted doesn't count.
  - It stays until they dismiss it, leave the route's page or begin a repeat, and no longer. So
    there's never more than one, and none over a form. If repeats that were being sent together
    don't count, it names the changed holds of them all.
  - If they had set off for another screen before the reply came, they're taken to the route's page
    all the same. If the reply never comes, there's no notice, and that page's list of attempts that
    no longer count says why.
- Whenever an attempt or a repeat uses a hold that has been moved, turned or taken off, it waits
  until the tester says when they climbed. They're asked afresh for each such attempt, and again if
  it comes back unsent, but never about any other. What they say lasts while it settles the question,
  even if they correct the holds.
  - "On the wall as it is now" covers the changes that the tester was asked about, and any before
    those. So they're asked again if one of the attempt's holds changes again, or if a correction
    brings in a hold that changed later.
  - "Before hold 9 was moved" is also before every later change, but says nothing of an earlier move
    of another hold. So the tester is asked again if a correction brings in such a hold, whether or
    not it keeps the 9, or if it drops the 9 and keeps such a hold.

### "I climbed this too"
- Every method on a route's page has this button, for everyone who can see it, even on a method of
  their own, or one to fix that has no attempt left. For a screen reader it also names the holds.
- It posts a repeat, which is an ordinary attempt with no comment. They stay on the page, with the
  same cards open and the method that they chose still drawn.
- While a repeat is being sent, another press on that method adds nothing. If it may not have been
  saved, the next press is another try of it, and it's saved only once. A press on another method is
  a repeat of its own. A double tap is one press, however soon the reply comes.

### Shortcuts and bypasses
- A required hold is skipped only if the climber got past it, by using a hold that comes later in
  the plan or by ending on the top. So a fall skips none of the holds above it, and someone who
  pulls on above the hard section is shown as a shortcut, which a setter can allow.
- Taking the hard section's holds in another order is a variation, and not a shortcut.
- A bypass's crossing is found as follows. A hold's place in the plan is where the plan first comes to it.
  - It ends at the climb's first hold that's later in the plan than all the skipped ones, or else at
    the climb's last hold.
  - It begins at the nearest hold before that which is earlier in the plan than all the skipped ones,
    or else at the climb's first hold. It takes in any holds outside the plan straight before that.

### Cards
- A route's page has a card for each bypass that has an attempt that counts, or is to fix. It has
  the skipped holds, the crossing, the numbers of methods and attempts, the answer and the first
  method, and opens to show the rest. While it's closed, comments are cut to three lines. An alert's
  link opens it if the alert's method isn't the first.
- A card's methods are those with an attempt that counts. A bypass to fix that has none stays in the
  table too. Its card shows the methods that were marked, and says that no attempt on it counts now.
  If it's then allowed, the card stays until a reload or an edit of the plan or the hard section, and
  can't be marked to fix again until someone climbs it.
- When the page is opened or reloaded, cards are listed with the unanswered first, then those to
  fix, then the allowed. Within each, in a card, and among the other methods, tops come first, and
  then the most climbed. A card is a top if any of its methods is.
- An answer, whoever gives it, moves no card on a route's page that's open, apart from making room
  for a name that wraps, and doesn't change which method is drawn. The card is still sorted as if the
  answer hadn't been given. Its alert leaves the lists of alerts at once.
- A new bypass appears at once among the unanswered, and so does one that loses its answer. That's
  above any card that was already answered when the page was opened.
- A second press on the spot of an answer, within two seconds, changes no answer. Each button keeps
  its own place, so the one that was pressed leaves a gap. If a post, a withdrawal or an edit changes
  the cards in those two seconds, no answer is taken until they're over, and the setter is told why.
  A press that's stopped because its own card has changed gives no answer, so it can be made again at once.

### Answers
- A setter answers a whole bypass, even if a method has just joined it, and methods that join later
  share the answer. It's refused if the bypass has gone since they looked, its verdict has changed,
  or a hold in its crossing has.
- An answer follows the methods that its bypass had when it was given, into whichever bypass an edit
  puts each in. Those include any with no attempt left that an earlier answer had followed there.
  Answering again replaces the earlier answers for those methods alone, so allowances don't add up.
- An answer applies to a bypass that it has followed a method into, with these exceptions.
  - It ends for good when a hold changes in the crossing that it was given for. Climbing that way
    again then raises one new alert. If it was saved before there were bypasses, it ends when any of
    its method's holds changes.
  - It doesn't apply to a bypass in whose crossing a hold has changed since.
  - An allowance applies only while every hold that's skipped is one that it was given for. If an edit
    stops it applying and a later one undoes that, it applies again, in the same name. One that was
    saved without its holds is for those that its shortcut skipped when a later release first opened
    the data, which may be none.
- Where answers that apply meet in one bypass, "to fix" wins, and the latest answer with the winning
  verdict gives the name.

### Alerts
- A bypass has one alert while it has an attempt that counts and no answer that applies. That shows
  its crossing and its earliest such attempt, and every count of new shortcuts counts these.
- An alert is shared by a competition's setters. Alerts aren't mailed.
- It's the same alert when a method joins or leaves it, even if it had none for a while. It's a new
  one if an edit changes its crossing or skipped holds, even back to what they were, or if the
  bypass was answered and no longer is.
- A list of alerts shows the newest 50, and says how many there are in all. A setter who is watching
  gets a toast for a new alert if it's among those when their page hears of it, and not if it moves
  up later.

### Every screen
- An attempt, a new route or an edit of one is kept on the device until it's sent or discarded, or
  its author signs out or their session ends.
- Anyone's name wraps wherever it's shown, even if it's one word, and makes nothing scroll sideways.
- A competition's date is only a label. Nothing closes when it has passed.

# Notes

## Open questions
None.

## Rules that always hold

### Who may see and do what
- A visitor sees only the sign-in form. Nobody joins without an invitation.
- A teacher sees every activity and every review, with its author's name, and reviews their own sessions.
- A lead teacher also keeps the list of activities, and invites and disables teachers. Nobody below a lead teacher can change the list.
- An admin can do all that a lead teacher can, and gives out roles.
- Only its author can edit or delete a review. That holds for lead teachers and admins too, and even for a leaver's review or one from a stolen account. That account's owner resets their password and deletes those.
- Nobody can write a review in a colleague's name. It's saved under their own account, and nobody can be given a name that a colleague has, even one who has left or has only been invited.
- Teachers change their own names, and their reviews move to the new name at once. Once someone has a review, only they can change their name.

### Shutting someone out
- Nobody joins by an invitation whose sender has since been disabled or given a lower role. All of that sender's waiting invitations are withdrawn in the same step: their links are refused, asking for a new password mails none, the invitees leave People, and their names and addresses are free. Enabling or promoting the sender brings none back.
- No sender can put off being disabled by sending invitations. Nobody, even an admin, can add one to 200 that they have waiting. Those from before there was a limit stay, and count if their sender is known.
- An invitation belongs to whoever sent it last. One that has been accepted stays. So does one from before senders were kept, until it's accepted or withdrawn by hand.
- Only an admin can undo an admin's disabling. Any admin can, even if the one who did it has since been demoted or disabled. A lead teacher can make no change to that person, so can't disable them again, withdraw their invitation or invite their address, and is told that it takes an admin.
- A teacher whom only a lead teacher disabled can be enabled by any lead teacher or admin. If an admin has disabled them too, the admin's stands. What counts is the role that each had at the time, and once the teacher is enabled it no longer matters.
- Anyone who was disabled before the app kept who did it counts as disabled by an admin.
- Disabling, enabling or demoting someone changes no review, and no name on one.

### The child
- Nothing about the child is recorded. A review holds the activity, the minutes, whether it was interrupted, whether it was worthwhile, who wrote it and when, and a random number if it was timed. It has no place to type anything else. That number is kept, with its teacher, after the review is deleted.
- The times at which a session started and stopped never leave the device.
- Only its author is shown the time that a review was written, since a teacher and a time together could point to a child. Colleagues who have the page open may still see a named review arrive. The server may keep when it was written, in its data and its log, even after it's deleted.

### The ranking
- Activities are ranked by the share of their sessions, as long as the time available or shorter, that were worthwhile. So 1 of 1 is above 9 of 10, and an activity with fewer than three sessions that count is marked "Little evidence".
- An activity went badly if fewer than half of the sessions that count were worthwhile.
- An interruption doesn't change the ranking. A session that was cut short counts by its minutes and its verdict, and how those sessions went is shown beside the ranking.
- A session longer than the time available never counts in an activity's favor. It doesn't count against it or settle a tie either.
- A teacher's count for an activity is how many of their own saved reviews of it were worthwhile, and as long as the time available or shorter. It comes from their reviews alone, longer sessions aren't mentioned beside it, and the next person on their device doesn't see it.
- A count settles only what the title would have settled. It never changes an activity's group or its other figures.
- An activity with no session short enough is listed as untried, apart from those that went badly.
- Every activity that isn't retired is listed exactly once.

### Timed sessions
- A timed session is saved at most once, as it was answered, whatever the network or other tabs do. The first answer that's saved stands. A repeat shows no error, and never undoes an edit or a deletion of that review.
- A session on To review stays on the device, even through a crash, until it's saved, discarded, or erased by a sign-out that the teacher confirmed or by a colleague's sign-in. If a sign-in ends by itself, it waits for that teacher, even if they choose a new password. Until it's saved it counts nowhere.
- An answered session can't be changed or discarded, unless its activity has been deleted.
- Whenever the page can time a session, the teacher can sign out.
- Nobody sees a colleague's waiting sessions, even after a crash or a new password, or has one saved under their own name. Nothing is saved for someone who is disabled.

### The list
- Every review is of an activity on the list, so an activity that has reviews can't be deleted.
- A review stays with its activity, and keeps the time that it was first saved. To move one, its author deletes it and writes another.
- No activity can be given another's title, even a retired one's.

## Other rules that a user would notice
- Minutes are whole numbers from 1 to 240.
- Two titles, or two people's names, are the same if they differ only in case, spaces, invisible characters, or common Greek and Cyrillic look-alikes of Latin letters. Accents and punctuation count. One is refused if it's invisible, has a character that changes the direction of text or that only some browsers draw, or mixes Latin, Greek and Cyrillic letters within a word. The symbols π, Δ, θ, λ, μ and Ω can go in any word.
- A name that's given up is free for a colleague to take. Near matches are accepted, such as "Ann B" beside "Ann B.", "lan" beside "Ian", or an all-Greek "Ινο" beside "Ivo". The comparison is not to be sharpened further.
- Two activities that an earlier release let share a title are both kept. An edit to either has to give it a new one. Two people who already share a name keep it, until one of them changes theirs.
- People shows who sent each waiting invitation. Before a change that would withdraw any, it names them and asks for confirmation, even on a screen that's out of date. If they change while the question is open, it asks once more. After that the change is made and withdraws them all, so nobody can put off being disabled by sending more.
- An invitation past the limit is refused with "You have 200 invitations waiting. Withdraw one, or wait until one is accepted.", and nothing is saved or mailed. Sending one's own again is always allowed, and taking over a colleague's, or one with no known sender, counts as one more. One whose link has expired, or whose invitee is disabled, counts until it's withdrawn.
- Enabling someone who hasn't accepted mails them a new link, and says so. It's an invitation by whoever enabled them, under the same name and role, and the old link stays dead. If it's refused, by the limit or because the site can't send mail, they stay disabled. Nothing is sent to someone who has accepted, or whom a colleague has just enabled.
- People marks someone "Disabled by an admin", and offers a lead teacher no change to them. For someone whom a lead teacher disabled it offers Enable, so an admin who wants that to stand enables them and then disables them.
- An invitee whom an admin disabled is withdrawn with the rest of their sender's invitations, which frees their address. Only an admin can disable or demote a sender.
- A sign-in lasts 30 days, on a shared device too.
- An admin who is added by ADMIN_EMAIL is called "Admin", or if that's taken "Admin 2", and so on.
- Of two activities with the same share, more sessions put a good one higher and a bad one lower. At exactly half, or with the same figures, the one with the teacher's higher count comes first, among those that went badly too, and then they go by title. So two teachers may see different orders.
- Find shows the count as "Worked for you once", "Worked for you 2 times" and so on, or says nothing if it's 0, as it always is for an untried activity. A session counts whether it was finished or interrupted, and timed or not, and one that wasn't worthwhile takes nothing off. On a phone, the words add one line at most.
- A percentage is rounded down, so 100% means every time.
- The subject and age filters stay in the open page. They're never sent or stored, and an activity for any age passes every age filter.
- A lead teacher can retire an activity and bring it back. It's left out of the ranking meanwhile, and keeps its reviews and its title. It can still be reviewed from its own screen, since a session may have been under way.
- A teacher has one running timer on each device, which shows its activity's steps and materials. It rounds up to a whole minute, and gives no minutes if it ran for over 240. Stopping it keeps them on their screen, and puts the session on that device's "To review" list, which has no limit and shows the oldest first.
- Until a session is answered, its minutes and ending can be corrected, or it can be discarded after confirming. One tap answers it, once it has minutes. It's then "Waiting to send", is sent within a minute of the open app having a network, and is dated when it's saved.
- A session is saved even if its activity has been renamed or retired. If that was deleted, the session says so, can only be discarded, and holds up no other.
- The ordinary review form never takes a timed session as its own. It says when the chosen activity has one waiting.
- With no network, an open page can still start, read the steps, stop and answer. Find shows the last ranking that it loaded, with its counts and its order, under the minutes that it was for, and says that it may be out of date.
- If a timer is running or the list isn't empty, Sign out says how many sessions would be lost, and asks first. Confirming erases them, even with no network. The button that follows choosing a password asks too, if a colleague is signed in there, and erases nothing if nobody is.
- A timer from before there was a list keeps running, or is on the list if it had been stopped, unless its review was saved. Its stopping time is worked out from its minutes. If it had none, the list shows when it started.
- On a phone, the list leaves room for the ranking, no notice covers the bottom bar, and each of My reviews takes three lines at most, so a long title is cut off there.

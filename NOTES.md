# Notes

## Open questions
None.

## Rules that always hold

### Who may see and do what
- A visitor sees only the sign-in form. Nobody joins without an invitation.
- A teacher sees every activity and every review, with its author's name, and reviews their own sessions. A lead teacher also keeps the list of activities, and invites and disables teachers. An admin can do all of that, and gives out roles.
- Only its author can edit or delete a review, whatever anyone's role, even if the author has left or their account was stolen.
- Nobody can write a review in a colleague's name. It's saved under their own account, and nobody can be given a name that a colleague has, even one who has left or has only been invited.
- Teachers change their own names, and their reviews move to the new name at once. Once someone has a review, only they can change their name.

### Shutting someone out
- Nobody joins by an invitation whose sender has since been disabled or given a lower role. All of that sender's waiting invitations are withdrawn in the same step, even one whose invitee an admin disabled. Their links are refused, asking for a new password mails none, the invitees leave People, and their names and addresses are free. Enabling or promoting the sender brings none back.
- An invitation belongs to whoever sent it last. One that has been accepted stays. So does one from before senders were kept, until it's accepted or withdrawn by hand.
- Nobody, even an admin, can add an invitation to 200 that they have waiting, so no sender can put off being disabled. It's refused with "You have 200 invitations waiting. Withdraw one, or wait until one is accepted.", and nothing is saved or mailed. Sending one's own again is always allowed, and taking over any other counts as one more. One whose link has expired, or whose invitee is disabled, counts until it's withdrawn. Those from before there was a limit stay, and count if their sender is known.
- Only an admin can undo an admin's disabling, and any admin can. A lead teacher can't enable that person, disable them again, withdraw their invitation or invite their address, and is told that it takes an admin. Anyone who was disabled before the app kept who did it counts as disabled by an admin.
- A teacher whom only a lead teacher disabled can be enabled by any lead teacher or admin. What counts is the role that each had when they did the disabling, and once the teacher is enabled it no longer matters.
- Disabling, enabling or demoting someone changes no review, and no name on one.

### The child
- Nothing about the child is recorded. A review holds the activity, the minutes, whether it was interrupted, whether it was worthwhile, who wrote it and when, and a random number if it was timed. It has no place to type anything else. That number is kept, with its teacher, after the review is deleted.
- The times at which a session started and stopped never leave the device. The subject and age filters are never sent or stored.
- Only its author is shown the time that a review was written, since a teacher and a time together could point to a child. The server may keep that time, in its data and its log, even after the review is deleted.

### The ranking
- Every activity that isn't retired is listed exactly once.
- The sessions that count are those as long as the time available or shorter. A longer one never counts for an activity or against it, and never settles a tie.
- Activities are ranked by the share of those sessions that were worthwhile, so 1 of 1 is above 9 of 10. An activity went badly if that's under half. If it has no such session it's untried, and is listed apart from those that went badly.
- An interruption doesn't change the ranking. A session that was cut short counts by its minutes and its verdict, and how those sessions went is shown beside the ranking.
- A teacher's count for an activity is how many of the sessions that count are their own and were worthwhile, whether they were timed or not. Find shows it as "Worked for you once", "Worked for you 2 times" and so on, or says nothing if it's 0. It doesn't mention longer sessions, and the next person on the device doesn't see it.
- At the same share, more sessions put a good activity higher and a bad one lower. At exactly half, or with the same figures, the higher count comes first, in either group, and then they go by title. A count changes nothing else.

### Timed sessions
- A timed session is saved at most once, as it was answered, whatever the network or other tabs do. The first answer that's saved stands. A repeat shows no error, and never undoes an edit or a deletion of that review.
- A session on To review stays on the device, even through a crash, until it's saved, discarded, or erased by a sign-out or a colleague's sign-in. If a sign-in ends by itself, it waits for that teacher, even if they choose a new password. Until it's saved it counts nowhere.
- An answered session can't be changed or discarded, unless its activity has been deleted.
- Whenever the page can time a session, the teacher can sign out, even with no network. If a timer is running or the list isn't empty, Sign out says how many sessions would be lost, and erases them only after a yes. The button that follows choosing a password does the same if a colleague is signed in there, and erases nothing if nobody is.
- Nobody is shown a colleague's waiting sessions, even after a crash or a new password, or has one saved under their own name. Nothing is saved for someone who is disabled.

### The list
- Every review is of an activity on the list, so an activity that has reviews can't be deleted.
- A review stays with its activity, and keeps the time that it was first saved. To move one, its author deletes it and writes another.
- No activity can be given another's title, even a retired one's.

## Other rules that a user would notice

### Names and titles
- Two titles, or two people's names, are the same if they differ only in case, spaces, invisible characters, or common Greek and Cyrillic look-alikes of Latin letters. Accents and punctuation count, and near matches are accepted, such as "Ann B" beside "Ann B." or an all-Greek "Ινο" beside "Ivo". A name that's given up is free for a colleague to take.
- A title or a name is refused if it's invisible, has a character that changes the direction of text or that only some browsers draw, or mixes Latin, Greek and Cyrillic letters within a word. The symbols π, Δ, θ, λ, μ and Ω can go in any word.
- If an earlier release let two activities share a title, an edit to either has to give it a new one. Two people who share a name keep it until one of them changes theirs.
- An admin who is added by ADMIN_EMAIL is called "Admin", or if that's taken "Admin 2", and so on.

### People
- People shows who sent each waiting invitation. Before a change that would withdraw any, it names them and asks for confirmation, even on a screen that's out of date. If they change while the question is open, it asks once more, and then withdraws them all.
- Enabling someone who hasn't accepted mails them a new link, and says so. It's an invitation by whoever enabled them, under the same name and role, and the old link stays dead. If it's refused, by the limit or because the site can't send mail, they stay disabled. Nothing is sent to someone who has accepted, or whom a colleague has just enabled.
- People marks someone "Disabled by an admin", and offers a lead teacher no change to them. For someone whom a lead teacher disabled it offers Enable, so an admin who wants that to stand enables them and then disables them.

### Activities
- Minutes are whole numbers from 1 to 240.
- An activity with fewer than three sessions that count is marked "Little evidence".
- An activity for any age passes every age filter.
- A lead teacher can retire an activity and bring it back. It keeps its reviews meanwhile, and can still be reviewed from its own screen, since a session may have been under way.

### The timer and To review
- A teacher has one running timer on each device, which shows its activity's steps and materials, and gives no minutes if it ran for over 240. Stopping it keeps them on their screen, and puts the session on that device's "To review" list, which has no limit and shows the oldest first.
- Until a session is answered, its minutes and ending can be corrected, or it can be discarded after confirming. One tap answers it, once it has minutes. It's then "Waiting to send", is sent within a minute of the open app having a network, and is dated when it's saved.
- A session is saved even if its activity has been renamed or retired. If that was deleted, the session says so, can only be discarded, and holds up no other.
- The ordinary review form never takes a timed session as its own. It says when the chosen activity has one waiting.
- With no network, Find keeps the counts and the order of its last ranking, under the minutes that it was for, and says that it may be out of date.
- A timer from before there was a list keeps running, or is on the list if it had been stopped, unless its review was saved. Its stopping time is worked out from its minutes. If it had none, the list shows when it started.

### On a phone
- The list leaves room for the ranking, no notice covers the bottom bar, and a teacher's count adds one line at most. Each of My reviews takes three lines at most, so a long title is cut off there.

# Lessons That Survive Interruption

A web app for bedside teachers at a children's hospital, whose lessons are often cut short. A teacher enters the minutes that they have, and it ranks activities by how often sessions that short or shorter were worthwhile. It says which have worked for that teacher in that time, and puts those first in a tie. They can time a whole round of sessions, even with no network, and answer each later with one tap. Each activity has a chart of how long it takes to become worthwhile. A lead teacher keeps the list and invites colleagues.

    ADMIN_EMAIL=you@example.com ADMIN_PASSWORD='a long password' stet run --watch

Open http://127.0.0.1:8081 and sign in with those. Add some activities, and invite colleagues under People. `stet run` prints their invitations in place of mailing them. It and `stet test` need Node 22.15 or later.

Nobody can join without an invitation, so a server that has never been given those two settings starts with nobody who can sign in. Admins give out roles, and can demote or disable each other.

To shut someone out, disable them under People. That also withdraws their invitations that haven't been accepted, as a demotion does, and only an admin can undo an admin's disabling. The app can't know that two addresses belong to one person, so **a second account that's already in use has to be disabled by hand.** An invitation that's marked "Invited" with no sender is from before senders were kept, and has to be withdrawn by hand.

**A sender may have 200 invitations waiting,** even an admin. Enabling someone who hasn't accepted mails them a new link, which counts as an invitation. A sender who has more, from before there was a limit, can still be disabled, though that takes about 2 seconds and 350 MB of the server's memory for each 100,000.

**Teachers: sign out of a shared device when you've finished with it.** A sign-in lasts 30 days, and until then whoever picks the device up can write, edit and delete reviews as you. Signing out erases any timed sessions that haven't been sent, so it asks first. A colleague's sign-in erases them too.

**With no network,** a page that's already open can start a timer, show its steps, stop it, answer the sessions under To review, and sign out. Find shows the last ranking that it loaded. Opening or reloading the app, ranking for other minutes and the other screens still need a network. Answers are sent only while the app is open.

**If the browser crashes,** the To review list is kept, though the teacher may have to sign in again. The running timer is kept where the last minute's changes can be lost. So **a timer that has just been started may be gone, and one that has just been stopped may be running again.** It's still one session, however often it's stopped.

For the first ten minutes after a sign-in, the list has a spare copy in the browser's storage. A sign-out erases that, but a colleague's sign-in can't. So if the app was closed within those minutes, the copy stays until its teacher next opens the app there. A colleague is never shown it, but could read it with the browser's developer tools.

[NOTES.md](NOTES.md) has the rules. Start reading at src/state.stet, which has the data and its rules, src/access.stet, which says who may see what, and src/finder.stet, which gives the ranking. The page is in site/, where site/src/waiting.stet keeps and sends timed sessions, and share/ has what both sides use.

## What's proved
The proofs take Stet's store on trust, and say nothing of a call that panics or never ends.

**Of every change that the server saves,** even by code that's added later. The server checks these each time too. Two titles or names that an earlier release saved may still match.
- **Only its author can edit or delete a review,** whatever anyone's role, and a new one is saved under the account that sent it.
- **Nobody is given a name that a colleague has, and no activity is given another's title.** Deciding which spellings are the same is only tested, and near matches such as "lan" and "Ian" get through.
- **Only a lead teacher or an admin can set someone else's name.** Even they can't once that person has a review, but that part is checked at each change, and isn't proved.
- **No new invitation, or one that's taken over, leaves its sender with more than 200 waiting.** That those within the limit go through is only tested.
- **A review stays with its activity, and has the time that it was first saved.**
- **A timed session is saved at most once,** even if its review is then deleted, unless an earlier release deleted it. The server knows a session by a number that the page gives it, and that the page sends the right one is only tested. An untimed session that's entered twice counts twice.
- **Only a lead teacher or an admin can change the list.** Every review is of an activity on it, and an activity that has reviews is never deleted.

**Of the ranking that the server sends to Find** (`finder.suggest`).
- **Every activity that isn't retired is listed exactly once,** and nothing else is.
- **The figures beside it are those of all its saved reviews that were short enough,** and of no others. The exception is an activity's shortest session, which is of them all.
- **It's untried if it has no session short enough,** went badly if fewer than half of those were worthwhile, and otherwise went well. Within a group, the one with the higher share of worthwhile sessions comes first.
- **Its "Worked for you" count is of that teacher's own saved reviews** of it that were worthwhile and short enough, and of no others.
- **A count settles only a tie.** At the same share, more sessions put a good activity higher and a bad one lower. Only at exactly half, or with as many sessions, does the higher count come first.
- **Sessions longer than the time available make no difference** to the groups, their order or the counts, even in a tie, and even if they're the teacher's own.

**Of the changes that can be made under People.** The compiler checks that no other code of the app's makes them. That each request leads to the change that it asks for, and that a disabled person's sign-in and a withdrawn link then stop working, is only tested.
- **Disabling someone, or giving them a lower role, withdraws every invitation that's recorded as theirs,** and frees those names. Other invitations, other names and all reviews stay as they were. Enabling or promoting someone changes no name or review. That an invitation is recorded when it's sent, and struck off when it's accepted, is only tested.
- **Enabling a disabled invitee invites their address again,** and no other enabling invites anyone. That the mail comes, that its link works, and that the invitation is the enabler's, is only tested.
- **A lead teacher can't enable, disable again or withdraw someone who counts as disabled by an admin.** That's anyone who is disabled and isn't marked as disabled by a lead teacher. A lead teacher's disabling sets that mark, and an admin's disabling or any enabling clears it. That they can't invite the address again, and that the changes which are allowed go through, is only tested.

**Of how the server takes the answer to a timed session** (`reviews.add_timed`).
- **The first answer is saved as it was given,** if its activity is still on the list, retired or not. A repeat isn't refused, and changes nothing.
- **It's refused if it names a colleague as its author,** and nothing is saved.
- It replies "saved" only if that session has been, and "activity deleted" only if it hasn't and its activity has gone.

**Of the page.** These rest on Stet's model of a page, which is experimental.
- When it sends an answer, it takes that session off To review only once the server has said that it's saved.
- Discard on To review removes a session only after the teacher has confirmed.
- It asks before signing out, unless it has counted no timed sessions.

**It isn't proved that a waiting session is never lost.** The proofs cover just the three steps above. Counting the sessions, keeping them on the device, discarding a running timer and the words of each question are only tested.

**Of single functions.**
- A teacher's new review of any activity on the list is accepted, and saved as they gave it, unless it's of a timed session that they've already reviewed. An author's edit is saved as given too, unless they made it on an older version. An edit or a deletion touches no other review.
- On an activity's own screen, its figures, the counts for its chart and how it went in the time available are those of its saved reviews. Every length of session is in just one column of the chart. The figures on the Activities list are only tested.
- The rows for an activity's table have each of its reviews once, under its author's name. Splitting them into pages is only tested.
- A percentage is rounded down.
- The timer's elapsed time is rounded up to a whole minute, so five and a half minutes is offered as 6. Measuring that time is only tested.

## What's only tested
- All that the page does with the server's replies, such as filtering and drawing them, and the figures that aren't named above.
- Colleagues aren't sent when a review was written. It's proved that only its author can open that field. That nothing else gives it away, such as an id, an order or a refusal, is tested by comparing a colleague's replies in two runs. That leaves out editing and deleting, which tell a colleague whether a review's id exists, if they already have that id.
- A review has nowhere to put anything about a child, by its type, and the server refuses extra fields.
- A visitor is refused by every route but those for joining, signing in or out, and choosing a password.
- The rest of timed sessions: that they stay on the device, are shared by its tabs, are sent as answered and within a minute, and never pass to the next person there. Drawn rounds in two tabs on a bad network are compared with a plain model, and so are drawn runs of sign-ins, sign-outs and new passwords on one device. Scenes cover a forgotten password, a timer from the last release, Find with no network, and the layout on a phone.
- In a real Chromium, and no other browser: test/killed_browser.py kills it after a sign-in, test/any_crash.py undoes each mix of its cookies and storage, test/lost_cookies.py chooses a new password, and test/network_goes.py signs out when the network goes just after a slow load.
- A session's stopping time isn't sent, since no call has a place for it. One that's answered at once is saved at once, and so is dated about then.
- That the title decides between tied activities with the same count, and the act of retiring one.
- The wording of a count, that it takes one line on a phone, that it stays with no network, and that the next person on the device doesn't see it.
- The rest of invitations and roles. Drawn runs of changes to accounts are compared with a plain model, for who is listed, what's refused and which links work. Scenes cover the confirmation, the limit, enabling an invitee, and data from before senders were kept.
- Screens that are out of date, people acting at once, lost replies, and crashes.
- test/busy_year.py sends two people's 10,000 reviews to the built server, kills it, repeats the timed ones, and compares each person's ranking and counts with those that it works out itself. test/many_invitations.py disables an admin in the middle of a flood of invitations.
- The gate doesn't run the scripts in slow/, so run them after `stet build`. One kills the browser after 90 seconds, and one disables a sender whom an earlier release let have 124,195 invitations.

The app can't stop a lead teacher from naming a child in an activity's description, though the form asks them not to. A colleague who has the page open sees a review arrive, and whoever runs the server can read when each was written.

## Stet's parts
The page uses the starter's look, data_table, dialog, menus, toasts, combobox, notices, avatar and icons. To review isn't a data_table, since each of its rows is a small form, with nothing to sort or filter. It leaves out tabs, since an activity's steps and its reviews fit on one screen, and tooltips, since figures have to be readable on a touch screen. Stet has no part for charts, so that's drawn in SVG.

## Putting it online
Stet's pages are experimental, and `stet doc KNOWN.pages` lists their known bugs.

For a hosting service, run `stet release --verify --target x86_64-linux-gnu` and then `stet deploy docker`, which adds a Dockerfile and out/backup. Ship everything in out/, and give it these settings. `stet doc DEPLOY BACKUPS` has the rest.
- HOST=0.0.0.0 serves other machines, and PORT is 8080 by default. HOSTS lists the names that people call it by, separated by commas, such as notes.example.com or a router's nas.lan or nas.fritz.box. The server refuses any other, apart from an address or a local name such as localhost.
- STET_BEHIND_PROXY=https says that a proxy in front of it handles TLS. With no proxy, as on a local network, set it to `none`. Passwords and cookies then travel unencrypted.
- DATA is the folder that it saves in, which has to be on a disk that lasts. After the first start, set DATA_THERE=1, so that it won't start empty if that disk is missing. Back it up with `out/backup --from FOLDER --to NEW_FOLDER`, and never with cp.
- ADMIN_EMAIL and ADMIN_PASSWORD add an admin. Use an address that's yours, since its mail can reset the password. If no admin can sign in, a new address adds another.
- SMTP is the mail relay's HOST:PORT, and SMTP_LOGIN is user:password@HOST if it needs a login. MAIL_FROM is the sender's address, and SITE_URL is where a mail's links lead.

# Reviews

## 2027-01-09, of c941c89

### Bug: a teacher who has forgotten their password loses their timed sessions, with no warning
1. Ann signs in on a device. With no network she times Haiku and Chess, and answers Haiku, which is then "Waiting to send".
2. Her sign-in ends by itself, as it does after 30 days. When the network is back, the page says "Your session has ended."
3. On that device she follows "Forgot your password?", opens the mailed link, sets a password, presses **Sign in with it**, and signs in as herself.

**The right answer:** her Haiku review is saved, and Chess is still on To review. NOTES.md says "If a sign-in ends by itself, it waits for that teacher", and "A teacher who chooses a new password for themselves keeps their sessions."

**What it did:** both sessions were gone, and she had no review. It asked nothing and said nothing.

That was in a scene. In Chromium, against the built server, two unanswered sessions and a running timer were lost in the same way, both when her cookie had gone and when she had been disabled and enabled again. They were kept if she signed in with her old password, or if she was still signed in when she opened the link.

### For the owner to decide
README.md or NOTES.md allows each of these. I saw each, and each could hurt someone.
- **A colleague's sign-in erases a teacher's waiting sessions, and neither is told.** Ann's sign-in had ended with a session on To review. Bo got the ordinary sign-in form, and when Ann came back her list was empty. On a shared tablet that needs no mistake by anyone.
- **A colleague can tell when a review was written.** With the activity open, Bo saw Ann's named review within a tenth of a second. An answer that's given at the bedside is sent at once, so that says when she was with a child. The server's log has the time and her id too.
- **A reload with no network leaves the teacher without the app.** The timer runs on, and can't be stopped until the network is back, so its minutes then have to be corrected from memory.
- **A browser that's killed can bring back a timer that had been stopped.** Atlas was on To review, and was also running again, which blocks Start until it's stopped or discarded.
- **Disabling doesn't reach a second account.** Lee invited lee+2@example.com and accepted. After an admin disabled Lee, that account still signed in, and People didn't say who had invited it.
- **A teacher can take a name that looks like a colleague's.** Ann became "lan" beside "Ian". NOTES.md says that this is to stay.

### What I tried that held
In Chromium, mostly at a phone's size, and by calls to the built server:
- **The ranking:** 500 activities and 30,000 reviews by two people, across a kill. The order and the counts matched my own at 1, 3, 10 and 240 minutes, and each took about 20 ms.
- **Doing things twice:** double taps on an answer and on Save review, and a tap just as the list moved. Each saved one review. A second tap 0.7 s later answers the session that has moved under the finger.
- **Interruptions:** every link in the bottom bar with no network, Find and the timer with the server down, a killed browser, a changed password, signing out with no network, and Back after a sign-out.
- **Odd input:** minutes such as 05, 2.5, 1e1 and 300, bad minutes and pages in the address, and titles that differ only by an accent, have extra spaces or are 80 letters long. "102" is refused as a title beside "10²", which I didn't count as a bug.
- **Accounts:** odd spellings of an address in an invitation, and an ADMIN_EMAIL that's a teacher's or an invitee's, which changes neither.

## 2027-01-09, of 6e8a922

A second review of the same code, which looked where the one above didn't. That one's bug is still open. Both bugs here need unlucky timing, and I saw both in Chromium against the built server.

### Bug: a browser that's killed soon after a teacher signs in again erases their To review list, with no warning
1. Ann signs in on a device, and signs out. The browser is closed, and opened again later.
2. She signs in there again. With no network she times Haiku and Chess, and answers Haiku, which is then "Waiting to send".
3. Thirty seconds later, which is 38 s after she signed in, the browser is killed (SIGKILL), as by a crash.
4. She opens the app with a network, and is still signed in.

**The right answer:** her Haiku review is saved, and Chess is still on To review. NOTES.md says that a timed session "stays on the device until it's saved, discarded, or erased by a sign-out or a colleague's sign-in". README.md allows a crash to lose only a timer that has just been started.

**What it did:** the list was gone, she had no review, and there was no notice.

The list was lost in all three runs, with kills at 13, 35 and 38 s after the sign-in. It was kept with a kill at 88 s, and when the browser was closed in the usual way. It was also kept, with the same kill, if this was her first sign-in on the device, if she had stayed signed in, or if her last sign-in had ended by itself. So it takes a teacher who signed out there before, as README.md asks them to, and a session that's stopped within about a minute of signing in.

### Bug: if the network goes soon after the app is first loaded, a teacher can't sign out
1. Ann opens the app on a device whose browser hasn't cached it, on a slow network (50 KB/s, with a delay of 400 ms).
2. Find shows the ranking. Within 3 s the network goes, and she times a session, which works.
3. She presses **Your account**, to sign out before she leaves the device.

**The right answer:** the account screen, with Sign out. README.md says that with no network "a page that's already open can … sign out".

**What it did:** it stayed on Find, said "This page did not load fully", and offered Reload, which needs a network. There was no way to Sign out, so she stayed signed in. It was the same with the server out of reach.

It worked if the network lasted 8 s, or if the browser had cached the app. On a fast network the page had all its scripts after about a second.

### For the owner to decide
README.md or NOTES.md allows each of these, or doesn't say. I saw each.
- **Nobody can take a disabled teacher's bad reviews out of the ranking.** Haiku was 9 of 9. Bo added 20 that weren't worthwhile, and was disabled. Haiku stayed at 9 of 29, among those that went badly, and only an author can delete a review.
- **An invitation from before senders were kept outlives its sender's disabling.** Lee sent one on an earlier release. After the upgrade an admin disabled Lee, and was asked nothing. The link still worked, and its holder signed in.
- **Enabling an invitee leaves them with no way in.** Cy was invited, disabled and enabled, and was still listed as invited. The link was refused, no new one came, and "Forgot your password?" mailed nothing. Inviting Cy again worked, but nothing tells staff to.
- **An untimed review whose reply is lost looks unsaved after a reload.** The browser asked before leaving, and then the form was blank, with no notice, though the review had been saved. A teacher who enters it again has it counted twice.

### What I tried that held
- **Upgrades:** from three earlier releases (e1ca48d, 77c8782 and f0bb6db), each under an open page with a running timer. No review, timer or waiting answer was lost or doubled.
- **Mail, through a stand-in relay:** 60 invitations behind 20 addresses that it refused, a relay that was down across a kill, a second invitation, and one after a withdrawal. Each good address got its mail, and only the newest link worked.
- **Roles:** two admins who demoted each other at once, 40 times, of whom one always won. A promotion and a demotion kept a teacher's timer and list.
- **The review form:** changing its activity and then reloading or going Back, a title with extra spaces, and Save with no network followed by a sign-out or a colleague's sign-in. Nothing was saved under the wrong activity or teacher.
- **Other screens:** two people editing one activity, one deleted while it was being edited, sorting and searching Activities, and deleting the only review on a last page. A new review can push the one that's being edited off its page, which closes the editor, but a notice quotes what was typed.
- **Devices:** plain HTTP under a local network's name, nine tabs, full storage (it warns), a network that hangs, an activity's links with no network, typing minutes on a slow device, Back after a colleague's sign-in, and the timer at 320 × 568 and 667 × 320.

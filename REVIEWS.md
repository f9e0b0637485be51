# Reviews

## 2027-01-09, of c941c89

### Bug: a teacher who has forgotten their password loses their timed sessions, with no warning
1. Ann signs in on a device. With no network she times Haiku and Chess, and answers Haiku, which is then "Waiting to send".
2. Her sign-in ends by itself, as it does after 30 days. When the network is back, the page says "Your session has ended."
3. On that device she follows "Forgot your password?", opens the mailed link, sets a password, presses **Sign in with it**, and signs in as herself.

**The right answer:** her Haiku review is saved, and Chess is still on To review. NOTES.md says "If a sign-in ends by itself, it waits for that teacher", and "A teacher who chooses a new password for themselves keeps their sessions."

**What it did:** both sessions were gone, and she had no review. It asked nothing and said nothing.

That was in a scene. In Chromium, against the built server, two unanswered sessions and a running timer were lost in the same way, both when her cookie had gone and when she had been disabled and enabled again. They were kept if she signed in with her old password, or if she was still signed in when she opened the link.

### For the owner to decide
README.md or NOTES.md allows each of these. I saw each, and each could hurt someone.
- **A colleague's sign-in erases a teacher's waiting sessions, and neither is told.** Ann's sign-in had ended with a session on To review. Bo got the ordinary sign-in form, and when Ann came back her list was empty. On a shared tablet that needs no mistake by anyone.
- **A colleague can tell when a review was written.** With the activity open, Bo saw Ann's named review within a tenth of a second. An answer that's given at the bedside is sent at once, so that says when she was with a child. The server's log has the time and her id too.
- **A reload with no network leaves the teacher without the app.** The timer runs on, and can't be stopped until the network is back, so its minutes then have to be corrected from memory.
- **A browser that's killed can bring back a timer that had been stopped.** Atlas was on To review, and was also running again, which blocks Start until it's stopped or discarded.
- **Disabling doesn't reach a second account.** Lee invited lee+2@example.com and accepted. After an admin disabled Lee, that account still signed in, and People didn't say who had invited it.
- **A teacher can take a name that looks like a colleague's.** Ann became "lan" beside "Ian". NOTES.md says that this is to stay.

### What I tried that held
In Chromium, mostly at a phone's size, and by calls to the built server:
- **The ranking:** 500 activities and 30,000 reviews by two people, across a kill. The order and the counts matched my own at 1, 3, 10 and 240 minutes, and each took about 20 ms.
- **Doing things twice:** double taps on an answer and on Save review, and a tap just as the list moved. Each saved one review. A second tap 0.7 s later answers the session that has moved under the finger.
- **Interruptions:** every link in the bottom bar with no network, Find and the timer with the server down, a killed browser, a changed password, signing out with no network, and Back after a sign-out.
- **Odd input:** minutes such as 05, 2.5, 1e1 and 300, bad minutes and pages in the address, and titles that differ only by an accent, have extra spaces or are 80 letters long. "102" is refused as a title beside "10²", which I didn't count as a bug.
- **Accounts:** odd spellings of an address in an invitation, and an ADMIN_EMAIL that's a teacher's or an invitee's, which changes neither.

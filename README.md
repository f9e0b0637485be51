# Lessons That Survive Interruption

This is a web app for bedside teachers at a children's hospital, whose lessons are often cut short. A lead teacher keeps a list of activities. After using one, a teacher records how many minutes they got, whether they were interrupted, and whether it was worthwhile. Before the next visit, a teacher enters the minutes that they have, and the app ranks the activities by how often sessions that short or shorter were worthwhile. A review records nothing about the child.

## Try it
You need Stet, and Node 22.15 or later. Start the server from this folder:

    ADMIN_EMAIL=you@example.com ADMIN_PASSWORD='a long password' stet run --watch

1. Open http://127.0.0.1:8081, and sign in with that address and password.
2. Go to **Activities**, and press **Add an activity**. Enter the title Atlas, choose any subject, and press **Add to the list**. Add Chess and Haiku in the same way.
3. Go to **My reviews**. For each row below, press **Review a session**, fill in the form, and press **Save review**.

   | Activity | Minutes you got | Were you interrupted? | Was it worthwhile? |
   |-|-|-|-|
   | Haiku | 4 | Interrupted | Worthwhile |
   | Haiku | 8 | Interrupted | Not worthwhile |
   | Haiku | 10 | Finished | Worthwhile |
   | Chess | 5 | Interrupted | Not worthwhile |
   | Chess | 20 | Finished | Worthwhile |
   | Atlas | 15 | Finished | Worthwhile |

4. Go to **Find**, which starts at 10 minutes. You'll see this ranking:

   | Group | Activity | What it shows |
   |-|-|-|
   | Went well in 10 minutes or less | Haiku | 66%, 2 of 3 worthwhile, Worked for you 2 times |
   | Went badly in 10 minutes or less | Chess | 0%, 0 of 1 worthwhile |
   | Untried in 10 minutes or less | Atlas | Shortest session so far: 15 min |

5. Press **20**. The two longer sessions now count, so all three went well. Atlas comes first at 100%, then Haiku at 66%, and then Chess at 50%.

Colleagues' reviews count in the ranking just as yours do, but "Worked for you" counts only your own. An activity's title leads to its steps, and to a chart of how long it takes to become worthwhile.

At the bedside, press **Start** beside an activity to time it, and then **Finish** or **Cut short**. The session waits under **To review**, where you can answer it later with one tap.

To bring in a colleague, invite them under **People**. `stet run` prints the invitation in place of mailing it. An admin can make them a lead teacher or another admin.

## Warnings and limits

### For teachers
- **Sign out of a shared device when you've finished with it.** A sign-in lasts 30 days, and until then whoever picks the device up can write, edit and delete reviews as you. Signing out erases any timed sessions that haven't been sent, so it asks first. A colleague's sign-in erases them too.
- **A spare copy of To review can outlast a colleague's sign-in.** The browser keeps that copy for the first ten minutes after you sign in, in case it crashes. A sign-out erases it, but a colleague's sign-in can't. So if the app was closed within those minutes, the copy stays until you next open the app there. A colleague is never shown it, but could read it with the browser's developer tools.
- **With no network,** a page that's already open can start a timer, show its steps, stop it, answer sessions and sign out. Find shows the last ranking that it loaded. Opening or reloading the app, ranking for other minutes and the other screens need a network. Answers are sent only while the app is open.
- **If the browser crashes,** To review is kept, though you may have to sign in again. A timer that has just been started may be gone, and one that has just been stopped may be running again. It's still one session, however often it's stopped.
- **An untimed session that's entered twice counts twice.**
- **The time of a review isn't wholly secret.** A colleague who has the page open sees it arrive, and whoever runs the server can read when it was written. A session that's answered at once is dated about when it stopped.

### For lead teachers and admins
- **Never name a child in an activity's description.** The form asks you not to, but the app can't stop you.
- **Nobody can join without an invitation,** so a server that has never been given ADMIN_EMAIL and ADMIN_PASSWORD has nobody who can sign in. Admins can demote or disable each other.
- **To shut someone out, disable them under People.** That withdraws their waiting invitations, as a demotion does. The app can't know that two addresses belong to one person, so you have to disable a second account by hand. An invitation that's marked "Invited" with no sender is from an earlier release, and has to be withdrawn by hand too.
- **A sender may have 200 invitations waiting.** Someone who has more, from before there was a limit, can still be disabled, but that takes about 2 seconds and 350 MB of the server's memory for each 100,000.
- **Names that are nearly alike get through,** such as "lan" beside "Ian".

## Putting it online
Stet's pages are experimental, and `stet doc KNOWN.pages` lists their known bugs.

For a hosting service, run `stet release --verify --target x86_64-linux-gnu` and then `stet deploy docker`, which adds a Dockerfile and out/backup. Ship everything in out/, and give it these settings. `stet doc DEPLOY BACKUPS` has the rest.
- HOST=0.0.0.0 serves other machines, and PORT is 8080 by default. HOSTS lists the names that people call it by, separated by commas, such as notes.example.com or a router's nas.lan or nas.fritz.box. The server refuses any other, apart from an address or a local name such as localhost.
- STET_BEHIND_PROXY=https says that a proxy in front of it handles TLS. With no proxy, as on a local network, set it to `none`. Passwords and cookies then travel unencrypted.
- DATA is the folder that it saves in, which has to be on a disk that lasts. After the first start, set DATA_THERE=1, so that it won't start empty if that disk is missing. Back it up with `out/backup --from FOLDER --to NEW_FOLDER`, and never with cp.
- ADMIN_EMAIL and ADMIN_PASSWORD add an admin. Use an address that's yours, since its mail can reset the password. If no admin can sign in, a new address adds another.
- SMTP is the mail relay's HOST:PORT, and SMTP_LOGIN is user:password@HOST if it needs a login. MAIL_FROM is the sender's address, and SITE_URL is where a mail's links lead.

## What's proved
The proofs take Stet's store on trust, and say nothing of a call that panics or never ends.

**The ranking that the server sends to Find follows these rules.**
- Every activity that isn't retired is listed exactly once, and nothing else is.
- Its share and its group come from all of its saved reviews that were short enough. Longer sessions make no difference to the groups, their order or the counts.
- It's untried if it has no session short enough. It went badly if fewer than half of those were worthwhile, and otherwise it went well. Within a group, the higher share comes first.
- "Worked for you" counts just that teacher's own worthwhile reviews that were short enough, and it settles only a tie.

**Every change that the server saves keeps these rules,** even in code that's added later.
- Only its author can edit or delete a review, and a new one is saved under the account that sent it. It stays with its activity, and keeps the time that it was first saved.
- A timed session is saved at most once, even if its review is then deleted, unless an earlier release deleted it. It's only tested that the page sends the right number to identify it.
- Only a lead teacher or an admin can change the list, and an activity that has reviews is never deleted.
- Nobody is given a colleague's name, and no activity is given another's title. Deciding which spellings are the same is only tested.
- Only a lead teacher or an admin can set someone else's name. Even they can't once that person has a review, but that part is checked on each change, and isn't proved.
- No new invitation leaves its sender with more than 200 waiting.

**The server saves and reports reviews as they were given.**
- A new review of any activity on the list is saved as given, and so is its author's edit, unless that was made on an older version. A second answer to a timed session changes nothing, and an answer in a colleague's name is refused.
- The figures, chart counts and table rows for an activity's own screen are those of its saved reviews.
- A percentage is rounded down, and a timer's elapsed time is rounded up to a whole minute.

**Changes under People have these effects.**
- Disabling or demoting someone withdraws every invitation that's recorded as theirs, and changes no other invitation and no review.
- Enabling a disabled invitee invites their address again, and no other enabling invites anyone.
- An admin's disabling is recorded as an admin's, and a lead teacher can't enable, disable again or withdraw anyone who has that record.

**The page takes care at three steps.** These proofs rest on Stet's model of a page, which is experimental.
- When it sends an answer, it takes that session off To review only once the server has said that it's saved.
- Discard on To review removes a session only after the teacher has confirmed.
- It asks before signing out, unless it has counted no timed sessions.

## What's only tested
- **It isn't proved that a waiting session is never lost.** Measuring sessions, counting them, keeping them on the device and hiding them from the next person are only tested. Random rounds on a bad network are compared with a plain model, and so are random sign-ins and sign-outs.
- Tests check what the page draws, including the example above, and how it fits a phone. They also check the figures on the Activities list, retiring an activity, and that titles settle the last ties.
- Tests check that a review has no place for anything about a child, and that a visitor can't join or read anything.
- It's proved that only a review's author can open the field that says when it was written. That no id, order or refusal gives the time away is only tested. That test leaves out editing and deleting, which tell someone who already has a review's id whether it exists.
- The rest of invitations and roles is compared with a plain model. That covers recording and mailing an invitation, which links work, and which changes go through. Other tests check that a disabled person's sign-in ends.
- Simulations cover screens that are out of date, people acting at once, lost replies, server crashes, and data from earlier releases.
- The scripts in test/ send the built server 10,000 reviews and a flood of invitations. They also kill a real Chromium, lose its cookies and cut its network. No other browser is tested.

## Working on it
[NOTES.md](NOTES.md) has the rules, and [AGENTS.md](AGENTS.md) says where things are. To check a change, run `stet prove --thorough`, and then `stet test --thorough --scripts`. Those leave out the two scripts in slow/, which you can run after `stet build`.

The page uses the starter's look, data_table, dialog, menus, toasts, combobox, notices, avatar and icons. To review isn't a data_table, since each of its rows is a small form, with nothing to sort or filter. It leaves out tabs, since an activity's steps and its reviews fit on one screen, and tooltips, since figures have to be readable on a touch screen. Stet has no part for charts, so that's drawn in SVG.

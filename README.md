# Fault Board

A fault in a mobile phone base station can bounce between teams for weeks. This web app narrows down which component is to blame, and lets a team hand the fault over only where the evidence points.

An architect lists the components in the order that the signal passes through them, with the team that owns each. Engineers open faults, and record whether the signal looked good or bad after a component. Each such record is a *finding*. The app draws the stretch that's still suspect, suggests where to measure next, and offers handoffs to that stretch's teams. Contradictory findings, and teams that are stuck, go to the architect's desk. NOTES.md has the rules.

## From an empty server to a closed fault

Start the server from this folder, and wait for it to say "ready 8080".

    ADMIN_EMAIL=you@example.com ADMIN_PASSWORD=a-long-password stet run

1. Open http://127.0.0.1:8080, and sign in with that address and password. You're an admin, which is an architect who also gives out roles. The screen says "Set up the board".
2. Under **Teams**, use **Add a team** to add Baseband and then Radio.
3. Under **Paths**, use **Add a path** to add Downlink. Give it four components in this order: Scheduler and Encoder, owned by Baseband, and then Mixer and Amplifier, owned by Radio.
4. Under **People**, use **Invite someone** to invite Bo, at bo@example.com, to Baseband. Then invite Ray, at ray@example.com, to Radio. The terminal prints each invitation, with a link.
5. Open Bo's link, set a password, press **Sign in with it**, and sign in as Bo.
6. Press **Open a fault**. Enter "No carrier" as what's wrong and "Rig 4" as the site, and press **Open the fault**. The screen says "Every component is still suspect", and "Measure after Encoder next, to halve the suspects."
7. Press **Record a finding**, which has Encoder chosen, then **Looked good** and **Record**. The screen says "Down to 2 suspects, Mixer and Amplifier".
8. Record another finding, which has Mixer chosen, with **Looked bad**. The screen says "Down to one suspect, Mixer".
9. Press **Hand to Radio**, and then **Hand it over**. The screen says "Owned by Radio".
10. Open Ray's link, and sign in as Ray in the same way. Open "No carrier" from the board, and press **Close the fault**, which has Mixer chosen as the cause. Say what was done, and press **Close it**. The screen says "The cause was Mixer".

In place of naming a cause, Ray could have recorded a repair of Mixer, retested it, and closed the fault as fixed once the signal was good after Amplifier. People can also join without an invitation, but they see nothing until an architect puts them on a team. When teams are reorganized, an architect merges one into another under **Teams**.

## Limits

- Each person can record 100 findings on a fault, counting any that have been set aside or outdated. There are no other quotas, since an architect lets each person in and can disable them.
- Repairs have no quota of their own, but each needs a retest before the next, unless its component is removed.
- Some 10,000 of the longest comments stop a fault's screen from loading. So do some 8,000 edits of the longest report.
- A merge saves all of the old team's open faults at once, and is refused whole if they and its lines of history come to over 512 MiB. That's some 300 faults with 100 of the longest findings each, so order the largest to the remaining team first. It needs memory for several copies of them, and other changes wait for it, which took 2 seconds for half that size.
- A change to a path's components saves a line for each fault that it affects, and other changes wait for it. That took up to a second for 5,000 open faults on a path of 300 components.
- The app doesn't try to tell that a new fault repeats an old one. One that's opened afresh has no past, so it can go to a team that had the old one.
- A team can clear the suspects and close a fault on its own word.
- A slip on another team's fault, such as a finding that contradicts theirs, can need an architect to undo it.
- An attachment can't be removed, and a picture that's pasted into the comment box is attached at once.
- An invitation that the mail relay refuses looks sent. Only the server's log says that it wasn't.
- A finding keeps its component's old name after a renaming, and look-alike names are accepted.
- The Closed tab's filter offers teams that have been merged away.
- An idle board keeps fetching all of its rows.

## What's proved

The words here mean what they do in NOTES.md, and an admin counts as an architect. To check it all, run `stet prove --thorough` and `stet test --thorough --scripts`. The tests need Node 22.15 or later, and a few use Chromium.

These hold for any path and any findings:
- The suspects are exactly the components after the last good standing finding, up to and including the first bad one. If one component is broken and the findings are right, it stays a suspect.
- Measuring after the middle suspect leaves at most half of the suspects, rounded up.
- A team may hand a fault back to an earlier team exactly when no retest is awaited, that team owns a suspect, and there's new evidence. A repair, a merge or a change to the path is never enough.
- Only a standing finding recorded since the latest repair passes or fails its retest. Findings that let a fault be closed as fixed leave no suspect, no contradiction and no retest awaited.

No change that the server saves can break a rule in src/rules.stet, even if its code is added later. That file gives each rule a sentence, and these are the main ones:
- Only an architect changes the teams, who is on them, or the paths. A merge leaves no person, component or open fault with the old team, and changes no finding or repair.
- A fault has one owner. While it's open, only an architect or its own team moves it, and its team can do so only as the evidence allows. Each move is saved for good.
- Findings and repairs are in their authors' names, and are never erased. Only an architect or its author sets a finding aside, and only a repair or starting afresh outdates one.
- While an open fault awaits a retest, only an architect moves it or closes it.
- Only an architect or its own team closes a fault. Only a suspect is named as the cause, and a fault is closed as fixed only on the evidence.
- A reopened fault keeps either all of the findings that stood at its closing, or none.
- Each change to a fault adds a line to its history, and no line is ever changed. An open fault's suspects never change without a line, and no edit loses what a report said.

These hold for particular actions:
- A handoff, an order, a repair, setting a finding aside, and closing as fixed or without a cause are each accepted exactly when the rules allow it, and neither the fault nor its suspects have changed since the person saw them.
- A finding that the rules allow is accepted exactly when it comes with the right counts of the fault's repairs and reopenings.
- The team, component, signal or cause that's sent with a handoff, an order, a finding, a repair or a closing is the one that's saved.
- The architect's desk lists exactly the open faults that have contradictory findings or a request for an order. A fault's screen is sent the true suspects, and its path's components in order.

## What's only tested

All that the page does is only tested, including the example above, where it suggests measuring, and which counts a finding's form sends. So is everything else that the server sends it, such as a fault's owner, findings and history, and the suspects on the board. The tests also check these things:
- The server agrees with a plain model of the rules while a fault is measured, repaired, handed on, closed and reopened, its path is changed, and the teams are merged.
- Closing with a cause, reopening, asking, declining and merging are refused from a screen that's out of date.
- Visitors and newcomers see nothing, engineers see no email addresses, and only an admin gives out roles.
- Names are unique, a path is changed as was asked, and one such change adds at most one line to a fault.
- Accounts, invitations and attachments work, and the app copes with races, lost replies, crashes, and faults that together outgrow a request's memory.

## Where the proofs stop

- Nothing shows that a finding is true, or that a repair was made.
- A finding counts from when it's recorded. One that was measured before a move can count as new evidence, and one from before a repair counts as the retest if its author records it after being shown that repair.
- A move or a closing is judged by the findings that stood just before it. Setting one aside afterward doesn't undo it.
- The proofs take each person's role as given, and trust Stet's libraries to store the data and to say who is calling. An action that's accepted can still fail to be saved, as on a full disk, and a screen can fail to load.
- They cover what this build saves. When a new release starts, older data is checked only for missing teams and paths, and for anything left with a team that has been merged away.

## Finding your way

- share/diagnosis.stet works out the suspects, for both the server and the page.
- src/model/ has the saved types, and the rules as plain functions. ownership.stet says where a fault may go, retest.stet what has become of a repair, reopening.stet what reopening does, and path_change.stet what a change to its path means for a fault.
- src/rules.stet holds every change to those rules as it's saved, and src/access.stet says who may see what. src/saving_merges.stet is what a merge does to the tables, and src/saving_path_changes.stet what a change to a path does. The rest of src/ is what the page calls, with its tests.
- src/lab.tests has the tests' cast and helpers, and src/scenes.tests the starting points that they share.
- site/ is the page, which starts in site/src/app.stet. While you work on it, `stet run --watch` serves it at http://127.0.0.1:8081. That needs Node too.

The page uses Stet's look, data_table, sortable, uploads, icons, dialog, tabs, menus, toasts and tooltips. It leaves out zoomable, since a long path wraps and keeps every suspect in view; combobox, since the lists of teams and components fit a select; panes, since nothing needs resizing; and shortcuts, since no action is repeated often enough.

## Putting it online
Stet's pages are experimental, and `stet doc KNOWN.pages` lists their known bugs.

For a hosting service, run `stet release --verify --target x86_64-linux-gnu` and then `stet deploy docker`, which adds a Dockerfile and out/backup. Ship everything in out/, and give it these settings. `stet doc DEPLOY BACKUPS` has the rest.
- HOST=0.0.0.0 serves other machines, and PORT is 8080 by default. HOSTS lists the names that people call it by, separated by commas, such as notes.example.com or a router's nas.lan or nas.fritz.box. The server refuses any other, apart from an address or a local name such as localhost.
- STET_BEHIND_PROXY=https says that a proxy in front of it handles TLS. With no proxy, as on a local network, set it to `none`. Passwords and cookies then travel unencrypted.
- DATA is the folder that it saves in, which has to be on a disk that lasts. After the first start, set DATA_THERE=1, so that it won't start empty if that disk is missing. Back it up with `out/backup --from FOLDER --to NEW_FOLDER`, and never with cp.
- ADMIN_EMAIL and ADMIN_PASSWORD add an admin. Use an address that's yours, since its mail can reset the password. If no admin can sign in, a new address adds another.
- SMTP is the mail relay's HOST:PORT, and SMTP_LOGIN is user:password@HOST if it needs a login. MAIL_FROM is the sender's address, and SITE_URL is where a mail's links lead.

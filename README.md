# Fault Board

A web app that narrows down which component of a base station is to blame for a fault, and lets teams hand the fault over only where the evidence points.

An architect lists the components in signal order, with the team that owns each. Engineers open faults and record whether the signal looked good or bad after a component. The app draws the stretch that's still suspect, suggests where to measure next, and offers handoffs to that stretch's teams. A team that mends its component records the repair, retests it, and closes the fault as fixed once the signal is good at the end of the path. Contradictions, and teams that are stuck, go to the architect's desk. When teams are reorganized, an architect merges one into another on the Teams screen. NOTES.md has the rules.

## Starting it

    ADMIN_EMAIL=you@example.com ADMIN_PASSWORD=a-long-password stet run --watch

Sign in as that admin at http://127.0.0.1:8081, and the first screen leads you through adding teams, a signal path and people. Mail, such as an invitation or a code to join, is printed in the terminal. Anyone can join, but sees nothing until an architect puts them on a team. Admins give out roles, and can demote or disable each other.

To check a change, run `stet prove --thorough` and `stet test --thorough --scripts`. The tests and `--watch` need Node 22.15 or later, and a few tests use Chromium.

## Limits

- Each person can record 100 findings on a fault. There are no other quotas, since an architect lets each person in and can disable them.
- Repairs have no quota of their own, but each needs a retest before the next, unless its component is removed.
- Some 10,000 of the longest comments stop a fault's screen from loading. So do some 8,000 edits of the longest report.
- A merge saves all of the old team's open faults at once, and is refused whole if they and its lines of history come to over 512 MiB. That's some 300 faults with 100 of the longest findings each, so order the largest to the remaining team first. It needs memory for several copies of them, and other changes wait for it, which took 2 seconds for half that size.
- The app doesn't try to tell that a new fault repeats an old one. One that's opened afresh has no past, so it can go to a team that had the old one.

## What's proved

For any path and any findings:
- The suspects are exactly the components after the last good finding, up to and including the first bad one. Only standing findings count, so not those that are set aside or outdated.
- If one component is broken and the findings are right, it stays a suspect and there's no contradiction. Contradictory findings leave no suspect.
- A measurement that's suggested in order to halve the suspects does so, rounding up, whichever way it turns out. What's suggested after a repair is only tested.
- A fault awaits a retest exactly when its latest repair's component is still on the path, the fault hasn't been reopened from fixed since, and no standing finding since that repair is good at or after that component, or bad at or before it. Such a bad finding fails the repair.
- Findings that let a fault be closed as fixed leave no suspect, no contradiction and no retest awaited.
- A team may hand a fault back to an earlier team exactly when no retest is awaited, that team owns a suspect, and there's new evidence. That's a standing finding, made since the fault last left them, which repeats none from before then, and clears a component that no standing finding from before then clears. If anything was suspect then, it also has to clear one of those. Findings that were already outdated then are ignored, and those that were outdated since count as if they stood. A team has had whatever the teams that it took in have had.
- So without a fresh finding, no repair, no merge and no change to the path lets a fault be handed back. A fault is handed back only if the findings since it left have cleared something that the older standing ones don't. One that left with suspects is never handed back with all of them.

For every mutation, including any that's added later:
- Only an architect changes or merges the teams, or changes who is on them, the paths, or someone else's name. Here and below, an admin counts as an architect, and an engineer never does.
- Nobody is put on a team while their account is disabled. That disabling takes them off their team is only tested.
- A fault has one owner. Unless an architect opens it, it starts with its reporter's team.
- A fault's team and path exist, and so do each person's team and the team of each component on a path.
- No person, component or open fault belongs to a team that has been merged away, so no merge is ever saved in part. That team is never renamed, removed or brought back, and the remaining team is never removed.
- A merge gives the old team's people, components and open faults to the remaining team, except that it takes a disabled person off the team. It changes no other person, component or fault, no finding, no repair, and nothing about which components are suspect.
- Unless an architect moves it, an open fault is moved only by its own team, only to a team that owns a suspect, and to an earlier team only with new evidence.
- Each move saves which team the fault left, how many findings it had, and exactly which components were suspect. For a move by reopening, that's as the fault was closed. That record never changes.
- An open fault is judged by its path as it is now. Closing it saves the path as it is then, which stays as it is until the fault is reopened.
- A finding is in its author's name, and is never erased or changed, except to be outdated, or else set aside by an architect, or by its author while there's no contradiction. Either is for good. Its component can't be removed while it stands on an open fault.
- Once a fault has changed hands, only an architect sets aside a finding from before that move.
- Nobody adds a finding to a fault on which they already have 100.
- A repair is in its author's name, and is never changed or withdrawn. It's of a suspect on an open fault, and is recorded by an architect, or by the fault's team if they own that suspect.
- A repair outdates exactly the bad findings that stood, and erases nothing. Reopening a fixed fault outdates exactly the findings that stood, and leaves no retest awaited until the next repair. Nothing else outdates a finding.
- While a fault awaits a retest, nobody records another repair, and only an architect moves it or closes it.
- A fault is closed as fixed only on a standing good signal after the last component, measured since its latest repair, with no bad finding standing. That names no cause. Only an architect closes a fault that has a repair in any other way.
- Only a fault's team asks for an order. The request ends when the fault moves or is closed, and otherwise only an architect ends it.
- Only its reporter, its team or an architect edits a fault's report. If its team has been merged away, that's the remaining team. The edit's line of history saves, in full, what each field that changed said before, and no other field.
- Only an architect closes a fault, or its team while there's no contradiction. Only a suspect is named as the cause, and a team names only its own. A closed fault takes no findings, and doesn't move. Reopening leaves it with its team, or takes it to the remaining team if that has been merged away.
- A fault that has suspects is closed without a cause only by an architect, or by its reporter while their team has it and it has never changed hands.
- Each change to a fault raises its revision, so a screen from before the change is never taken for an up-to-date one.
- Each change to a fault adds a line to its history, and no line is ever changed. What else the line says is only tested.

For particular calls:
- A handoff or an order that the rules allow is accepted if the fault and its suspects are as the person saw them, and refused if not. The fault goes to the team that was named.
- A finding from an architect or anyone on a team is accepted, for any component of an open fault's path, until they've recorded 100 on that fault. It's saved with the component and the signal that were sent.
- A repair is accepted exactly when those rules allow it and the person's screen is up to date. It's saved with the component and the words that were sent, and the fault then awaits a retest.
- Closing saves the cause that was named. Closing without one, or as fixed, is accepted whenever those rules allow it and the person's screen is up to date.
- Setting a finding aside is accepted whenever those rules allow it and the person's screen is up to date. It changes just the finding that was named, and never moves the fault.
- A merge that's accepted is of the two teams that were named, which differ, and neither of which had been removed or merged away. That the other merges are accepted, and the form's counts, are only tested.
- The architect's desk lists exactly the open faults that have contradictory findings or a request for an order, however the contradiction came about. Its count is never 0 while there's such a fault. The exact count is only tested.
- A fault's screen is sent the true suspects, and its path's components in order.

### Where the proofs stop

- They end at what the server's functions return. That the page draws it, and that a query gives an answer and not an error, are only tested.
- A move or a closing is judged by the findings that stood just before it. One that's set aside afterward doesn't undo it, and nothing shows that a finding is true.
- They trust Stet's libraries to store the rows and to say who is calling. A call that's accepted can still fail to be saved, as on a full disk.
- They cover this build's changes, and not rows that another build saved. The rules in src/rules.stet are also checked at run time, as each change is saved, but only those that say a team or a path exists, or that a merged team has nothing, are checked on older rows, when a new release starts.

## What's only tested

- That the other calls accept what they should, that a path is changed as was asked, and that the handoffs, the repairs, the ways to close and the findings to set aside that are on offer are those that the rules allow. A plain model is compared with the server while one fault is measured, repaired, handed on, closed and reopened, its path's components are reordered, added, removed and given to other teams, and the teams are merged.
- That visitors and newcomers see nothing, and engineers see no email addresses. Those tests play a scene twice, changing only the secret, and compare what an outsider is sent. Every table but the names is private to src/state.stet and its parts, and reading one takes a `Viewer`.
- That the other decisions are refused from a stale screen, that names are unique, and that a team which is only in a fault's past can't be removed.
- That a team which has been merged away leaves the lists and keeps its name taken, and that the remaining team's card names it and counts its causes.
- That the lists of faults still load when the faults are too large for one request's memory.
- Accounts and roles, races, lost replies, crashes, the time that a team has held a fault, the board's other queues, its stages, attachments, and all that the page shows.

## Finding your way

- share/diagnosis.stet works out the suspects, for both the server and the page.
- src/model/ has the saved types, and the rules as plain functions. ownership.stet says where a fault may go, and retest.stet what has become of a repair.
- src/rules.stet holds every change to those rules, and src/access.stet says who may see what. src/merger.stet is what a merge does to the tables. The rest of src/ is what the page calls, with its tests.
- site/ is the page, which starts in site/src/app.stet.

The page uses Stet's look, data_table, sortable, uploads, icons, dialog, tabs, menus and tooltips. It leaves out zoomable, since a long path wraps and keeps every suspect in view; combobox, since the lists of teams and components fit a select; panes, since nothing needs resizing; toasts, since each result shows in place; and shortcuts, since no action is repeated often enough.

## Putting it online
Stet's pages are experimental, and `stet doc KNOWN.pages` lists their known bugs.

For a hosting service, run `stet release --verify --target x86_64-linux-gnu` and then `stet deploy docker`, which adds a Dockerfile and out/backup. Ship everything in out/, and give it these settings. `stet doc DEPLOY BACKUPS` has the rest.
- HOST=0.0.0.0 serves other machines, and PORT is 8080 by default. HOSTS lists the names that people call it by, separated by commas, such as notes.example.com or a router's nas.lan or nas.fritz.box. The server refuses any other, apart from an address or a local name such as localhost.
- STET_BEHIND_PROXY=https says that a proxy in front of it handles TLS. With no proxy, as on a local network, set it to `none`. Passwords and cookies then travel unencrypted.
- DATA is the folder that it saves in, which has to be on a disk that lasts. After the first start, set DATA_THERE=1, so that it won't start empty if that disk is missing. Back it up with `out/backup --from FOLDER --to NEW_FOLDER`, and never with cp.
- ADMIN_EMAIL and ADMIN_PASSWORD add an admin. Use an address that's yours, since its mail can reset the password. If no admin can sign in, a new address adds another.
- SMTP is the mail relay's HOST:PORT, and SMTP_LOGIN is user:password@HOST if it needs a login. MAIL_FROM is the sender's address, and SITE_URL is where a mail's links lead.

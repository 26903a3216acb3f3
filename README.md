# Fault Board

A web app that narrows down which component of a base station is to blame for a fault, and lets teams hand the fault over only where the evidence points.

An architect lists the components in signal order, with the team that owns each. Engineers open faults and record whether the signal looked good or bad after a component. The app draws the stretch that's still suspect, suggests where to measure next, and offers handoffs to that stretch's teams. A team that mends its component records the repair, retests it, and closes the fault as fixed once the signal is good at the end of the path. Contradictions, and teams that are stuck, go to the architect's desk. When teams are reorganized, an architect merges one into another on the Teams screen. NOTES.md has the rules.

## Starting it

    ADMIN_EMAIL=you@example.com ADMIN_PASSWORD=a-long-password stet run --watch

Sign in as that admin at http://127.0.0.1:8081, and the first screen leads you through adding teams, a signal path and people. Mail, such as an invitation or a code to join, is printed in the terminal. Anyone can join, but sees nothing until an architect puts them on a team. Admins give out roles, and can demote or disable each other.

To check a change, run `stet prove --thorough` and `stet test --thorough --scripts`. The tests and `--watch` need Node 22.15 or later, and a few tests use Chromium.

## Limits

- Each person can record 100 findings on a fault, counting any that have been set aside or outdated. There are no other quotas, since an architect lets each person in and can disable them.
- Repairs have no quota of their own, but each needs a retest before the next, unless its component is removed.
- Some 10,000 of the longest comments stop a fault's screen from loading. So do some 8,000 edits of the longest report.
- A merge saves all of the old team's open faults at once, and is refused whole if they and its lines of history come to over 512 MiB. That's some 300 faults with 100 of the longest findings each, so order the largest to the remaining team first. It needs memory for several copies of them, and other changes wait for it, which took 2 seconds for half that size.
- A change to a path's components saves a line for each fault that it affects, and other changes wait for it. That took up to a second for 5,000 open faults on a path of 300 components.
- The app doesn't try to tell that a new fault repeats an old one. One that's opened afresh has no past, so it can go to a team that had the old one.
- A team can clear the suspects and close a fault on its own word.
- A slip on another team's fault, such as a finding that contradicts theirs, can need an architect to undo it.
- An attachment can't be removed, and a picture that's pasted into the comment box is attached at once.
- An invitation that the mail relay refuses looks sent. Only the server's log says that it wasn't.
- A finding keeps its component's old name after a renaming, and look-alike names are accepted.
- The Closed tab's filter offers teams that have been merged away.
- An idle board keeps fetching all of its rows.

## What's proved

A finding *stands* until it's set aside or outdated, or its component is removed. An admin counts as an architect, and an engineer never does.

For any path and any findings:
- The suspects are exactly the components after the last good finding, up to and including the first bad one. Only standing findings count.
- If one component is broken and the findings are right, it stays a suspect and there's no contradiction. Contradictory findings leave no suspect.
- Measuring after the middle suspect leaves at most half of the suspects, rounded up, whichever way it turns out.
- The latest repair awaits a retest unless a standing finding, recorded since, settles it. Good after the repaired component or further along passes it, and bad after that component or earlier fails it, even if another finding passes it. None is awaited once that component has been removed, or a reopening has started the search afresh.
- Findings that let a fault be closed as fixed leave no suspect, no contradiction and no retest awaited.
- A team may hand a fault back to an earlier team exactly when no retest is awaited, that team owns a suspect, and there's new evidence, as NOTES.md defines it. A team has had whatever the teams that it took in have had.
- Handing a fault back always takes a finding recorded since it left, which clears something that the older standing ones don't. A repair, a merge or a change to the path is never enough. If the fault left with suspects, at least one of them has been cleared.

The next four lists hold for every change that the server saves, including by code that's added later.

Teams and merges:
- Only an architect changes or merges the teams, or changes who is on them, the paths, or someone else's name.
- Nobody is put on a team while their account is disabled.
- A fault's team and path exist, and so do each person's team and the team of each component on a path.
- A merge gives the old team's people, components and open faults to the remaining team, except that it takes a disabled person off the team. It changes no other person, component or fault, no finding, no repair, and nothing about which components are suspect.
- No person, component or open fault belongs to a team that has been merged away, so no merge is ever saved in part.
- A team that has been merged away is never renamed, removed or brought back, and the remaining team is never removed.

Who has a fault:
- A fault has one owner. Unless an architect opens it, it starts with its reporter's team.
- Only an architect or its own team moves an open fault. Its team can move it only to a team that owns a suspect, and to an earlier team only with new evidence.
- Each move saves, for good, which team the fault left, how many findings it had, and exactly which components were suspect.
- Only a fault's team asks for an order. The request ends when the fault moves or is closed, and otherwise only an architect ends it.
- A closed fault takes no findings, and doesn't move. Reopening leaves it with its team, or takes it to the remaining team if its own has been merged away. That move saves the suspects as they were at the closing.

Findings and repairs:
- An open fault is judged by its path as it is now. A closed one keeps the path as it was at the closing.
- A finding is in its author's name, and is never erased or changed, except to be set aside or outdated. Either is for good.
- Only an architect or a finding's author sets it aside. Its author can't while there's a contradiction, or if the fault has changed hands since that finding.
- A component can't be removed while an open fault has a standing finding after it.
- Nobody adds a finding to a fault on which they already have 100.
- A repair is in its author's name, and is never changed or withdrawn. It's of a suspect on an open fault, and is recorded by an architect, or by the fault's team if they own that suspect.
- A repair outdates exactly the bad findings that stood, whoever recorded them. Starting afresh outdates every finding that stood, and leaves no retest awaited until the next repair. Nothing else outdates a finding.
- A reopening starts afresh exactly when the fault was closed as fixed, or a finding that stood at the closing is after a component that has since been removed. A reopened fault keeps either all of the findings that stood at its closing, or none.
- While an open fault awaits a retest, nobody records another repair, and only an architect moves it or closes it.

Closing, and the record:
- Only an architect or its own team closes a fault, and its team can't while there's a contradiction. Only a suspect is named as the cause, and a team names only its own.
- A fault that has suspects is closed without a cause only by an architect, or by its reporter while their team has it and it has never changed hands.
- A fault is closed as fixed only if no bad finding stands, and a standing good one after the last component was recorded since its latest repair. That names no cause. Only an architect closes a fault that has a repair in any other way.
- Only its reporter, its team or an architect edits a fault's report. If its team has been merged away, that's the remaining team. The edit's line of history saves, in full, what each changed field said before, and no other field.
- Each change to a fault adds a line to its history, and no line is ever changed. What else the line says is only tested.
- An open fault's suspects never change without a line in its history. Nor does its wait for a retest, or who owns a suspect, except that a merge adds lines only to the faults that it moves.

For particular actions:
- A handoff, an order, a repair, setting a finding aside, and closing as fixed or without a cause are each accepted exactly when those rules allow it, and neither the fault nor its suspects have changed since the person saw them.
- A finding from an architect or anyone on a team is accepted, for any component of an open fault's path, exactly when they've recorded fewer than 100 on that fault, and it comes with the right count of the fault's repairs and of its reopenings. That the form sends only the counts that its user has been shown is only tested.
- What's saved is what was sent: the team of a handoff or an order, a finding's component and signal, a repair's component and words, and the cause of a closing.
- A repair always leaves the fault awaiting a retest.
- The function that saves a change to a path's components adds just one line to each open fault whose suspects, their owners or wait for a retest it changes, and none to any other. That each such action uses it once is only tested.
- Setting a finding aside changes just the one that was named, and never moves the fault.
- A merge that's accepted is of the two teams that were named, which differ, and neither of which had been removed or merged away.
- The architect's desk lists exactly the open faults that have contradictory findings or a request for an order. Its count is never 0 while there's such a fault.
- A fault's screen is sent the true suspects, and its path's components in order.

### Where the proofs stop

- Nothing shows that a finding is true or that a repair was made.
- A finding counts from when it's recorded. One that was measured before a move, and recorded after it, can count as new evidence. One from before a repair counts as the retest if its author records it after being shown that repair.
- A move or a closing is judged by the findings that stood just before it. Setting one aside afterward doesn't undo it.
- They take each person's role as given. That only an admin gives out roles is only tested.
- Of what the server sends to the page, only the desk and a fault's own suspects and path are proved, and only if they load. All else is only tested, such as the owner, findings, retest and history on a fault's screen, and the suspects on the board. So is all that the page does, including where it suggests measuring.
- They trust Stet's libraries to store the data and to say who is calling. An action that's accepted can still fail to be saved, as on a full disk.
- They cover what this build saves. When a new release starts, older data is checked only for missing teams and paths, and for anything left with a team that has been merged away. All the rules in src/rules.stet are also checked as each change is saved.

## What's only tested

- That the other actions accept what they should, that a path is changed as was asked, and that the handoffs, the repairs, the ways to close and the findings to set aside that are on offer are those that the rules allow. A plain model is compared with the server while one fault is measured, repaired, handed on, closed and reopened, its path's components are reordered, added, removed and given to other teams, and the teams are merged.
- That visitors and newcomers see nothing, and engineers see no email addresses. Those tests play a scene twice, changing only the secret, and compare what an outsider is sent. Every table but the names is private to src/state.stet and its parts, and reading one takes a `Viewer`.
- That closing with a cause, reopening, asking, declining and merging are refused from a screen that's out of date.
- That a finding's form tells of each repair and reopening that it has missed, and keeps what was entered.
- That a search of the board finds an open fault by any of its suspects, and that going Back keeps it.
- That inviting someone changes nobody who is already listed, and that an invitation is sent again by just those who may withdraw it.
- That names are unique, that a team which is only in a fault's past can't be removed, and that disabling someone takes them off their team.
- That a merge's form has the right counts, that the old team leaves the lists and keeps its name taken, and that the remaining team's card names it and counts its causes.
- That the lists of faults still load when the faults are too large for one request's memory.
- Accounts, races, lost replies, crashes, the time that a team has held a fault, the desk's exact count, the board's other queues, its stages, and attachments.

## Finding your way

- share/diagnosis.stet works out the suspects, for both the server and the page.
- src/model/ has the saved types, and the rules as plain functions. ownership.stet says where a fault may go, retest.stet what has become of a repair, and path_change.stet what a change to its path means for a fault.
- src/rules.stet holds every change to those rules, and src/access.stet says who may see what. src/saving_merges.stet is what a merge does to the tables, and src/saving_path_changes.stet what a change to a path does. The rest of src/ is what the page calls, with its tests.
- site/ is the page, which starts in site/src/app.stet.

The page uses Stet's look, data_table, sortable, uploads, icons, dialog, tabs, menus, toasts and tooltips. It leaves out zoomable, since a long path wraps and keeps every suspect in view; combobox, since the lists of teams and components fit a select; panes, since nothing needs resizing; and shortcuts, since no action is repeated often enough.

## Putting it online
Stet's pages are experimental, and `stet doc KNOWN.pages` lists their known bugs.

For a hosting service, run `stet release --verify --target x86_64-linux-gnu` and then `stet deploy docker`, which adds a Dockerfile and out/backup. Ship everything in out/, and give it these settings. `stet doc DEPLOY BACKUPS` has the rest.
- HOST=0.0.0.0 serves other machines, and PORT is 8080 by default. HOSTS lists the names that people call it by, separated by commas, such as notes.example.com or a router's nas.lan or nas.fritz.box. The server refuses any other, apart from an address or a local name such as localhost.
- STET_BEHIND_PROXY=https says that a proxy in front of it handles TLS. With no proxy, as on a local network, set it to `none`. Passwords and cookies then travel unencrypted.
- DATA is the folder that it saves in, which has to be on a disk that lasts. After the first start, set DATA_THERE=1, so that it won't start empty if that disk is missing. Back it up with `out/backup --from FOLDER --to NEW_FOLDER`, and never with cp.
- ADMIN_EMAIL and ADMIN_PASSWORD add an admin. Use an address that's yours, since its mail can reset the password. If no admin can sign in, a new address adds another.
- SMTP is the mail relay's HOST:PORT, and SMTP_LOGIN is user:password@HOST if it needs a login. MAIL_FROM is the sender's address, and SITE_URL is where a mail's links lead.

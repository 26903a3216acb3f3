# Reviews

Each review tells of the code as it was then. Since then, cases 3 and 4 of the first have been fixed, and so have 1, 2 and 5 of the second. The owner has settled the two questions behind the first's 5 and 6, which stay as they are.

## 2027-01-08, at 880c9d5 (after merging teams)

**No bug found.**

Tried on the built server: six copies of one merge at once, a merge of 14,000 of the longest reports (4 s) and then a second, with a kill and a restart after each, a merge over the size limit, a path of 300 components with 400 of the longest findings, blank and look-alike names, and the rules on going back after repairs, reopening and merges. Tried on the page: forms left open while their team is merged away or their fault is closed or repaired, lost replies, reloads, a newcomer, someone taken off their team, odd addresses, sorting and filters, hostile and 10 MB attachments, a phone's width, and random clicks. Not tried: a release, a backup, and a real mail relay.

### For the owner to decide

Each of these was seen, and breaks no rule as it's written. The worst come first. The path is Scheduler and Encoder (Baseband's), Fronthaul (Transport's), Mixer and Amplifier (Radio's).

1. **A team can shed a fault on its own word, and no architect is told.** Baseband hands Radio an unmeasured fault, which Radio may not close without a cause. Radio records good after Amplifier, and then may. If Baseband had recorded bad after Mixer, Radio records a repair of Mixer, then the same good finding, and closes it as fixed. The desk stays empty.
2. **A fault can bounce back under a new number.** Baseband hands Radio an unmeasured fault, and Radio is refused the handoff back. Radio closes it with Mixer as the cause, opens it afresh, and hands that one to Baseband.
3. **A reopened fault can pinpoint a component that its findings had cleared.** Add Filter between Mixer and Amplifier. Record good after Mixer and bad after Filter, and close the fault. Remove Filter, and reopen it. It's "Pinpointed" at Amplifier, though the signal was bad before it got there.
4. **A measurement from before a repair can count as its retest.** Radio fills in "bad after Fronthaul". While that form is open, Transport records a repair of Fronthaul. Radio presses Record, and the repair has "failed". The form says nothing of the repair.
5. **A merge can lock a fault away from the team that owns its one suspect.** Baseband records good after Fronthaul and bad after Mixer, and an architect orders the fault to Transport and back. The handoff to Radio is on offer. After Transport is merged into Radio, it's refused with "Radio has had this fault", and only an order can move it. This is NOTES.md's first open question.
6. **A merge takes away an engineer's say over their own work.** Transport opens a fault and records a finding. After the merge its author can't set that finding aside, or close the fault without a cause, though the same people still have it. NOTES.md's second open question asks this about reopening.
7. **One engineer can put a fault's screen out of use for good.** Its history loaded after 8,000 of the longest comments, and answered 507 after 10,000. A script posts those in seconds, and nobody can remove one.
8. **A merge that moves no fault keeps no reason,** though the form demands one. No screen says who made it, or when.
9. **The Closed tab's Owner filter still offers a team that has been merged away,** and doesn't count its faults as the remaining team's, though "Cause of" does. The ticket says that the old team leaves every list and choice of teams.
10. **A merge that's too large doesn't say what to do.** With 17,000 of the longest reports and the longest reason, nothing changed, and the message was "a change can write at most 536870912 bytes (max_change_bytes), …". A short reason then got it through.
11. **Names can mislead.** After Fronthaul is renamed eCPRI, one screen says "Down to one suspect, eCPRI" and lists "Bad after Fronthaul". And "Transport" followed by a zero-width space is accepted as a second team.

## 2027-01-08, at c9fff98 (the same code, where the last review didn't look)

**No bug found.**

Tried on the server: a release, started on data from three older builds (293e830, cd5154b and 08ae8e4) and then merging it, going back to an older build, data and attachments that were cut short, changed or missing, two servers on one folder, the proxy settings, a changed ADMIN_EMAIL, an SMTP relay on loopback that refuses, defers or is down over a restart, odd addresses, a newcomer's uploads, and 12 callers at once through five kills (2,900 changes, none lost or doubled). Tried in Chromium: a session that ends under a filled form, Back after signing out, a demotion, two edits of one report, typing during a slow save, dragging components, pasting, 30 files at once, 60 teams, 300 people and 5,000 open faults. Not tried: a backup, the Dockerfile and the check that `--verify` adds, since this copy of Stet lacks their tools, and a relay with TLS or a login.

### For the owner to decide

Each of these was seen, and breaks no rule as it's written. The worst come first, and the path is the one above. The eleven above are still open.

1. **A change to a path leaves no line in a fault's history.** Transport's fault is pinpointed at Fronthaul. An architect moves Amplifier ahead of Fronthaul by mistake, Transport hands the fault to Radio, and the architect moves it back. Radio now owns no suspect, and is refused the handoff back. The history doesn't show why the handoff was allowed.
2. **Inviting someone again replaces their role and team, with no warning.** Invite Cy as an architect on Radio. The only way to resend that is "Invite someone", so an admin types Cy's name and address again. Cy is now an engineer on no team, who will see nothing.
3. **An engineer can't undo a slip on another team's fault.** Transport's fault is bad after Fronthaul, and Radio records good after Amplifier on it by mistake. Radio can't set that aside, and Transport can't hand it off, until an architect rules. And if Baseband reopens Transport's fixed fault by mistake, its findings are outdated for good, and not even an architect can close it as fixed without a new finding.
4. **The history can't tell two people with one name apart.** Someone joins as "ada", which is the architect's name, and is put on a team. Their lines then read just as hers do. Every admin that ADMIN_EMAIL adds is called "Admin", and no screen changes a name once its owner has joined.
5. **Searching the board for a component misses faults in which it's a suspect.** With suspects from Scheduler to Mixer, "Mixer" is in the row and "Fronthaul" isn't, so a search for that finds nothing. A search is also lost on opening a fault and going Back.
6. **Nobody can remove an attachment, and there's no quota.** A picture that's pasted into the comment box is attached at once, with no press of Comment, so a wrong one stays on show for good. One engineer's script stored 300 MB in 3 seconds.
7. **An invitation that the relay refuses looks sent.** After a 550, inviting had succeeded, and only the server's log said that the mail was given up.
8. **An idle board fetches all of its rows every 2 seconds.** With 5,000 open faults and nothing changing, that was 25 MB in 30 seconds for one tab, before compression.
9. **On a slow line, a dragged component jumps back for a while.** With a delay of 3 seconds, a second drag shows the first as undone. All the moves were saved, and the list then came right.

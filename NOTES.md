# Notes

## Open questions
- Does reordering a fault's suspects among themselves change them? Today it doesn't, since the same components are suspect and the same handoffs are allowed, so the fault gains no line of history. Otherwise every move would add a line to every unmeasured fault on the path.

## Rules that always hold
Who may do what:
- A visitor sees nothing. Nor does someone who has joined, until an architect puts them on a team.
- An engineer on a team sees every fault, path and team. They can open a fault, record a finding on any open fault, comment, and reopen a fault.
- Only the team that owns a fault can hand it off or ask the architect for an order. Only they or an architect can close it.
- An engineer on an open fault's team can record the repair of a suspect that their team owns. An architect can for any suspect.
- Only an architect changes or merges the teams, or changes who is on them, and the signal paths. Only an architect can order a fault to a team, or set aside someone else's finding. Only architects see email addresses.
- An admin is an architect who also gives out roles.

Evidence:
- A finding stands until it's set aside or outdated, or its component has gone. Only standing findings make suspects or contradictions.
- The suspects are exactly the components after the last good finding, up to and including the first bad one. "Last" and "first" go by the signal, and not by time. With no good finding the suspects begin at the first component, and with no bad one they run to the last.
- There may be several signal paths, and each fault is on one. An open fault follows its path as it is now. A closed one keeps the path as it was.
- An open fault's suspects never change without a line in its history. If adding, moving, removing or reassigning a component changes its suspects, who owns one of them, or whether it awaits a retest, it gains one line, in the architect's name. The change and its lines are saved together or not at all. No other fault gains a line, a renaming adds none, and a merge adds only those of the faults that it moves.
- Findings contradict each other if the signal is good at or after a point where it's bad, which reordering the path can also bring about. An open fault then goes to the architect's desk. Until that's settled, its team can't hand it off or close it, and only an architect can set a finding aside.
- Nobody records a finding in another's name. A finding is never changed or erased: it's set aside, with a reason, or outdated, and stays on the record. Either is for good, and an outdated finding can't be set aside.
- No finding is recorded after a repair or a reopening that its author hasn't been shown.
- Once a fault has changed hands, by handoff, order, merge or reopening, only an architect can set aside a finding from before that move. Setting a finding aside never moves a fault.
- No edit loses what a report said before. Its line of history names each field that changed, and shows in full what that said.

Repairs:
- A repair says what was done, is in its author's name, adds a line of history, and is never changed or withdrawn.
- A repair outdates exactly the bad findings that stood, whoever recorded them and whenever, and erases nothing.
- The latest repair awaits a retest until a standing finding, recorded since, settles it. Good after the repaired component or further along passes it, and bad after that component or earlier fails it. This goes by the path as it is now, and nothing is awaited once that component is removed. A repair that one finding passes and another fails has failed.
- While a fault awaits a retest, its team can't hand it off or close it, and nobody can record another repair. Asking and ordering still work, and don't end the wait.
- A fault is closed as fixed only if it has a repair, no bad finding stands, and a standing good finding after the last component was recorded since the latest repair. That names no cause. Once a fault has a repair, only an architect can close it in any other way.
- A reopened fault keeps either all of the findings that stood at its closing, or none.
- Reopening starts the search afresh if the fault was closed as fixed, or if a finding that stood at the closing is after a component that has since been removed. That outdates every finding that stood, good ones too, and its repairs await no retest. It needs no new repair to be closed as fixed again. The line of history names each such component, as it was called at the closing. Any other reopening outdates nothing.

Ownership:
- An open fault has exactly one owning team. It starts with the team of the engineer who opens it, or with the team that an architect picks.
- A team can hand a fault only to another team that owns a suspect.
- A fault can't return to a team that has had it, without new evidence or the architect's order. A team has had whatever the teams that it took in have had, and the fault last left it when it last left any of them.
- New evidence is a finding that still stands, was recorded after the fault last left that team, doesn't repeat one from before then (even one that was set aside), and clears a component that no standing finding from before then clears. If anything was suspect then, it also has to clear one of those. So once the older findings leave one suspect, only an order can send the fault back, unless some of them have since been outdated.
- A repair is never new evidence, nor is an outdated finding. In judging a return, findings that were already outdated when the fault last left that team are ignored. Older findings that were outdated since count just as if they still stood.
- A change to the path is never evidence by itself. The components that count are those that were suspect when the fault left, but what a finding clears, and who owns a suspect, go by the path as it is now. So clearing a component that was added since doesn't count, and if all the old suspects have been removed, only an order can send the fault back.
- Every change of owner is on the record, and the record is never rewritten.
- Only a suspect can be named as the cause, and a team can name only its own component.
- A fault that has suspects is closed without a cause only by an architect, or by its reporter while their team has it and it has never changed hands.
- A closed fault takes no findings and doesn't change hands. Reopening it leaves it with the team that had it, unless that team has been merged away. It then goes to the remaining team, which is a change of hands, and its history says so.

Merging teams:
- A merge happens whole or not at all, and can't be undone. It takes two different teams, neither of which has been removed or merged away.
- The old team's people, its components on every path and its open faults go to the remaining team. Each fault moves as if by the architect's order, with a line of history that names both teams and gives the reason.
- No person, component or open fault belongs to a team that has been merged away.
- A merge changes no finding, no repair, no closed fault, no earlier line of history, and nothing about which components are suspect.
- A team that has been merged away is in no list or choice of teams, and can't be renamed or removed. Its name stays taken, and each fault's past still shows it.
- A team that has taken others in can't be removed. If it's merged in its turn, the remaining team has taken in all of them.

## Other rules
- A person is on one team at most. Disabling their account takes them off it, and they can't be put on one until it's enabled. A disabled person whom an older release left on a team stays listed until an architect takes them off. Merging that team away takes them off too, and its form doesn't count them.
- "Invite someone" refuses an address that's already invited, whatever its capitals. Whoever may withdraw an invitation can send it again from that person's menu. That mails a new link, ends the old one, and leaves their name, role and team as they are. A disabled account has to be enabled first.
- One person can record 100 findings on a fault, counting any that have been set aside or outdated. There are no other quotas.
- An engineer can set aside their own finding, unless the fault has changed hands since they recorded it, or the findings contradict each other.
- A good signal after the last component, with no bad finding, leaves no suspect and isn't a contradiction.
- A fault's report can be edited by its reporter, its team or an architect. For a closed fault whose team has been merged away, that's the remaining team. Its path can't be changed, so one that's on the wrong path is closed and opened afresh.
- The app doesn't try to tell that a new fault repeats an old one.
- An edit that an older release saved says only "edited the report".
- An engineer on the owning team can close a fault that has no repair without a cause if they reported it and it has never changed hands, or if the findings leave no suspect. Neither applies while the findings contradict each other. Otherwise they're told to ask the architect.
- The closing form offers only what that person may choose. If they can't close it in any way, the fault's screen tells its team why, and what to do.
- Closing, reopening, ordering, asking, declining, setting aside and merging each need a reason.
- A fault's screen suggests measuring after the repaired component while a retest is awaited. After a pass, while no bad finding stands, it suggests the last component. It suggests closing as fixed whenever the findings allow that.
- A search of the board finds an open fault by the name of any of its suspects, as well as by what its row shows. Going Back keeps the search, the filters, the order and the page, and choosing another tab clears them.
- On the board, "Contradictory" outranks "Awaiting retest". A "Fixed" fault's row names each repaired component once, by the name that it had when the fault was closed, or if it had been removed, when it was last repaired.
- A team's request for an order ends when the fault moves or is closed, or when an architect declines it.
- A decision, which includes a repair, is refused if the fault or its suspects have changed since the person saw them.
- A finding is refused if the fault has been repaired or reopened since its form was opened. The form says which, names each repaired component, and keeps what was entered. The next press records it, unless that has happened again. No other change holds up a finding on an open fault.
- The line for a change to a path says what was done and what that changed, with the suspects before and after. More than five are given by their number and their ends.
- A merge's form counts a component once for each path that it's on. If its counts have changed since the architect saw them, they have to look and press again.
- A merge's reason is kept only in the history of the faults that it moves.
- A team's "Cause of" includes the teams that it has taken in. The board's Closed tab still shows each fault under the team that last owned it, and can be filtered by that name.
- The time that a team has held a fault leaves out any time that it was closed.
- Two teams, two paths, or two components of one path can't share a name, whatever their capitals. Two people can.
- A team can't be removed while it has people or components, or is on a fault's record. A path that has faults can't be removed or emptied.
- A component can't be removed while an open fault has a standing finding after it.
- A fault that an older release reopened, after a finding's component had gone, keeps its other findings.
- An attachment is up to 10 MB, is shared just as it was uploaded, and can't be removed.
- The app sends no mail about faults. An architect sees a count of what's on their desk on every screen.

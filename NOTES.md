# Notes

## Rules that always hold

### Who may do what
- A visitor sees nothing. Nor does someone who has joined, until an architect puts them on a team.
- An engineer on a team sees every fault, path and team. They can open a fault, record a finding on any open fault, comment, and reopen a fault.
- Only an architect changes or merges the teams, changes who is on them, changes the signal paths, or sees email addresses. An admin is an architect who also gives out roles.

### Findings and suspects
- A finding is in its author's name, and is never changed or erased. It *stands* until it's set aside or outdated, or its component has gone. Setting aside and outdating are for good, and only standing findings make suspects or contradictions.
- The suspects are exactly the components after the last good finding, up to and including the first bad one. "Last" and "first" go by the signal, and not by time. With no good finding the suspects begin at the first component, and with no bad one they run to the last, so a good signal after the last component leaves none.
- Findings contradict each other if the signal is good at or after a point where it's bad, which reordering the path can also bring about. An open fault then goes to the architect's desk, and its team can't hand it off or close it until that's settled.
- On an open fault, an architect can set aside any finding that isn't outdated. An engineer can set aside only their own, and not while the findings contradict each other, or if the fault has changed hands since they recorded it. Setting a finding aside never moves a fault.
- No finding is recorded after a repair or a reopening that its author hasn't been shown. If either came while their form was open, it saves nothing, says which, names each repaired component, and keeps what was entered. The next press records the finding, unless that has happened again. No other change holds up a finding on an open fault.

### Signal paths
- There may be several signal paths, and each fault is on one. An open fault follows its path as it is now. A closed one keeps the path as it was.
- A component can't be removed while an open fault has a standing finding after it.
- An open fault's suspects never change without a line in its history. If adding, moving, removing or reassigning a component changes its suspects, who owns one of them, or whether it awaits a retest, it gains one line, in the architect's name. The change and its lines are saved together or not at all. No other fault gains a line, and neither renaming a component nor reordering a fault's suspects among themselves adds one.

### Repairs
- An engineer on an open fault's team can record the repair of a suspect that their team owns. An architect can for any suspect.
- A repair says what was done, is in its author's name, adds a line of history, and is never changed or withdrawn. It outdates exactly the bad findings that stood, whoever recorded them and whenever.
- The latest repair awaits a retest until a standing finding, recorded since, settles it. Good after the repaired component or further along passes it, and bad after that component or earlier fails it. This goes by the path as it is now, and nothing is awaited once that component is removed. A repair that one finding passes and another fails has failed.
- While a fault awaits a retest, its team can't hand it off or close it, and nobody can record another repair. Asking and ordering still work, and don't end the wait.

### Ownership
- An open fault has exactly one owning team. It starts with the team of the engineer who opens it, or with the team that an architect picks.
- Only that team can hand it off, and only to another team that owns a suspect. Only that team can ask for an order, and only an architect can give one.
- A fault *changes hands* whenever it gets another owner, by handoff, order, merge or reopening. Each such change is on the record, and the record is never rewritten.
- A fault can't return to a team that has had it, without new evidence or the architect's order. A team has had whatever the teams that it took in have had, and the fault last left it when it last left any of them.
- *New evidence* is a finding that still stands, was recorded after the fault last left that team, doesn't repeat one from before then (even one that was set aside), and clears a component that no standing finding from before then clears. If anything was suspect then, it also has to clear one of those. So once the older findings leave one suspect, only an order can send the fault back, unless some of them have since been outdated.
- A repair is never new evidence. In judging a return, findings that were already outdated when the fault last left that team are ignored. Older findings that were outdated since count just as if they still stood.
- A change to the path is never evidence by itself. The components that count are those that were suspect when the fault left, but what a finding clears, and who owns a suspect, go by the path as it is now. So clearing a component that was added since doesn't count, and if all the old suspects have been removed, only an order can send the fault back.

### Closing and reopening
- Only its team or an architect can close a fault. A closed fault takes no findings and doesn't change hands.
- Only a suspect can be named as the cause, and a team can name only its own component.
- An architect can close any fault without a cause. An engineer on its team can do so only if it has no repair and no contradiction, and either nothing is suspect, or they reported it and it has never changed hands. Otherwise they're told to ask the architect.
- A fault is closed as fixed only if it has a repair, no bad finding stands, and a standing good finding after the last component was recorded since the latest repair. That names no cause. Once a fault has a repair, only an architect can close it in any other way.
- A reopened fault keeps either all of the findings that stood at its closing, or none. It keeps none, and *starts afresh*, if it was closed as fixed, or if one of those findings is after a component that has since been removed. The line of history names each such component, as it was called at the closing. Starting afresh outdates the findings, and leaves no retest awaited. The fault needs no new repair to be closed as fixed again.
- A reopened fault stays with the team that had it, unless that team has been merged away. It then goes to the remaining team, and its history says so.

### Reports
- No edit loses what a report said before. Its line of history names each field that changed, and shows in full what that said.

### Merging teams
- A merge happens whole or not at all, and can't be undone. It takes two different teams, neither of which has been removed or merged away.
- The old team's people, its components on every path and its open faults go to the remaining team, and none of those ever belongs to a team that has been merged away. Each fault moves as if by the architect's order, with a line of history that names both teams and gives the reason. No other fault gains a line.
- A merge changes no finding, no repair, no closed fault, no earlier line of history, and nothing about which components are suspect.
- A team that has been merged away is in no list or choice of teams but the Closed tab's filter, and can't be renamed or removed. Its name stays taken, and each fault's past still shows it.
- A team that has taken others in can't be removed. If it's merged in its turn, the remaining team has taken in all of them.

## Other rules

### People, teams and paths
- Admins can demote or disable each other.
- A person is on one team at most. Disabling their account takes them off it, and they can't be put on one until it's enabled. If an older release left a disabled person on a team, merging that team away takes them off, and its form doesn't count them.
- "Invite someone" refuses an address that's already invited, whatever its capitals. Whoever may withdraw an invitation can send it again from that person's menu, unless the account is disabled. That mails a new link, ends the old one, and leaves their name, role and team as they are.
- Two teams, two paths, or two components of one path can't share a name, whatever their capitals. Two people can.
- A team can't be removed while it has people or components, or is on a fault's record. A path that has faults can't be removed or emptied.
- A merge's form counts a component once for each path that it's on. If its counts have changed since the architect saw them, they have to look and press again. The reason is kept only in the history of the faults that the merge moves.
- A team's "Cause of" includes the teams that it has taken in.

### A fault
- Its report can be edited by its reporter, its team or an architect. For a closed fault whose team has been merged away, that's the remaining team. Its path can't be changed, so one that's on the wrong path is closed, and a new one is opened.
- Closing, reopening, ordering, asking, declining, setting aside and merging each need a reason.
- A decision, which includes a repair, is refused if the fault or its suspects have changed since the person saw them.
- A team's request for an order ends when the fault moves or is closed, or when an architect declines it.
- The closing form offers only what that person may choose. If they can't close it in any way, the fault's screen tells its team why, and what to do.
- Its screen suggests measuring after the repaired component while a retest is awaited. After a pass, while no bad finding stands, it suggests the last component. It suggests closing as fixed whenever the findings allow that.
- The line for a change to a path says what was done and what that changed, with the suspects before and after. More than five are given by their number and their ends.
- The time that a team has held a fault leaves out any time that it was closed.
- An attachment is up to 10 MB, and is shared just as it was uploaded.

### The board
- A search finds an open fault by the name of any of its suspects, as well as by what its row shows. Going Back keeps the search, the filters, the order and the page, and choosing another tab clears them.
- "Contradictory" outranks "Awaiting retest". A "Fixed" fault's row names each repaired component once, by the name that it had when the fault was closed, or if it had been removed, when it was last repaired.
- The Closed tab shows each fault under the team that last owned it, even one that has been merged away.
- The app sends no mail about faults. An architect sees a count of what's on their desk on every screen.

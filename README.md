# Fault Board

A web app that narrows down which component of a base station is to blame for a fault, and lets teams hand the fault over only where the evidence points.

An architect lists the components in signal order, with the team that owns each. Engineers open faults and record whether the signal looked good or bad after a component. The app draws the stretch that's still suspect, suggests where to measure next, and offers handoffs to that stretch's teams. Contradictions, and teams that are stuck, go to the architect's desk. NOTES.md has the rules.

## Starting it

    ADMIN_EMAIL=you@example.com ADMIN_PASSWORD=a-long-password stet run --watch

Sign in as that admin at http://127.0.0.1:8081, and the first screen leads you through adding teams, a signal path and people. Mail, such as an invitation or a code to join, is printed in the terminal. Anyone can join, but sees nothing until an architect puts them on a team. Admins give out roles, and can demote or disable each other.

To check a change, run `stet prove --thorough` and `stet test --thorough --scripts`. The tests and `--watch` need Node 22.15 or later, and a few tests use Chromium.

## What's proved

For any path and any findings:
- The suspects are exactly the components after the last good finding, up to and including the first bad one.
- If one component is broken and the findings are right, it stays a suspect and there's no contradiction. Contradictory findings leave no suspect.
- The suggested measurement halves the suspects, rounding up, whichever way it turns out.

For every mutation:
- Only an architect changes the teams, who is on them, or the paths.
- A fault has one owner, and that team exists. Unless an architect opens it, it starts with its reporter's team.
- Unless an architect moves it, a fault is moved only by its own team, and only to a team that owns a suspect.
- No team can hand a fault back to an earlier one if every finding since has been set aside or repeats one from before, or if there are none. That a new finding also has to clear a suspect is only tested.
- A finding is in its author's name, and is never erased or changed, except to be set aside by an architect, or by its author while there's no contradiction.
- Only a suspect is named as the cause, by an architect or by the team that owns both it and the fault. A closed fault takes no findings, and doesn't move.
- Each change to a fault adds a line to its history, and no line is ever changed. What the line says is only tested.

## What's only tested

- That what should be allowed is allowed, and that the rules are given the right path: the current one for an open fault, and the old one for a closed fault. Handoffs and suspects are also compared with a plain model.
- That visitors and newcomers see nothing, and engineers see no email addresses. Every table but the names is private to src/state.stet and its parts, and reading one takes a `Viewer`.
- Stale screens, races, lost replies, crashes, requests for orders, attachments, and all that the page shows.

## Finding your way

- share/diagnosis.stet works out the suspects, for both the server and the page.
- src/model/ has the saved types, and the rules as plain functions. ownership.stet says where a fault may go.
- src/rules.stet holds every change to those rules, and src/access.stet says who may see what. The rest of src/ is what the page calls, with its tests.
- site/ is the page, which starts in site/src/app.stet.

The page uses Stet's look, data_table, sortable, uploads, icons, dialog, tabs, menus and tooltips. It leaves out zoomable, since a long path wraps and keeps every suspect in view; combobox, since the lists of teams and components fit a select; panes, since nothing needs resizing; toasts, since each result shows in place; and shortcuts, since no action is repeated often enough.

## Putting it online
Stet's pages are experimental, and `stet doc KNOWN.pages` lists their known bugs.

For a hosting service, run `stet release --verify --target x86_64-linux-gnu` and then `stet deploy docker`, which adds a Dockerfile and out/backup. Ship everything in out/, and give it these settings. `stet doc DEPLOY BACKUPS` has the rest.
- HOST=0.0.0.0 serves other machines, and PORT is 8080 by default. HOSTS lists the names that people call it by, separated by commas, such as notes.example.com or a router's nas.lan or nas.fritz.box. The server refuses any other, apart from an address or a local name such as localhost.
- STET_BEHIND_PROXY=https says that a proxy in front of it handles TLS. With no proxy, as on a local network, set it to `none`. Passwords and cookies then travel unencrypted.
- DATA is the folder that it saves in, which has to be on a disk that lasts. After the first start, set DATA_THERE=1, so that it won't start empty if that disk is missing. Back it up with `out/backup --from FOLDER --to NEW_FOLDER`, and never with cp.
- ADMIN_EMAIL and ADMIN_PASSWORD add an admin. Use an address that's yours, since its mail can reset the password. If no admin can sign in, a new address adds another.
- SMTP is the mail relay's HOST:PORT, and SMTP_LOGIN is user:password@HOST if it needs a login. MAIL_FROM is the sender's address, and SITE_URL is where a mail's links lead.

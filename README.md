# Agreeing on the Cause

A web app for the review board that has to find out why a gearbox failed. The board lists possible causes and inspections, and votes on what each cause predicts. The chair enters findings, which lock the votes. The app shows which causes survive, which predictions are still disputed, and which inspection would separate the most pairs of surviving causes. NOTES.md has the rules, who may do what, and the open questions.

## Starting it
    ADMIN_EMAIL=you@example.com ADMIN_PASSWORD=… stet run --watch

Open http://127.0.0.1:8081, sign in as that admin, and open an investigation. Others create their own accounts, or you invite them under People, and the mail is printed to the terminal. Then seat them under Board. The server also starts with no settings, but nobody can open an investigation until there's an admin. The tests and `--watch` need Node 22.15 or later.

    stet test           # runs the tests
    stet prove          # proves the claims
    stet accept         # records the stored types, after they change
    stet release        # writes the server, with the page in it, to out/

## What's proved
For any votes and findings (src/polls.stet and src/reasoning.stet):
- A prediction is agreed exactly when two-thirds of the board back it, counting those who haven't voted. Otherwise it's disputed exactly when two votes differ.
- A cause is ruled out exactly when a finding contradicts an agreed prediction. A finding never rules out a cause if more than a third of the board voted that the cause would give that finding.
- An inspection's score is the number of pairs of causes that are agreed to predict opposite findings, and a positive or a negative finding rules out just one cause of each such pair.
- The recommended inspections are exactly those still to be done that have the highest score, if that's above zero.

For every mutation, including any that's added later (src/state.stet and src/rules.stet):
- A finding locks its inspection, with the board as it then is. After that, no vote on the inspection is added, changed or removed. No finding or lock is ever edited or removed.
- Only a board member votes, and only in their own name. What has votes or a finding isn't reworded or removed.
- Only the chair enters or corrects a finding, sets an inspection aside, concludes or reopens. A concluded investigation takes no cause, inspection, vote or finding.
- Only the chair or an admin changes who else is on the board, and only an admin removes someone else who has voted.
- Each change to a board, a cause, an inspection, a finding or a conclusion adds an entry to the record, and no entry is edited or removed.

Looking inside a saved vote, finding, conclusion or record entry takes a check that's proved to pass only for that investigation's board and for admins.

## What's only tested
- That the right votes, board and finding are gathered for those functions. src/model.tests compares the whole server with a plain model.
- That each query makes the access check for the person who's really asking, and that outsiders can't read titles, causes or inspections (src/access.tests).
- That allowed actions succeed and save what was asked for, what the record's entries say, and that a changed vote gets one.
- Races, lost replies, restarts and crashes.
- Everything on the page, including the order of disputes and the pairs that no inspection separates.

Admins can read every investigation, and can demote or disable each other. Votes aren't anonymous within a board.

## Where things are
- src/ is the server. Start at rows.stet and state.stet for the data, access.stet for who may do what, and reasoning.stet for what follows from the votes. matrix.stet joins those up for the page.
- site/ is the page, which starts in site/src/app.stet. share/ has what both sides use.
- The .tests files are the tests. review.tests and gearbox.tests set up their boards.

The page uses Stet's look, data table, dialogs, menus, toasts, combobox, avatars and icons. It leaves out widgets/tabs, since an investigation's sections are links with addresses of their own, and widgets/relative_time, since a board needs the exact time of a vote or a finding.

## Putting it online
Stet's pages are experimental, and `stet doc KNOWN.pages` lists their known bugs.

For a hosting service, run `stet release --verify --target x86_64-linux-gnu` and then `stet deploy docker`, which adds a Dockerfile and out/backup. Ship everything in out/, and give it these settings. `stet doc DEPLOY BACKUPS` has the rest.
- HOST=0.0.0.0 serves other machines, and PORT is 8080 by default. HOSTS lists the names that people call it by, separated by commas, such as notes.example.com or a router's nas.lan or nas.fritz.box. The server refuses any other, apart from an address or a local name such as localhost.
- STET_BEHIND_PROXY=https says that a proxy in front of it handles TLS. With no proxy, as on a local network, set it to `none`. Passwords and cookies then travel unencrypted.
- DATA is the folder that it saves in, which has to be on a disk that lasts. After the first start, set DATA_THERE=1, so that it won't start empty if that disk is missing. Back it up with `out/backup --from FOLDER --to NEW_FOLDER`, and never with cp.
- ADMIN_EMAIL and ADMIN_PASSWORD add an admin. Use an address that's yours, since its mail can reset the password. If no admin can sign in, a new address adds another.
- Nobody can join or be invited until mail can be sent. SMTP is the mail relay's HOST:PORT, or `log` to print the mail, and SMTP_LOGIN is user:password@HOST if it needs a login. MAIL_FROM is the sender's address, and SITE_URL is where a mail's links lead.

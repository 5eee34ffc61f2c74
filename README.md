# Agreeing on the Cause

This is a web app for the review board that has to find out why a helicopter gearbox failed. The board lists the possible causes, and the inspections that it could make. Its members vote on whether each cause predicts a positive finding, a negative one or neither for each inspection, and a prediction is *agreed* once two-thirds of them back it.

An inspection *separates* two causes if one is agreed to predict a positive finding and the other a negative one. The app recommends the inspection that separates the most pairs of surviving causes, or one that has to be made before it. The chair begins that inspection, which locks its votes, and then enters the finding as positive, negative or inconclusive. A cause is ruled out if the finding contradicts its agreed prediction. NOTES.md has the exact rules, and who may do what.

## An example
Start an empty server from this folder. You need Stet, and Node 22.15 or later.

    ADMIN_EMAIL=admin@example.com ADMIN_PASSWORD=a-password stet run --watch

In this example you're a board of one, so your vote alone is enough to agree.

1. Open http://127.0.0.1:8081, and sign in with that address and password.
2. Press **New investigation**, type `Gearbox 0417`, and press **Open it**. You're now its chair.
3. Under **Causes**, add `Oil starvation`, `Fatigue crack` and `Misaligned shaft`. They're numbered C1 to C3.
4. Under **Inspections**, add `Blocked oil jet` and `Beach marks`. They're numbered I1 and I2.
5. Open I1 from that list. Vote **Positive** for C1, and **Negative** for C2 and C3.
6. Open I2. Vote **Positive** for C2 and **Negative** for C3, and then press **Neither on the rest**, which casts your vote for C1.
7. Go to **Overview**. It recommends I1, which "Separates 2 of 3 pairs".
8. Open I1 again. Press **Begin**, and then **Begin it and lock the votes**.
9. Press **Enter finding**, choose **Negative**, and press **Enter it**.
10. Go back to **Overview**. C1 is struck out, with "Ruled out by I1", and I2 is now recommended.

For a real board, have the others create accounts, or invite them under People. Their mail is printed to the terminal. Seat them under Board before you list an inspection, since from then on the board has to approve its own changes.

## Limits
A board should know what the app can't prevent.
- **An admin can overrule a board by disabling its accounts,** since only the members who can sign in are counted for an approval. The record names those who couldn't, but not who disabled them. Admins can also read every investigation, and demote or disable each other.
- **The app can't tell when the work really started.** Until the chair begins an inspection here, or enters its finding, someone who has heard the answer can still change a vote. The change goes on the record.
- **Who is seated can decide a finding.** A chair can rule causes out before seating anyone, and a member can step down just before the votes lock.
- **A cause escapes a finding that it has no votes on.** That happens if it's listed after the inspection locked, or if a correction brings it back after nobody was asked about it.
- **An inspection that may have been spoiled is still recommended,** if one that comes after it was made first.
- **The chair can remove anyone's cause until it has a vote,** and the record doesn't keep the detail of a cause or an inspection that's reworded or removed. Once either has a vote, even from someone who has left, its wording is fixed.
- **People are shown by name alone,** so namesakes look alike, and a name can't be changed. Votes and approvals aren't anonymous within a board. Staff aren't told if an invitation can't be delivered.
- **An investigation has up to 50 causes and 50 inspections.** Nothing limits its board or its record, which is sent whole. A title or description that was replaced before the record began to quote those may be lost.

The page has these known faults.
- A change that the screen has drawn doesn't stop "Neither on the rest" if it came while the member's own vote was on its way, or over ten minutes before that vote. The press also votes on details that aren't shown beside it.
- "Take back my vote" doesn't ask about a typed reason. It quotes it in a notice.
- The matrix says "You: positive" to a member who was off the board when the inspection locked, though that vote isn't counted.
- On a phone, a very long word runs off the sheet of votes, the question before a removal, and the reason for setting an inspection aside.

## What's proved
`stet prove` shows that these hold for every input. src/brief.stet defines their terms, and src/rules.stet has the rules that every change must keep, even one made by code that's added later.

- **The server's answers follow from the saved votes and findings.** That covers each tally, what's agreed or disputed, which causes survive, which cells need your vote, what each inspection waits for, how many pairs it separates, and which are recommended.
- **No finding rules out a cause if over a third of the board voted that the cause would give it.** A positive or a negative finding rules out just one cause of each pair that its inspection separates.
- **Locked votes stay as they were.** Once an inspection has begun or has its finding, its votes and its board never change. No finding is edited or removed, and the last correction stands.
- **The order is kept.** It never has a circle, and no inspection is begun while it waits for another.
- **Nobody acts in another's place.** Only members vote and approve, in their own names, and only the chair begins an inspection, enters a finding or concludes. Only an admin disables or enables an account, or withdraws a disabled account's invitation.
- **The board approves its own changes.** Once an inspection has been listed, seating anyone, or removing someone else, takes two-thirds of the members who can sign in, or an admin if none can.
- **A prediction and a finding's outcome are saved as given.** "Neither on the rest" casts just the votes that it was sent, only if the member owes exactly those, and never changes one that's already cast.
- **The record only grows.** Each change to a board, a cause, an inspection, the order, a finding or a conclusion adds an entry, as does a vote that's changed or taken back. A vote's reason, or an investigation's title or description, is quoted whole if it's replaced.
- **Only an investigation's board and admins can read** its matrix, ballots, board, record or conclusion.

The proofs trust Stet's store and sign-in, and say nothing of a call that panics. They stop at what the server returns, apart from the page's list of disputes. Rows that another release saved are only checked, when the server starts. That an inspection is locked just when it has begun or has a finding is checked again on every call that reads its stage.

## What's only tested
src/agreement.tests compares the server and the overview with a plain model, on generated steps by up to eight people. That and the other tests cover the rest.
- Each allowed action succeeds, and a request that has enough approvals takes effect.
- The screens draw the server's answers rightly, with their names, titles, notes and totals, and the record's entries say the right thing.
- A vote, a beginning or an approval is refused if what the person saw has changed.
- An outsider learns nothing from any other route, or from a refusal.
- Accounts and invitations work, and titles that look alike count as the same.
- Races, lost replies, restarts and crashes lose nothing unseen. Most races are tried in only 7 to 20 orders.
- Every cell of a printed matrix can be read. That's only tried in Chromium, on upright Letter paper.

## Working on it
    stet test             # runs the tests, and with --scripts those in test/ too
    stet prove            # proves the claims
    stet accept           # records the stored types, after they change
    stet eval src/main.stet 'review.blank_review().surviving()'  # tries a line on a test server

The server is in src/. Start at rows.stet and state.stet for the data, access.stet and stages.stet for what's allowed, and reasoning.stet for what follows from the votes. matrix.stet joins those up for the page, which starts in site/src/app.stet. share/ has what both sides use, and proofs/ keeps the prover's longer searches. The tests are the .tests files, which set up their boards with review.tests and gearbox.tests.

The page uses Stet's look, data table, dialogs, menus, toasts, combobox, avatars and icons. The printed matrix is in plain tables, since the data table loses columns on paper. The page leaves out widgets/tabs, since each section has an address of its own, and widgets/relative_time, since a board needs exact times. The inspection to put another after is picked with a plain select, since there are at most 49.

## Putting it online
Stet's pages are experimental, and `stet doc KNOWN.pages` lists their known bugs.

For a hosting service, run `stet release --verify --target x86_64-linux-gnu` and then `stet deploy docker`, which adds a Dockerfile and out/backup. Ship everything in out/, and give it these settings. `stet doc DEPLOY BACKUPS` has the rest.
- HOST=0.0.0.0 serves other machines, and PORT is 8080 by default. HOSTS lists the names that people call it by, separated by commas, such as notes.example.com or a router's nas.lan or nas.fritz.box. The server refuses any other, apart from an address or a local name such as localhost.
- STET_BEHIND_PROXY=https says that a proxy in front of it handles TLS. With no proxy, as on a local network, set it to `none`. Passwords and cookies then travel unencrypted.
- DATA is the folder that it saves in, which has to be on a disk that lasts. After the first start, set DATA_THERE=1, so that it won't start empty if that disk is missing. Back it up with `out/backup --from FOLDER --to NEW_FOLDER`, and never with cp.
- ADMIN_EMAIL and ADMIN_PASSWORD add an admin. Use an address that's yours, since its mail can reset the password. If no admin can sign in, a new address adds another.
- Nobody can join or be invited until mail can be sent. SMTP is the mail relay's HOST:PORT, or `log` to print the mail, and SMTP_LOGIN is user:password@HOST if it needs a login. MAIL_FROM is the sender's address, and SITE_URL is where a mail's links lead.

# Agreeing on the Cause

A web app for the review board that has to find out why a gearbox failed. The board lists possible causes and inspections, and votes on what each cause predicts. A member can cast the few votes that matter for a cause or an inspection, and then press "Neither on the rest". The chair puts the inspections in order, begins them, which locks their votes, and enters their findings. The app shows which causes survive, which predictions are still disputed, and which inspection to begin next, to separate the most pairs of surviving causes. Once an inspection is listed, the board approves its own changes. NOTES.md has the rules, who may do what, and the open questions.

## Starting it
    ADMIN_EMAIL=you@example.com ADMIN_PASSWORD=… stet run --watch

Open http://127.0.0.1:8081, sign in as that admin, and open an investigation. Others create their own accounts, or you invite them under People, and the mail is printed to the terminal. Then seat them under Board, which takes no approval until the first inspection is listed. The server also starts with no settings, but nobody can open an investigation until there's an admin. The tests and `--watch` need Node 22.15 or later.

    stet test           # runs the tests
    stet prove          # proves the claims
    stet accept         # records the stored types, after they change
    stet release        # writes the server, with the page in it, to out/

## What it can't prevent
- **An admin can get round the board's approval by disabling accounts.** Only the members who can sign in are counted, and if none can, an admin's request takes effect at once. The record then names the members who couldn't sign in, though not who disabled them.
- **The app can't tell when the work really started.** Votes lock when the chair begins an inspection here, or else when its finding is entered. Until then, anyone who has heard the answer can change a vote, as the chair always can. Each vote shows when it was cast, and each change is on the record.

## What's proved
**The board's answers follow from the saved rows,** whatever those are. src/brief.stet defines the terms, and the claim is on the query `matrix.get`, from which the screens are drawn.
- It has every listed cause and inspection just once, with a cell for each pair.
- A cell counts the votes of today's board. Once its inspection is locked, it counts those of the board as it was then. Its ballots list those same voters and predictions.
- A prediction is agreed exactly when two-thirds of that board back it, counting those who haven't voted. Otherwise it's disputed exactly when two votes differ.
- An inspection's last entry stands, whether that's its finding or a correction. A cause is ruled out exactly when such an entry contradicts an agreed prediction.
- A prediction is still disputed exactly when it's disputed, its cause survives and its inspection is still to be done. The overview's list has just those, once each, in order of the figure for what's at stake (site/src/stakes.stet). That figure is only tested.
- A cell needs a member's vote exactly when they have none on it, its cause survives, its inspection isn't locked or set aside, and the investigation isn't concluded. Nobody without a seat is asked.
- An inspection is under way exactly when it has begun and has no finding. One that's still to be done waits for each that it comes after, directly or through others, until that has a finding or is set aside. It's ready when it waits for none.
- An inspection separates the pairs of surviving causes that are agreed to predict opposite findings. A ready one's worth is the most pairs that are separated by it, or by any one that waits for it. The recommended ones are exactly the ready ones that have the highest worth, if that's above zero and the investigation isn't concluded.

**Six harms can't happen.**
- Once an inspection has begun or its finding is in, no change alters its board, or anyone's vote on it. A beginning locks the votes and the board just as they were.
- No inspection is begun while one that it comes after, however indirectly, has no finding and isn't set aside.
- Once an inspection has been listed, and while another member can sign in, nobody seats anyone or takes someone else off without a second person's approval.
- A finding never rules out a cause if more than a third of its inspection's board voted that the cause would give that finding.
- If an inspection separates a pair of causes when it's locked, a positive or a negative finding rules out just one of the two.
- No change loses an investigation's title or description. Unless it's blank, it's still there afterward, or else is quoted whole on the record.

**Every change keeps these rules,** even one made by code that's added later (src/state.stet and src/rules.stet). They're also checked on every change.
- A beginning locks its inspection, with the board as it then is. So does the finding of one that never began, and nothing else locks one. After that, no vote on the inspection is added, changed, explained or removed, and it isn't begun or set aside. No beginning, finding or lock is ever edited or removed, and a correction goes after what it corrects.
- No change puts a circle in the order. Only an inspection that isn't locked or set aside is put after another. Both are listed, and neither is removed while they're linked.
- Only a board member votes, only in their own name, and only on a cause and an inspection that are listed. What has votes or is locked isn't reworded or removed, and a number is never used again.
- Only the chair begins an inspection, changes the order, enters or corrects a finding, sets an inspection aside, concludes or reopens. An inspection that's set aside takes no vote, beginning, finding or rewording. An investigation isn't concluded while an inspection is under way, and a concluded one takes no cause, inspection, vote, beginning, change of order or finding.
- Only staff open an investigation. Someone is seated, or taken off by someone else, only by the chair or an admin or at their request. To take off someone who has a vote in the investigation, it has to be an admin.
- Once an inspection has been listed, nobody is seated, or taken off by someone else, unless two-thirds of the members who can sign in approved that very change. If none can sign in, only an admin can make it.
- Only a member approves a request, and only in their own name. A request isn't altered while it waits, and doesn't outlast a change of members. Only the chair or an admin makes or withdraws one.
- Each change to a board, a cause, an inspection, the order, a finding or a conclusion adds an entry to the record, and so does a beginning, and making or ending a request. So does a vote that's changed or taken back. A reason that's reworded, cleared or lost with its vote is quoted whole in a new entry, unless it was blank. So is an investigation's title or description that's replaced or cleared. No entry is edited or removed.
- An entry, a beginning, a finding and a conclusion each name the person who made the change, and its time. A vote has the time that it was cast or last changed, which giving a reason doesn't alter.

**Only an admin disables or enables an account.** Just one call does either (src/main.stet), and it succeeds for nobody else. Nor can anyone else free a disabled account's address: no call changes someone else's address, only withdrawing their invitation removes their account, and for a disabled one that succeeds only for an admin. That an address which is taken can't be invited or joined again is left to Stet's sign-in, and tested.

**A vote's prediction and a finding's outcome are saved as given,** if the call succeeds.
- A vote saves the caller's prediction, and changes no other vote. That it's refused if the wording has changed since they read it is only tested.
- The outcome of a finding or a correction is then the one that stands. Saving its note is only tested.
- A reason is accepted only while the caller's prediction is the one that it was written for, and changes nobody's prediction. Saving its words is only tested.

**"Neither on the rest" never changes a vote that's already cast,** or its reason or time, and adds nothing to the record (src/blanks.stet). A press that's refused changes nothing. A press comes with an offer, which lists the votes to cast. One that succeeds casts just those, as the caller's "neither" with the time of the press and no reason. It succeeds only if that offer is exactly the votes that they owe on its cause or inspection, in today's wording.

**Only an investigation's board and admins get an answer** about its matrix, ballots, board, waiting request, heading, record or conclusion, and they're never refused one. The list of investigations has none that the caller may not see. No code can read a saved vote, finding, conclusion or record entry without that same check, apart from the rules above, which send nothing back.

### Where the proofs stop
- They end at the answers above, as a query returns them, or for the disputes, at the list that the page makes of those. Sending and drawing them are only tested. So is what's shown beside them: titles, names, reasons, notes, times, the list of a finding's entries, and which vote is marked as your own.
- They say which changes never happen. That an allowed one succeeds is only tested, as is that a request with enough approvals takes effect. So is that a change saves what was asked for, apart from the votes and findings above.
- They take the board to be whoever is seated when an inspection is locked. A member can still step down just beforehand, and so change what's ruled out.
- They take a press's offer to be what the page sent. That it's what the screen showed and counted is only tested.
- An approval is refused if the request on screen is no longer waiting, or if its asker could no longer make it. Those two checks are proved right, but that an approval goes through them is only tested.
- They trust Stet's store and its sign-in, and say nothing of a call that panics.
- The rules are about this build's changes. Rows that another release saved are only checked. The server won't start unless locks go together with beginnings and findings, votes and links are on what's listed, no order has a circle, numbers are within their counters, and each investigation owns its private rows. That can't tell whether such a release changed a locked vote.
- That the chair is on the board is checked whenever an investigation is built, changed or read from disk.

## What's only tested
src/agreement.tests compares the server with a plain model of NOTES.md, after generated steps and on long walks by up to eight people. It covers:
- That each allowed action succeeds, and that the rest are refused.
- The titles and names beside the proved answers, what each person is offered, how many votes they owe, and the figures in the list of investigations.
- When a request takes effect, as accounts are disabled and enabled, and what each person is told about it.
- What the record's entries say, apart from a quoted reason, title or description. That includes what a finding that came out of order was waiting for.
- The links that are sent for each inspection, and who began it.
- On the overview, what's at stake in each dispute, what a recommendation clears the way for, which inspections separate the most pairs, the pairs that no inspection separates, and which that are set aside would separate any.
- What the chair is told before entering a finding: the votes still to cast, what each finding would rule out, and what the inspection is waiting for.
- That while an inspection still to be done separates a pair, an open investigation has one that's recommended or under way.

Other tests cover:
- That an outsider learns nothing from a refusal or from any other route (src/access.tests). A query that's added later could show titles, causes or inspections with no check, and only that test would notice.
- Accounts, invitations and their withdrawal, the limit of 50 of a kind, which titles count as the same, and which can't be seen.
- What the chair is told before beginning an inspection, and that the beginning is refused if that has changed. Also which inspections are named when a circle is refused.
- Where "Neither on the rest" is offered, and what a member is told when a press casts nothing (src/blanks.tests).
- That a start is refused on rows that break each of its eight checks (src/state.tests).
- Races, lost replies, restarts and crashes. Most races are tried in only 7 to 20 orders.
- That a member's last choice on a prediction is saved or they're told, for quick presses on a bad network (src/choices.tests).
- That every cell of the printed matrix can be read, up to 50 by 50. That's only tried in Chromium, on upright Letter paper.
- That each dialog asks before it loses typing, and the rest of the page.

Admins can read every investigation, and can demote or disable each other. Votes and approvals aren't anonymous within a board.

Nothing limits the number of investigations, the size of a board, a finding's corrections or the length of a record, and each is sent whole. The list of investigations works out the matrix of each one that it shows, and does so again after every save while it's open. For an admin with 100 of them, each with 12 causes, inspections and members, that takes under a tenth of a second. The overview and the Board screen ask for the waiting request every 2 seconds, since it depends on the accounts too.

## Where things are
- src/ is the server. Start at rows.stet and state.stet for the data, access.stet for who may do what, board_changes.stet for the board's approval, links.stet for following the order, and reasoning.stet for what follows from the votes. matrix.stet joins those up for the page. brief.stet and src/proofs/ are only for the prover, which keeps its longer searches in proofs/.
- site/ is the page, which starts in site/src/app.stet. share/ has what both sides use.
- The .tests files are the tests. review.tests and gearbox.tests set up their boards, model.tests is the plain model, and walks.tests picks its steps. test/largest.py runs 50 causes and 50 inspections, with all 1,225 links, and the largest "Neither on the rest", through the built server. test/printout.py prints from Chromium, and reads the PDFs back.

The page uses Stet's look, data table, dialogs, menus, toasts, combobox, avatars and icons. The printed matrix is in plain tables, since the data table is made to scroll, and loses columns on paper. The page leaves out widgets/tabs, since an investigation's sections are links with addresses of their own, and widgets/relative_time, since a board needs the exact time of a vote or a finding. The inspection to put another after is picked with a plain select, since there are at most 49.

## Putting it online
Stet's pages are experimental, and `stet doc KNOWN.pages` lists their known bugs.

For a hosting service, run `stet release --verify --target x86_64-linux-gnu` and then `stet deploy docker`, which adds a Dockerfile and out/backup. Ship everything in out/, and give it these settings. `stet doc DEPLOY BACKUPS` has the rest.
- HOST=0.0.0.0 serves other machines, and PORT is 8080 by default. HOSTS lists the names that people call it by, separated by commas, such as notes.example.com or a router's nas.lan or nas.fritz.box. The server refuses any other, apart from an address or a local name such as localhost.
- STET_BEHIND_PROXY=https says that a proxy in front of it handles TLS. With no proxy, as on a local network, set it to `none`. Passwords and cookies then travel unencrypted.
- DATA is the folder that it saves in, which has to be on a disk that lasts. After the first start, set DATA_THERE=1, so that it won't start empty if that disk is missing. Back it up with `out/backup --from FOLDER --to NEW_FOLDER`, and never with cp.
- ADMIN_EMAIL and ADMIN_PASSWORD add an admin. Use an address that's yours, since its mail can reset the password. If no admin can sign in, a new address adds another.
- Nobody can join or be invited until mail can be sent. SMTP is the mail relay's HOST:PORT, or `log` to print the mail, and SMTP_LOGIN is user:password@HOST if it needs a login. MAIL_FROM is the sender's address, and SITE_URL is where a mail's links lead.

# Reviews

## 2027-01-09, at 613a325
Four small bugs. None is in how votes are counted or locked, causes are ruled out or inspections are recommended.

### What I tried
- **On the built server:** a stranger, forged offers, odd titles, and a repeated call. In 150 races of two presses, a vote and a finding, and 8 kills during presses, each press cast all of its votes or none, and nothing that was answered was lost. A start is refused on a data file that's cut short.
- **In scenes:** late, lost and doubled presses, changes from elsewhere while a screen or a dialog is open, a restart while typing, corrections, being removed or disabled with a screen open, and random steps on five screens.
- **In Chromium:** a phone's width, Escape and Back with typing in a dialog, and 50 causes by 50 inspections with a board of 12. There the matrix opens in 3.6 s and a press takes 0.6 s. The overview listed 1,057 disputes, as many as the server marked, in order of what's at stake.
- **Not tried:** data that another release saved, and a real mail relay.

### Bugs, worst first
Ann (the chair), Bo and Cy are the board, and C1 to C4 and I1 to I3 are listed.

1. **"Take back my vote" throws away a typed reason without asking.**
   - Input: Bo votes positive on C1 for I1, opens "See the votes on C1", and types a reason without saving it. He presses "Take back my vote", and then Negative.
   - Right: he's asked first, or keeps the text. NOTES.md: "A dialog asks before it throws away what's been typed in it, unless its Cancel is pressed."
   - Seen: no question and no notice. The field comes back empty, and the text isn't on the record. Pressing Negative straight away does keep it.

2. **"Neither on the rest" can vote on a cause that was listed or reworded while the screen was open, with no warning.**
   - Input: Bo has I1's screen open, and Ann lists C5. Eleven minutes later he votes positive on C1, and presses "Neither on the rest".
   - Right: nothing is cast, and he's told why. NOTES.md: a change from elsewhere "also stops the next press if the open screen has already drawn it, since the member may not have noticed."
   - Seen: it casts neither on C2 to C5. After nine minutes it's stopped, as it should be. The screen does show C5 and the right count.
   - The press also goes through if C5 is listed, or C2 reworded, while the reply to his vote on C1 is on its way (`:late_reply(5s)`). So does C2's press in the matrix, if C2 was reworded eleven minutes before he pressed for C1.

3. **Staff can undo an admin's disabling of someone who hasn't accepted their invitation.**
   - Input: an admin invites Di, and then disables her account, so joining is refused with "That account has been disabled." Ann, who is staff, presses "Withdraw invitation" on Di under People. Di joins again, or Ann invites her again.
   - Right: Di stays shut out until an admin says otherwise (rule 16). Staff are refused if they invite her again without withdrawing first.
   - Seen: Di gets a new account at the same address, which isn't disabled. The disabled one is gone from People.

4. **The reason for setting an inspection aside can run off a phone's screen.**
   - Input: Ann sets I1 aside with "See MGB_0417_teardown_report_input_pinion_rev_C_2027_01_09_final.pdf for why the rig is out." Open I1's screen at 390 pixels.
   - Right: it wraps, as titles, notes and other reasons do.
   - Seen: it runs out of its box, and the whole page scrolls sideways.

### For the owner to decide
I saw each of these. They follow the rules as written, and README.md or NOTES.md names most of them.
- **An admin alone can overrule a unanimous board.** One disabled all three members, took a seat and the chair, removed them, and ruled out a cause on the finding that all three had predicted for it. The record says that they "couldn't sign in", and not who disabled them.
- **A vote can be changed after the answer is known,** if the inspection was never begun. With Ann positive and Bo negative, Ann changed her vote, entered positive, and ruled C1 out. The change is on the record.
- **Stepping down can decide a finding.** On a board split 2 to 2, one member stepped down just before the finding, which then ruled the cause out.
- **A cause that a correction brings back escapes the findings in between.** Nobody was asked to vote on it for those, "Neither on the rest" skips it, and they're now locked.
- **The chair alone can remove another member's cause,** until someone votes on it.
- **Votes that nobody can see still freeze wording.** Bo pressed "Neither on the rest" for C1, and stepped down. C1 and all three inspections then show no votes, but can't be reworded or removed.
- **"Neither on the rest" votes on wording that isn't on the screen.** Neither screen shows a cause's detail. When only that changes, the member is told to "look them over", and sees nothing different.
- **An inspection that may have been spoiled is still recommended.** I2 came after I1, and its finding was entered first. I1 stayed "Best next".
- **Namesakes can't be told apart** on the Board screen, in the votes or on the record, which give only a name. Anyone can join under any name.
- **One member can swell the record.** Rewording a long reason 5,000 times took 9 seconds, and made it 21 MB, which is sent whole and can't be trimmed.

## 2027-01-09, a second review, at b5acf93
The code hasn't changed since the review above, so its bugs and gaps stand, and aren't repeated. Five more small bugs, all in what the page does or shows. I found none in how the server counts or locks votes, rules causes out or recommends inspections.

### What I tried
- **Data from other releases:** what a459d03 and 0e934e4 had saved opens with the same matrix and record. Locks, sessions, an invitation and a waiting request all carry over. Once an inspection has begun, those releases refuse to start on the data, so going back doesn't unlock its votes.
- **Mail, through a small relay on this machine:** missing and wrong settings, odd addresses, and a relay that refuses, defers, hangs or is down over a restart. A bad address held up no other mail, and what was queued arrived after the restart.
- **In Chromium, on the built server:** a slow network and none, printing, another time zone, text that's too long, seating people by keyboard, the record's filter, and a session that ends while a dialog is open.
- **In scenes:** dark mode, long words in dialogs, odd addresses of screens, and a lost reply to a finding or a correction. Typed text is quoted back if someone else's vote, a beginning or a new chair takes its form away.
- **The release build, with 450,000 votes:** 20 investigations of 50 by 50, with boards of 9. The list took 0.2 s, and a restart 0.9 s. With eight lists open, a vote and the new matrix took under 0.1 s.
- **Not tried:** backups, since `stet deploy docker` doesn't run on this machine, and a relay with TLS or a login.

### Bugs, worst first
Ann (the chair), Bo and Cy are the board, and C1 to C4 and I1 to I3 are listed.

1. **On a slow network, a member's last press on a vote can be dropped, which leaves the opposite vote.**
   - Input: Ann votes positive on C1 for I1. On I1's screen, Bo presses Positive, Negative and Positive for C1, all before the first reply comes. In a scene, that's `:late_reply(2s)` with 600 ms between presses. In Chromium, 600 ms of delay and half a second between presses were enough.
   - Right: his vote is positive, which he chose last, so the prediction is agreed. Or else he's told that the press wasn't taken.
   - Seen: his vote is negative, and the prediction is disputed. Positive still has its spinner at the third press, which does nothing and brings no notice. The screen does end up showing Negative.

2. **The printed matrix is hard to read, and loses inspections.**
   - Input: list 20 inspections with titles such as "Check the tooth contact pattern". Print the Predictions screen from Chromium, on upright Letter paper.
   - Right: every inspection is on the paper, and each cause can be read, as on the screen.
   - Seen: I17 is cut through, and I18 to I20 are on no page. "Awaiting votes" is printed over the next cells. With as few as 8 inspections, a cause's title runs down the page, about two letters to a line. At the ticket's 12 by 15, it does that on sideways paper too.

3. **The matrix shows a member a vote of theirs that doesn't count, as if it did.**
   - Input: all three vote positive on C1 for I2. Bo steps down, Ann enters I2's finding, and Bo is then seated again. He opens Predictions.
   - Right: that cell shows no vote of his, or says that it wasn't counted. I2 is judged by Ann and Cy alone (rule 4).
   - Seen: it says "You: positive", just as it does for a vote that counted. Its tally is 2 of 2, and its list of votes doesn't have him.

4. **The overview says that no inspection separates two causes, when one that's set aside does.**
   - Input: Ann and Bo vote positive on C1 and negative on C2 for I1. Ann sets I1 aside, and opens the overview.
   - Right: it says that none that's still to be done separates them, or that I1 would if it were brought back.
   - Seen: "No inspection separates two surviving causes yet. That takes one agreed to predict a positive finding, and another a negative one." The board has agreed just that.

5. **A long word in a title runs off the sheet on which it's voted.**
   - Input: list the cause "MGB_0417_teardown_report_input_pinion_rev_C_2027_01_09_final.pdf". At 390 pixels, open "See the votes" on it.
   - Right: it wraps, as it does on the screens.
   - Seen: half of the title is past the sheet's edge. So is an inspection's, and a long name runs under its vote. The title also runs off the dialog that asks before removing it.

### For the owner to decide
I saw each of these. They follow the rules as written.
- **The chair can rewrite the account of the failure, and the old one is lost.** After a finding was in, Ann changed "Chip light at 212 hours" to "Seized at 90 hours". The record says only that she edited the description, and nobody can read what the board had voted under.
- **A chair can rule causes out before seating anyone.** Ann, alone, voted and entered a finding, and then seated Bo and Cy. They find C1 ruled out, and can never vote on that inspection. The overview does warn her first.
- **Nobody can change their name once they have an account,** even if staff mistyped it in the invitation. Every admin who's added by ADMIN_EMAIL is called "Admin" for good.
- **Staff aren't told when an invitation can't be delivered.** If the relay refuses the address, the call has already succeeded, and only the server's log says so.

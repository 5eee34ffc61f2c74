# Notes

## Open questions
None.

## Rules that must always hold
### Causes and findings
1. A cause is ruled out when a finding contradicts a prediction that two-thirds of the board backed, and in no other way.
2. For a prediction, two-thirds means of the whole board, with its chair and those who haven't voted. Exactly two-thirds is enough.
3. Nobody can cast, change, explain or take back a vote on an inspection once it has begun or its finding is in.
4. A finding is judged by the board as it was when its inspection began, or when the finding was entered if it never began, whoever joins or leaves afterward.
5. A finding is never erased. The chair can correct one, which keeps the earlier entry and leaves the votes locked.
6. An inspection that's recommended is ready, and no ready inspection is worth more.
7. Nobody can reword or remove a cause or an inspection that has votes on it.
8. A concluded investigation takes no cause, inspection, vote, beginning, change of order or finding until the chair reopens it.
9. Nothing on the record is ever edited or removed.

### Who may see and do what
10. Only an investigation's board, and admins, can see anything of it.
11. Only a board member votes, only in their own name, and once on each prediction.
12. Only the chair begins an inspection, changes the order, enters or corrects a finding, sets an inspection aside, concludes or reopens. The chair is always on the board.
13. Someone who has voted leaves the board only by stepping down, or at an admin's request.
14. Once an inspection has been listed, nobody is seated, or taken off by someone else, unless two-thirds of the members who can sign in approved that very change. If no member can sign in, an admin's request is enough.
15. Only a member approves a request, in their own name, and once.
16. Only an admin disables or enables an account, and nobody else can let a disabled account's address back in.

| Who | May |
|-|-|
| Anyone with an account | See the investigations whose boards they're on |
| Staff | Also open an investigation, which they then chair, invite members, and withdraw their invitations, unless the account is disabled |
| A board member | List causes and inspections, reword or remove their own, vote, see everyone's votes, approve a request, and step down |
| The chair | Also reword or remove anyone's, edit the description, ask to change the board, withdraw a request, hand over the chair, and do what rule 12 lists |
| An admin | Read every investigation, ask to change its board, withdraw a request, and change its chair, as when someone has left. Give roles, and disable or enable any account but their own. Withdraw a disabled account's invitation. An admin has no vote or approval without a seat |

### What the board can rely on later
17. A vote is on a cause and an inspection that are listed, and a number is never used again.
18. An inspection that's set aside takes no vote, beginning, finding or rewording until the chair brings it back.
19. Only its beginning or its finding locks an inspection, and that's for good. The last correction of a finding stands.
20. A vote that's changed or taken back goes on the record, with the whole of any reason that it had. So does the whole of a reason that's reworded or cleared. So does each request, each beginning, each link that's made or taken away, and each change to a board, a cause, an inspection, a finding or a conclusion.
21. An entry, a beginning, a finding or a conclusion names who made it, and when. A vote has the time that it was cast or last changed.

### Beginning, and the order
22. Only an inspection that's ready is begun, and only once.
23. An inspection that has begun isn't reworded, removed or set aside.
24. An investigation isn't concluded while an inspection is under way.
25. The order never has a circle.
26. Only an inspection that's still to be done is put after another. Both are listed, and neither is removed while the link is there.

### Neither on the rest
27. The press never changes a vote that's already cast, or that vote's reason or time.
28. It casts all of the votes that it offered, or none, and never any other.

### What's never lost or undone unseen
29. A member's last choice on a prediction is their vote, or they're told that it wasn't saved. Taking the vote back is a choice too.
30. Every title and description that an investigation has had can still be read, on its overview or its record, which quotes the whole of one that's replaced or cleared, unless it was blank. Those that an earlier release replaced may be lost.

## Other rules
- A prediction is *agreed* when two-thirds back it, *disputed* when it isn't agreed and its votes differ, and otherwise *awaiting votes*.
- An inspection is *under way* from when it's begun until its finding is entered. If the work is called off, the chair enters inconclusive. It's *still to be done* if it isn't begun, isn't set aside, and has no finding.
- One that's still to be done *waits for* each that it comes after, directly or through any others, until that one has a finding of any kind or is set aside. So it also waits through one that has a finding or is set aside. If it waits for none, it's *ready*.
- A ready inspection's *worth* is the most pairs that are separated by it, or by any one inspection that waits for it.
- Before beginning an inspection, the chair sees the votes still to cast and what each finding would rule out. If either has changed since, the beginning is refused, and the chair can press again.
- A finding can be entered for an inspection that was never begun, even one that's waiting. The chair is first told what it's waiting for, and the record names those.
- A link that would make a circle is refused, naming every inspection that would be in one. Making a link that's already there, or taking away one that isn't, does nothing.
- An inspection that has a link can still be reworded.
- A link may be taken away even once its later inspection is no longer still to be done. It can't then be put back, unless that inspection was only set aside.
- There's no smallest board, so a chair who sits alone is two-thirds of it.
- An inspection separates a pair only if one cause is agreed to predict a positive finding and the other a negative one. "Neither" separates no pair.
- The chair may remove any cause that has no votes.
- A finding is positive, negative or inconclusive. An inconclusive one locks the votes and rules nothing out. To try again, list a new inspection.
- A cause that's listed after an inspection is locked has no votes on it, so its finding can't rule that cause out.
- The ready inspections with the highest worth are all recommended. None is recommended if that's zero, or once the investigation is concluded.
- The overview says which inspection a recommended one clears the way for. It also names those still to be done that separate the most pairs, unless that's zero, with what they wait for.
- When the overview names the pairs that no remaining inspection separates, one that's under way counts as remaining.
- A status of "Best next" means ready and recommended.
- An inspection that's set aside isn't recommended until the chair brings it back. While an open investigation has nothing recommended, the overview names each one that would separate a pair of surviving causes, with how many.
- The votes of someone who has left the board don't count on inspections that are still to be done. They count again if that person is seated again.
- A conclusion is the chair's summary, shown with whichever causes survive. It can't pick one of them. The board and its chair can still be changed afterward, so that there's always someone who can reopen it.
- Only someone who can sign in is seated or made chair. A member whose account is later disabled still counts as part of the board when votes are counted, until they're taken off it.
- Until an investigation's first inspection is listed, the chair or an admin changes its board at once. From then on that's a request, even if the inspection is removed or the investigation is concluded. Stepping down and handing over the chair never are.
- A member who asks has thereby approved. A request is counted when it's made and at each approval, with the chair and anyone it would remove, and takes effect if it has enough. Seating several people at a time is one request.
- An approval counts only while its member can sign in. If disabling an account leaves a request with enough, it waits until a member approves it, which one who already has can do again.
- A waiting request changes nothing and holds up no beginning or finding, but a second one is refused. It lapses if someone steps down.
- An approval or a withdrawal is refused if the request that was on screen is no longer waiting, even if the same change has been asked for again. An approval is also refused while the asker couldn't make the request, which goes on waiting.
- The list of investigations tells each member who hasn't approved a waiting request that their approval is wanted, even while it would be refused. The request itself says why.
- The record has each request and how it ended. For one that took effect, it names who approved and which members couldn't sign in.
- A member is asked for their vote, and a dispute is listed, only for a surviving cause and an inspection that's still to be done. So a cause that a correction brings back may have no votes on the findings that came in between. A conclusion leaves the disputes listed.
- Disputes are listed by how many more pairs their inspection would separate if the board settled on a side that has a vote, with the most first.
- A vote's button shows as chosen as soon as it's pressed, and goes back if that isn't saved. Each choice is saved in turn, so a change that's made on the way to the last goes on the record.
- A vote may have a reason, which goes when the vote is changed. One that arrives after that is refused. A first reason isn't put on the record.
- "Neither on the rest" votes neither on each prediction that the member is asked to vote on, for one inspection on its screen, or for one cause on the Predictions screen. It says how many votes that is, and isn't offered if it's none.
- A press for a cause leaves its blanks on an inspection that's locked or set aside. One that's set aside is offered once the chair brings it back.
- Those are ordinary first votes. Each has the time of the press and no reason, and adds nothing to the record.
- If the predictions that the press would fill, or their titles or details, aren't the ones that were on the member's screen, it casts nothing and says so. They can press again. Other people's votes don't stop it.
- Such a change from elsewhere also stops the next press if the open screen has already drawn it, since the member may not have noticed. That happens once for the whole matrix, and not once for each row.
- The printed matrix has every cause, inspection and cell, in tables of four inspections. On upright Letter paper, each sheet has the headings of its cells, nothing overlaps, no ordinary word is broken, and the type is at least 7 points.
- A dialog asks before it throws away what's been typed in it, unless its Cancel is pressed.
- Causes are numbered C1, C2 and so on, and inspections I1, I2.
- Whoever may seat people on a board sees every account's name and email address, to tell namesakes apart. Whoever sees a waiting request sees the addresses of those it concerns.
- An investigation has up to 50 causes and 50 inspections, and no two of a kind have the same title. Capitals, extra spaces and invisible characters, which include control characters, don't make a title different.
- A cause, an inspection or an investigation can't be given a title that has only spaces and invisible characters. A saved title that would now be refused stays, and takes votes, but an edit has to replace it.

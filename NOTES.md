# Notes

## Open questions
- **Should a reason that's edited go on the record too?** It's quoted only when its vote is changed or taken back. So a member who clears their reason first, and then changes the vote, leaves no trace of it.

## Rules that must always hold
### Causes and findings
1. A cause is ruled out when a finding contradicts a prediction that two-thirds of the board backed, and in no other way.
2. For a prediction, two-thirds means of the whole board, with its chair and those who haven't voted. Exactly two-thirds is enough.
3. Nobody can cast, change, explain or take back a vote on an inspection once its finding is in.
4. A finding is judged by the board as it was when the finding was entered, whoever joins or leaves afterward.
5. A finding is never erased. The chair can correct one, which keeps the earlier entry and leaves the votes locked.
6. The inspection that's recommended is one that's still to be done, and no other such inspection separates more pairs of surviving causes.
7. Nobody can reword or remove a cause or an inspection that has votes on it.
8. A concluded investigation takes no cause, inspection, vote or finding until the chair reopens it.
9. Nothing on the record is ever edited or removed.

### Who may see and do what
10. Only an investigation's board, and admins, can see anything of it.
11. Only a board member votes, only in their own name, and once on each prediction.
12. Only the chair enters or corrects a finding, sets an inspection aside, concludes or reopens. The chair is always on the board.
13. Someone who has voted leaves the board only by stepping down, or at an admin's request.
14. Once an inspection has been listed, nobody is seated, or taken off by someone else, unless two-thirds of the members who can sign in approved that very change. If no member can sign in, an admin's request is enough.
15. Only a member approves a request, in their own name, and once.
16. Only an admin disables or enables an account.

| Who | May |
|-|-|
| Anyone with an account | See the investigations whose boards they're on |
| Staff | Also open an investigation, which they then chair, invite members, and withdraw their invitations |
| A board member | List causes and inspections, reword or remove their own, vote, see everyone's votes, approve a request, and step down |
| The chair | Also reword or remove anyone's, edit the description, ask to change the board, withdraw a request, hand over the chair, and do what rule 12 lists |
| An admin | Read every investigation, ask to change its board, withdraw a request, and change its chair, as when someone has left. Give roles, and disable or enable any account but their own. An admin has no vote or approval without a seat |

### What the board can rely on later
17. A vote is on a cause and an inspection that are listed, and a number is never used again.
18. An inspection that's set aside takes no vote, finding or rewording until the chair brings it back.
19. Only its finding locks an inspection, and the last correction of that finding stands.
20. A vote that's changed or taken back goes on the record, with the whole of any reason that it had. So does each request, and each change to a board, a cause, an inspection, a finding or a conclusion.
21. An entry, a finding or a conclusion names who made it, and when. A vote has the time that it was cast or last changed.

## Other rules
- A prediction is *agreed* when two-thirds back it, *disputed* when it isn't agreed and its votes differ, and otherwise *awaiting votes*.
- Votes lock when the finding is entered, and not when the inspection is made.
- There's no smallest board, so a chair who sits alone is two-thirds of it.
- An inspection separates a pair only if one cause is agreed to predict a positive finding and the other a negative one. "Neither" separates no pair.
- The chair may remove any cause that has no votes.
- A finding is positive, negative or inconclusive. An inconclusive one locks the votes and rules nothing out. To try again, list a new inspection.
- A cause that's listed after a finding has no votes on it, so that finding can't rule it out.
- Inspections that separate equally many pairs are all recommended. None is recommended if none separates a pair, or once the investigation is concluded.
- An inspection that's set aside isn't recommended until the chair brings it back.
- The votes of someone who has left the board don't count on inspections that are still to be done. They count again if that person is seated again.
- A conclusion is the chair's summary, shown with whichever causes survive. It can't pick one of them. The board and its chair can still be changed afterward, so that there's always someone who can reopen it.
- Only someone who can sign in is seated or made chair. A member whose account is later disabled still counts as part of the board when votes are counted, until they're taken off it.
- Until an investigation's first inspection is listed, the chair or an admin changes its board at once. From then on that's a request, even if the inspection is removed or the investigation is concluded. Stepping down and handing over the chair never are.
- A member who asks has thereby approved. A request is counted when it's made and at each approval, with the chair and anyone it would remove, and takes effect if it has enough. Seating several people at a time is one request.
- An approval counts only while its member can sign in. If disabling an account leaves a request with enough, it waits until a member approves it, which one who already has can do again.
- A waiting request changes nothing and holds up no finding, but a second one is refused. It lapses if someone steps down.
- An approval or a withdrawal is refused if the request that was on screen is no longer waiting, even if the same change has been asked for again. An approval is also refused while the asker couldn't make the request, which goes on waiting.
- The list of investigations tells each member who hasn't approved a waiting request that their approval is wanted, even while it would be refused. The request itself says why.
- The record has each request and how it ended. For one that took effect, it names who approved and which members couldn't sign in.
- A member is asked for their vote, and a dispute is listed, only for a surviving cause and an inspection that's still to be done. So a cause that a correction brings back may have no votes on the findings that came in between. A conclusion leaves the disputes listed.
- Disputes are listed by how many more pairs their inspection would separate if the board settled on a side that has a vote, with the most first.
- A vote may have a reason, which goes when the vote is changed. One that arrives after that is refused.
- A dialog asks before it throws away what's been typed in it, unless its Cancel is pressed.
- Causes are numbered C1, C2 and so on, and inspections I1, I2.
- Whoever may seat people on a board sees every account's name and email address, to tell namesakes apart. Whoever sees a waiting request sees the addresses of those it concerns.
- An investigation has up to 50 causes and 50 inspections, and no two of a kind have the same title. Capitals, extra spaces and invisible characters don't make a title different.

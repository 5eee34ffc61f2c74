# Notes

## Rules that must always hold
### Causes and findings
1. A cause is ruled out when a finding contradicts a prediction that two-thirds of the board backed, and in no other way. That's two-thirds of the whole board, with its chair and those who haven't voted, and exactly two-thirds is enough.
2. An inspection is locked for good when it begins, or when its finding is entered if it never began, and by nothing else. From then on nobody can cast, change, explain or take back a vote on it, and it isn't begun, reworded, removed or set aside. Its finding is judged by the board as it was when it locked, whoever joins or leaves afterward.
3. A finding is never erased. The chair can correct one, which keeps the earlier entry, and the last correction stands.
4. A vote is on a cause and an inspection that are listed, and nobody can reword or remove one that has votes on it. A number is never used again.
5. An inspection that's set aside isn't voted on, begun, given a finding, reworded or removed until the chair brings it back.
6. An investigation isn't concluded while an inspection is under way. A concluded one takes no cause, inspection, vote, beginning, change of order or finding until the chair reopens it.

### The order
7. Only an inspection that's ready is begun or recommended, and no ready inspection is worth more than one that's recommended.
8. Only an inspection that's still to be done is put after another. Both are listed, neither is removed while the link is there, and the order never has a circle.

### Who may see and do what
9. Only an investigation's board, and admins, can see anything of it.
10. Only a board member votes or approves a request, only in their own name, and once on each prediction or request.
11. Only the chair begins an inspection, changes the order, enters or corrects a finding, sets an inspection aside, concludes or reopens. The chair is always on the board.
12. Once an inspection has been listed, nobody is seated, or taken off by someone else, unless two-thirds of the members who can sign in approved that very change. If no member can sign in, an admin's request is enough.
13. Someone who has voted leaves the board only by stepping down, or at an admin's request.
14. Only an admin disables or enables an account, and nobody else can let a disabled account's address back in.

### What's never lost or undone unseen
15. The record has each change to a board, a cause, an inspection, the order, a finding or a conclusion, each beginning, each request, and each vote that's changed or taken back. It quotes the whole of a reason, or of an investigation's title or description, that's replaced or lost, unless that was blank. Nothing on it is ever edited or removed.
16. An entry, a beginning, a finding or a conclusion names who made it, and when. A vote has the time that it was cast or last changed.
17. A member's last choice on a prediction is their vote, or they're told that it wasn't saved. Taking the vote back is a choice too.
18. "Neither on the rest" casts all of the votes that it offered, or none, and never any other. It never changes a vote that's already cast, or that vote's reason or time.

## Other rules
### Roles
| Who | May |
|-|-|
| Anyone with an account | See the investigations whose boards they're on |
| Staff | Also open an investigation, which they then chair, invite members, and withdraw their invitations, unless the account is disabled |
| A board member | List causes and inspections, reword or remove their own, vote, see everyone's votes, approve a request, and step down |
| The chair | Also reword or remove anyone's, edit the description, ask to change the board, withdraw a request, hand over the chair, and do what rule 11 lists |
| An admin | Read every investigation, ask to change its board, withdraw a request, and change its chair, as when someone has left. Give roles, and disable or enable any account but their own. Withdraw a disabled account's invitation. An admin has no vote or approval without a seat |

### Titles
- No two of an investigation's causes have the same title, and nor do two of its inspections. Capitals, extra spaces and invisible characters, which include control characters, don't make a title different.
- A cause, an inspection or an investigation can't be given a title that has only spaces and invisible characters. If a saved title would now be refused, an edit has to replace it.

### Votes
- A prediction that isn't agreed is *disputed* if its votes differ, and otherwise *awaiting votes*.
- A member is asked for their vote, and a dispute is listed, only for a surviving cause and an inspection that's still to be done. A concluded investigation asks for no votes, but lists its disputes.
- Disputes are listed by how many more pairs their inspection would separate if the board settled on a side that has a vote, with the most first.
- The votes of someone who has left the board don't count on inspections that are still to be done. They count again if that person is seated again.
- A vote's button shows as chosen as soon as it's pressed, and goes back if that isn't saved. Each choice is saved in turn, so a change that's made on the way to the last goes on the record.
- A vote may have a reason, which goes when the vote is changed. One that arrives after that is refused. A first reason isn't put on the record.
- "Neither on the rest" votes neither on each prediction that the member is asked to vote on, for one inspection on its screen, or for one cause on the Predictions screen. It says how many votes that is, and isn't offered if it's none. They're ordinary first votes, with the time of the press, no reason and no entry on the record.
- That press casts nothing, and says so, if the predictions that it would fill, or their titles or details, aren't the ones that were on the member's screen. Other people's votes don't stop it, and they can press again. Apart from the cases in README.md's limits, a change from elsewhere that the open screen has already drawn stops it too, once for the whole matrix, since the member may not have noticed.

### Inspections
- An inspection is *under way* from when it's begun until its finding is entered. It's *still to be done* if it isn't begun, isn't set aside, and has no finding.
- One that's still to be done *waits for* each that it comes after, directly or through any others, until that one has a finding of any kind or is set aside. So it also waits through one that has a finding or is set aside. If it waits for none, it's *ready*.
- Before beginning an inspection, the chair sees the votes still to cast and what each finding would rule out. If either has changed since, the beginning is refused, and the chair can press again.
- A finding can be entered for an inspection that was never begun, even one that's waiting. The chair is first told what it's waiting for, and the record names those.
- An inconclusive finding rules nothing out, and is what the chair enters if the work is called off. To try again, list a new inspection.
- A link that would make a circle is refused, naming every inspection that would be in one. Making a link that's already there, or taking away one that isn't, does nothing.
- A link may be taken away even once its later inspection is no longer still to be done. It can't then be put back, unless that inspection was only set aside.

### The overview
- A ready inspection's *worth* is the most pairs that are separated by it, or by any one inspection that waits for it. Those with the highest worth are all recommended. None is recommended if that's zero, or once the investigation is concluded.
- The overview says which inspection a recommended one clears the way for. It also names those still to be done that separate the most pairs, unless that's zero, with what they wait for.
- When it names the pairs that no remaining inspection separates, one that's under way counts as remaining.
- While an open investigation has nothing recommended, it names each inspection that's set aside and would separate a pair of surviving causes, with how many.
- A conclusion is the chair's summary, shown with whichever causes survive. It can't pick one of them. The board and its chair can still be changed afterward, so that there's always someone who can reopen it.

### Changing the board
- Only someone who can sign in is seated or made chair. A member whose account is later disabled still counts as part of the board when votes are counted, until they're taken off it.
- Until an investigation's first inspection is listed, the chair or an admin changes its board at once. From then on that's a request, even if the inspection is removed or the investigation is concluded. Stepping down and handing over the chair never are.
- A member who asks has thereby approved. A request is counted when it's made and at each approval, with the chair and anyone it would remove, and takes effect if it has enough. Seating several people at a time is one request.
- An approval counts only while its member can sign in. If disabling an account leaves a request with enough, it waits until a member approves it, which one who already has can do again.
- A waiting request changes nothing and holds up no beginning or finding, but a second one is refused. It lapses if someone steps down.
- An approval or a withdrawal is refused if the request that was on screen is no longer waiting, even if the same change has been asked for again. An approval is also refused while the asker couldn't make the request, which goes on waiting.
- The list of investigations tells each member who hasn't approved a waiting request that their approval is wanted, even while it would be refused. The request itself says why.
- The record says how each request ended. For one that took effect, it names who approved and which members couldn't sign in.
- Whoever may seat people on a board sees every account's name and email address, to tell namesakes apart. Whoever sees a waiting request sees the addresses of those it concerns.

### The page
- The printed matrix has every cause, inspection and cell, in tables of four inspections. On upright Letter paper, each sheet has the headings of its cells, nothing overlaps, no ordinary word is broken, and the type is at least 7 points.
- A dialog asks before it throws away what's been typed in it, unless its Cancel or "Take back my vote" is pressed.

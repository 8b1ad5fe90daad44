# Notes
These are the rules that must always hold, and then the other rules that neither SPEC.md nor README.md gives. No question about the spec is open. A fault is *open* in a student while it's observed and unresolved, and an *observer* is a senior member or a teacher.

## Rules that must always hold
| Person | Sees | Does |
|-|-|-|
| A newcomer, who has joined by themselves | Nothing | Waits for the teacher to let them in |
| A student | Their own current correction, and their own resolved faults | Practices |
| A senior member | The same, and the students' names, the list of faults and their own notes and marks of today and yesterday | Notes the faults that they saw in others, and marks whom they watched |
| The teacher | Everything | Notes and marks too. Only she changes the faults and their links, resolves a fault, pins or unpins, sets the number of clear practices, gives roles, and changes a name or an address |

- Nobody can find out or do more than the table gives them. So neither a student nor a senior member can find out what else was noted about them, how much, or by whom. Only a teacher learns of a note or a mark that someone else made, another student's correction or resolved faults, what looks gone, or a pin.
- A student has exactly one correction while any fault of theirs is open, and otherwise none. The student, their page and the overview always have the same one.
- The correction is the pinned fault, unless the pin is waiting. Otherwise it's the open fault that explains the most of the student's other open faults. Pinned or not, a fault is never chosen while one of its causes is open.
- A fault that was resolved today isn't that student's correction today, unless the teacher undoes it. The one exception takes a clock that was wrong by a day or more: a note that was saved after the resolution, and is dated later than today or earlier than yesterday, counts until the fault is resolved again.
- No fault ever causes itself, directly or through others. The teacher can't save a link that would make it.
- A fault that's in anyone's notes or resolutions can't be deleted, and deleting a fault never changes anyone's correction.
- Nobody notes a fault in someone else's name, or about themselves. Only its author can change a note, and only its author or the teacher can remove it.
- A mark follows a tick's rules: who may make it, about whom, for which days, who may remove it, and what happens when someone is disabled or their invitation is withdrawn.
- Whatever an observer enters on a checklist is saved for that student, or they're warned before they leave it.
- No mark, and no change to the number of clear practices, ever resolves a fault or changes anyone's correction. Pinning and unpinning change no note, mark or resolution, and nobody else's correction.
- Resolving together resolves exactly the selected faults or none of them, and each looked gone at that moment. If nothing else has changed, the correction is then the one that the teacher was shown.
- An invitation makes only a student or a senior member, and nobody is made a teacher until they've accepted.
- A name is given on joining or in an invitation. Changing a name or an address changes nothing else about the person. An address never changes once its owner has accepted, and no earlier link works after it has changed.
- No change makes two names in the circle alike, or two faults' names, or gives a person or a fault a name with nothing visible. Names are alike when they differ only in capitals, spaces, invisible characters or full-width forms. The circle includes the invited and the disabled, but no newcomer, even one who was turned away.

## Other rules
### Corrections and faults
- A cause of a cause is a cause. If a narrow stance leads to locked knees, and those to tense shoulders, the stance explains the shoulders even if nobody noted the knees.
- A tie goes only by the notes that no resolution has settled, so a fault that comes back starts afresh. How often a fault was noted doesn't count.
- A correction, and what looks gone, follow every change at once, and not only in the morning.
- Senior members are students too. Others note their faults, and they get a correction like anyone else.
- Days are Taipei's, wherever the reader or the server is.
- The teacher's personal word about a fault is shown whenever that fault is the student's correction, including if it comes back.
- A fault that has both a cause and an effect can't be deleted until the teacher changes its links. Any other's links go with it.
- The common faults can only be loaded into an empty list, in the language that the teacher is reading.

### The checklist
- Every way out of a checklist, by a link or by Back, first sends each remark that's being typed. Reloading and signing out ask first. While the next screen loads, the checklist stays up but takes no tick, mark or remark.
- If a remark can't be saved, its author stays with the text and the reason. If a change to a tick or the mark can't be, they stay, the boxes show what's saved, and their next tap on a way out leaves.
- Leaving or not, such a change gets a notice that names the student and the box, and says if the page can't tell whether it was saved. After a bad line the notice lasts, on other screens too, until it's dismissed or that box is tried again.
- Unticking a box asks first if it has a remark, saved or being typed.
- A mark means that whatever its author left unticked wasn't seen. It's saved at once and has no remark, and no tick counts as one. An observer's list shows whom they've marked for that day.

### Resolving
- Resolving a fault settles the notes of it that are there, and every note for that day or the day before, whenever it's saved and whoever makes it. Such a note looks like any other tick to its author, and is listed for the teacher under the first resolution that settles it.
- Any other later note brings the fault back, and the student's list still shows that it was once resolved. That includes a note for a still earlier day, which only a wrong clock can give. If a wrong clock dated the resolution far ahead, it settles the notes for that date and the day before when they come.
- If her screen is out of date, resolving is refused with the reason, and she's shown what has changed and can press again. Resolving together isn't stopped by a change to a fault that she didn't select, or by the student's having just left the overview.
- The teacher can undo any resolution by itself, and the notes that it settled then count again, unless a later one settles them too. Removing a note as a mistake leaves nothing in the student's list.

### What looks gone
- The number of clear practices is one whole number from 1 to 30 for the circle, which is set on Ready to resolve.
- A student's page shows when each open fault was last seen, its clear practices and whether it looks gone. It also shows who watched on which days, and the teacher can remove a mark there.
- The overview shows when each student was last watched, flags a correction that looks gone, and counts the students who have a fault that looks gone. A mark that a wrong clock dated ahead is listed on the student's page, but isn't the day last watched until that day comes.
- Ready to resolve lists those same students. Those whose correction looks gone come first, and each group is in order of name. Their faults that look gone are in the teacher's order and start selected. One that she deselects stays so until she selects it again or reloads the page, even if it leaves the list and comes back, or she looks at another screen in between.

### Pins
- A student has one pin at most, so another replaces it. The current correction can be pinned too. A refusal gives its reason, which names an open cause if there is one.
- A student's page and the overview label a pinned correction. What to teach next and Ready to resolve go by the correction that the student sees.
- A pin waits, doing nothing, while its fault's notes are all unticked or removed, or one of its causes is open. The student's page says which, and the teacher can unpin it there.
- A pin doesn't expire, and once it has ended, its fault's return doesn't restore it. Unpin only ends the pin of the fault that it names, so on a screen that hasn't caught up with another teacher's pin it does nothing, and the page then shows the newer one.

### Accounts and names
- Someone who is invited can be noted before they accept. Until they do, inviting their address again under the same name, whatever its capitals, sends a new link and sets the role. Any other name is refused, even one that's alike, so to mend its spelling the teacher renames them.
- Correcting an invitee's address frees the old one and mails a link to the new one, even if that's the same. The link lasts as a new invitation's does. It's refused with the reason, changing nothing, if the address is invalid or another account's, or if another teacher has just corrected it.
- A disabled invitee's address is corrected too, but nothing is mailed, since no link works for a disabled account. The teacher is told to enable it and invite them again.
- An invitation as a teacher that an earlier release sent still stands, but sending it again makes a student or a senior member. Its address can't be corrected until the teacher has made them one of those, and the refusal says so.
- Inviting, renaming or letting in is refused if that person's name would be alike to another's in the circle, and the refusal says whose. That covers renaming a newcomer, and giving a role to one who was turned away, whom People lists as disabled. Joining is never refused for a name that's taken.
- An older book may already have names that are alike or blank. Such a fault's other details can be changed while its name stays exactly as it is, and such a person can be let in, invited again or given a role. People marks people's names that are alike, until one is renamed.
- A teacher who's added at start-up is named Teacher, or else the first of Teacher 2, Teacher 3 and so on that's free.
- Someone whose account is disabled leaves the lists and the totals. Their record stays, and the notes and marks that they made still count. Nobody goes back to being a newcomer.

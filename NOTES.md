# Notes

## Open questions about the spec
Each has an answer for now, which the owner may want to change.

1. **Can the teacher correct the address of someone whom an earlier release invited as a teacher?** Not until she has made them a student or a senior member, and the refusal says so. The ticket has the role stay, but the new link would then be an invitation that makes a teacher, which a rule below forbids.
2. **What does correcting the address of a disabled invitee do?** It changes the address and ends the earlier links, but mails nothing, since no link works for a disabled account. She's told to enable it and invite them again.

## Rules that must always hold
Who may see and do what:

| Person | Sees | Does |
|-|-|-|
| A newcomer, who has joined by themselves | Nothing | Waits for the teacher to let them in |
| A student | Their own current correction, and their own resolved faults | Practices |
| A senior member | The same, and the students' names, the list of faults and their own notes and marks of today and yesterday | Notes the faults that they saw in others, and marks whom they watched |
| The teacher | Everything | Lists faults, links them, notes them, marks whom she watched, resolves faults, pins a correction, sets the number of clear practices, gives roles, and renames people |

- A student is shown one correction at most, and always has one while any fault of theirs is observed and unresolved.
- The correction is the fault that the teacher has pinned for that student, unless the pin is waiting. Otherwise it's the observed, unresolved fault that explains the most of the student's other observed, unresolved faults.
- The student, their page and the overview always have the same correction.
- A fault is never chosen while one of its causes is also observed and unresolved in that student, even if it's pinned.
- A fault that was resolved today isn't that student's correction today, unless the teacher undoes it. The one exception takes a clock that was wrong by a day or more: a note that was saved after the resolution, and is dated later than today or earlier than yesterday, counts until the fault is resolved again.
- No fault ever causes itself, directly or through others. The teacher can't save a link that would make it.
- A student can't find out what else was noted about them, how much, or by whom, and can't find out anything about another student.
- A senior member doesn't see anyone else's notes, correction or resolved faults.
- Only the teacher changes the faults and their links, and only the teacher resolves a fault.
- Only a senior member or the teacher notes a fault. Nobody notes one in someone else's name, or about themselves.
- An invitation makes only a student or a senior member, and nobody is made a teacher until they've accepted.
- Whatever an observer enters on a checklist is saved for that student, or they're warned before they leave it.
- Only its author can change a note. Only its author or the teacher can remove it.
- A mark that someone watched a student's whole form follows a tick's rules: who may make it, about whom, for which days, who may remove it, and what happens when someone is disabled or their invitation is withdrawn.
- No mark, and no change to the number of clear practices, ever resolves a fault or changes anyone's correction. Only a teacher sets that number.
- Resolving together resolves exactly the selected faults or none of them, and each looked gone at that moment. If nothing else has changed, the correction is then the one that the teacher was shown.
- Only a teacher can find out what looks gone, or anything about a mark that someone else made.
- Only a teacher pins or unpins, and nobody else is told of a pin.
- Pinning and unpinning change no note, mark or resolution, and nobody else's correction.
- A fault that's in anyone's notes or resolutions can't be deleted, and deleting a fault never changes anyone's correction.
- Only a teacher changes an address, never once its owner has accepted, and no earlier link works afterwards. The name, the role and the whole record stay.
- A name is given on joining or in an invitation, and after that only a teacher changes it. That changes nothing else about the person.
- No change makes two names in the circle alike, which is when they differ only in capitals, spaces, invisible characters or full-width forms. The circle includes the invited and the disabled, but no newcomer.
- No change makes two faults' names alike in that sense, or gives a person or a fault a name with nothing visible.

## Other rules
- A cause of a cause is a cause. If a narrow stance leads to locked knees, and those to tense shoulders, the stance explains the shoulders even if nobody noted the knees.
- Of two faults that explain equally many, the one that was first seen on an earlier day wins, and then the one that the teacher listed first. Notes that a resolution has settled are left out, so a fault that comes back starts afresh. How often a fault was noted doesn't count.
- A correction changes as soon as a note, a link, a resolution or a pin does, and not only in the morning.
- Senior members are students too. Others note their faults, and they get a correction like anyone else.
- Days are Taipei's, wherever the reader or the server is.
- A note is for today's practice or yesterday's. After that its author can no longer change it or untick it, though the teacher can still remove it.
- Leaving a checklist by any link, or by Back, first saves every remark that's being typed. If one can't be saved, its author stays there with the text, and is told why. Reloading, signing out or a Back that leaves the app asks first.
- Leaving also waits for every change to a tick or the mark. If one can't be saved, its author stays, the boxes show what's saved, and their next tap on a way out leaves.
- Each such change gets a notice that names the student and the box, whether or not they were leaving. After a bad line it lasts, on other screens too, until it's dismissed or that box is tried again. If the page can't tell whether the change was saved, it says that instead.
- While the next screen loads, the checklist stays up but takes no tick, mark or remark.
- Unticking a box that has a remark, saved or being typed, asks first. A box without one takes one tap.
- One person's tick for one fault in one student on one day counts once.
- Resolving a fault settles the notes of it that are there, and every note for that day or the day before, whenever it's saved and whoever makes it. Such a note is accepted, looks like any other tick to its author, and is listed for the teacher under the first resolution that settles it.
- Any other later note brings the fault back, and the student's list still shows that it was once resolved. That includes a note for a still earlier day, which only a wrong clock can give. If a wrong clock dated the resolution far ahead, it settles the notes for that date and the day before when they come.
- The teacher isn't allowed to resolve a fault from a screen that's missing a newer note of it. She's shown the note, and can press again.
- The second for which Resolve buttons are disabled also follows a resolution that's refused, since that can move them too.
- The teacher can undo a resolution, and the notes that it settled then count again, unless a later one settles them too. Removing a note as a mistake leaves nothing in the student's list.
- A mark means that whatever its author left unticked wasn't seen. It's saved at once and has no remark. It neither sets nor clears a tick, and no tick or old note counts as one. An observer's list shows whom they've marked for that day.
- An open fault was last seen on the latest day for which one of its notes still counts, whoever made it. Each later day, up to today, on which anyone marked that student is one clear practice, however many watched.
- A fault looks gone when it has at least the needed number of clear practices. That's one whole number from 1 to 30 for the circle, which is set on Ready to resolve. It's 5 at first, in an older book too. All this follows at once from any change to notes, marks, resolutions or the number.
- A student's page shows when each open fault was last seen, its clear practices and whether it looks gone. It also shows who watched on which days, and the teacher can remove a mark there.
- The overview shows when each student was last watched, flags a correction that looks gone, and counts the students who have a fault that looks gone.
- A mark that a wrong clock dated ahead isn't the day that a student was last watched until that day comes. Their page lists it, so the teacher can remove it.
- Ready to resolve lists those same students. Those whose correction looks gone come first, and each group is in order of name. Their faults that look gone are in the teacher's order and start selected, and she's shown what the correction would be without the selected ones.
- A fault that she deselects there stays so until she selects it again or reloads the page, even if it leaves the list and comes back, or she looks at another screen in between.
- Resolving together makes an ordinary resolution of today for each selected fault, which can be undone by itself. It's refused, with the reason, if none is selected, or if one of them is no longer open, no longer looks gone, or has different notes from those that her screen went by. A change to any other fault doesn't stop it, and nor does the student's having just left the overview.
- Any one open fault can be resolved from the student's page, whether or not it looks gone.
- On a student's page, the teacher can pin an open fault that has no open cause, including the current correction. A student has one pin at most, so another replaces it. Pinning any other fault is refused with the reason, which names an open cause, and leaves an earlier pin in place.
- Unpin only ends the pin of the fault that it names. On a screen that hasn't caught up with another teacher's pin it does nothing, and the page then shows the newer pin.
- A student sees a pinned correction like any other. Their page and the overview label it as pinned, and the page names what the correction would otherwise be. What to teach next and Ready to resolve go by the correction that the student sees.
- A pin waits, doing nothing, while its fault's notes are all unticked or removed, or one of its causes is open, whether by a note, a link or an undone resolution. The student's page says which, and the teacher can unpin it there.
- A pin doesn't expire. It ends when the teacher unpins it, deletes its fault, or resolves that fault in that student, alone or with others. Neither undoing the resolution nor the fault's return restores it.
- The teacher's personal word about a fault is shown whenever that fault is the student's correction, including if it comes back.
- Someone who is invited can be noted before they accept. Withdrawing the invitation deletes their record, their pin and the marks about them.
- Each person needs an email address of their own. Until they accept, inviting it again under the same name, whatever its capitals, sends a new link and sets the role. Another name is refused, so to mend its spelling the teacher renames them.
- Correcting an invitee's address mails a link to the new one, which lasts as a new invitation's does, and frees the old one. Saving the same address sends a new link too. It's refused with the reason, changing nothing, if the address is invalid or another account's, if they've accepted, or if another teacher has just corrected it.
- Inviting, renaming or letting in is refused if that person's name would be alike to another's in the circle, and the refusal says whose. Joining is never refused for a name that's taken.
- A newcomer who was turned away isn't in the circle and holds no name, though People lists them as disabled. Their name is checked if they're ever given a role.
- A waiting newcomer can't be renamed to a name like one in the circle.
- A book that already has names that are alike or blank works as any other does. Such a fault's other details can be changed while its name stays exactly as it is, and such a person can be let in, invited again or given a role. People marks people's names that are alike, until one is renamed.
- A teacher who's added at start-up is named Teacher, or else the first of Teacher 2, Teacher 3 and so on that's free.
- Teachers are equals, so one can demote or disable another. An invitation as a teacher that an earlier release sent still stands, but sending it again makes a student or a senior member.
- Someone whose account is disabled leaves the lists and the totals. Their record stays, and the notes and marks that they made still count. Nobody goes back to being a newcomer.
- A fault that has both a cause and an effect can't be deleted until the teacher changes its links. Any other's links go with it.
- The common faults can only be loaded into an empty list, in the language that the teacher is reading.

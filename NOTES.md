# Notes

## Open questions about the spec
Each has an answer for now, which the owner may want to change.

1. **Is a newcomer who was turned away in the circle?** No, though People lists them as disabled. Otherwise the teacher couldn't turn away a second Ann without renaming her, and a stranger could hold on to a name. Their name is checked if they're ever given a role.
2. **May a waiting newcomer be renamed to a name like one in the circle?** No, since they couldn't then be let in.
3. **Which wins after a wrong clock: that today's verdict stands, or that a note for another day counts?** The note. If one that was saved after today's resolution is dated later than today or earlier than yesterday, the fault is open today. That takes a clock that was wrong by a day or more, and resolving it again settles the note.

## Rules that must always hold
Who may see and do what:

| Person | Sees | Does |
|-|-|-|
| A newcomer, who has joined by themselves | Nothing | Waits for the teacher to let them in |
| A student | Their own current correction, and their own resolved faults | Practices |
| A senior member | The same, and the students' names, the list of faults and their own notes of today and yesterday | Notes the faults that they saw in others |
| The teacher | Everything | Lists faults, links them, notes them, resolves them, gives roles, and renames people |

- A student is shown one correction at most, and always has one while any fault of theirs is observed and unresolved.
- The correction is the observed, unresolved fault that explains the most of the student's other observed, unresolved faults.
- A fault is never chosen while one of its causes is also observed and unresolved in that student.
- A fault that was resolved today isn't that student's correction today, unless the teacher undoes it.
- No fault ever causes itself, directly or through others. The teacher can't save a link that would make it.
- A student can't find out what else was noted about them, how much, or by whom, and can't find out anything about another student.
- A senior member doesn't see anyone else's notes, correction or resolved faults.
- Only the teacher changes the faults and their links, and only the teacher resolves a fault.
- Only a senior member or the teacher notes a fault. Nobody notes one in someone else's name, or about themselves.
- An invitation makes only a student or a senior member, and nobody is made a teacher until they've accepted.
- Only its author can change a note. Only its author or the teacher can remove it.
- A fault that's in anyone's record can't be deleted, and deleting a fault never changes anyone's correction.
- A name is given on joining or in an invitation, and after that only a teacher changes it. That changes nothing else about the person.
- No change makes two names in the circle alike, which is when they differ only in capitals, spaces, invisible characters or full-width forms. The circle includes the invited and the disabled, but no newcomer.

## Other rules
- A cause of a cause is a cause. If a narrow stance leads to locked knees, and those to tense shoulders, the stance explains the shoulders even if nobody noted the knees.
- Of two faults that explain equally many, the one that was first seen on an earlier day wins, and then the one that the teacher listed first. Notes that a resolution has settled are left out, so a fault that comes back starts afresh. How often a fault was noted doesn't count.
- A correction changes as soon as a note, a link or a resolution does, and not only in the morning.
- Senior members are students too. Others note their faults, and they get a correction like anyone else.
- Days are Taipei's, wherever the reader or the server is.
- A note is for today's practice or yesterday's. After that its author can no longer change it or untick it, though the teacher can still remove it.
- Leaving a checklist by any link, or by Back, first saves every remark that's being typed. If one can't be saved, its author stays there with the text, and is told why. Reloading or signing out asks first.
- Unticking a box that has a remark, saved or being typed, asks first. A box without one takes one tap.
- One person's tick for one fault in one student on one day counts once.
- Resolving a fault settles the notes of it that are there, and every note for that day or the day before, whenever it's saved and whoever makes it. Such a note is accepted, looks like any other tick to its author, and is listed for the teacher under the first resolution that settles it.
- Any other later note brings the fault back, and the student's list still shows that it was once resolved. That includes a note for a still earlier day, which only a wrong clock can give. If a wrong clock dated the resolution far ahead, it settles the notes for that date and the day before when they come.
- The teacher isn't allowed to resolve a fault from a screen that's missing a newer note of it. She's shown the note, and can press again.
- The teacher can undo a resolution, and the notes that it settled then count again, unless a later one settles them too. Removing a note as a mistake leaves nothing in the student's list.
- The teacher's personal word about a fault is shown whenever that fault is the student's correction, including if it comes back.
- Someone who is invited can be noted before they accept. Withdrawing the invitation deletes their record.
- Each person needs an email address of their own. Until they accept, inviting it again under the same name, whatever its capitals, sends a new link and sets the role. Another name is refused, so to mend its spelling the teacher renames them.
- Inviting, renaming or letting in is refused if that person's name would be alike to another's in the circle, and the refusal says whose. Joining is never refused for a name.
- A book that already has names alike works as any other does, and People marks them until one is renamed.
- A teacher who's added at start-up is named Teacher, or else the first of Teacher 2, Teacher 3 and so on that's free.
- Teachers are equals, so one can demote or disable another. An invitation as a teacher that an earlier release sent still stands, but sending it again makes a student or a senior member.
- Someone whose account is disabled leaves the lists and the totals. Their record and the notes that they made stay. Nobody goes back to being a newcomer.
- A fault that has both a cause and an effect can't be deleted until the teacher changes its links. Any other's links go with it.
- The common faults can only be loaded into an empty list, in the language that the teacher is reading.
- No two faults have the same name, whatever their capitals.

# Reviews

## 2027-01-09, after pins were added
**No bug was found.**

### What was tried
This was by scenes, and by the built server with Chromium.
- Pins, with a new link, an open cause, resolving alone and together, a change of role and a double click. A pin raced a resolution 40 times, and none was left.
- Remarks, when leaving by links, by Back, by two Backs at once, after a reload and in the middle of typing Chinese. Also midnight, a slow line, no line, and a checklist left open overnight.
- A stranger, a student at the teacher's addresses, and people who were demoted or disabled with a screen open. A student's open tab was sent nothing for notes and a pin that left her correction as it was.
- Invitations that were repeated, disabled, expired or withdrawn, an ADMIN_EMAIL that's already a member's, odd names, far-off time zones, and a killed server.
- Five years of daily practice: 40 students, 40 faults and over 400,000 notes. The overview took 0.14 s, a student's page opened in 0.5 s, and the server peaked at 275 MB.
- Seven screens at 360 px, in both languages. There was no Chinese font, so the Chinese is still unseen.

### For the owner to decide
None of these is counted as a bug. The first three are gaps that NOTES.md or README.md names.
1. **A pin doesn't always keep a student on a fault.** Cy has Tense shoulders and Rushing, and the teacher pins Tense shoulders. Bo then ticks Narrow stance, and Cy sees Narrow stance. That's the move that the ticket wanted a pin to stop, but SPEC.md's rule about causes calls for it (question 1 in NOTES.md). It can happen to 10 of the 13 common faults. The overview doesn't show that a pin is waiting, so she only learns of it on Cy's page.
2. **A wrong clock can bring back a fault on the day that it's resolved.** The teacher resolves Narrow stance on March 1. The server's clock jumps to March 4, Bo ticks it, and the clock is put right. Cy's March 1 then has Narrow stance both as his correction and as resolved that day.
3. **A student who times their reply can tell roughly how many notes there are about them.** It took 2.6 ms with about 11,000 notes and 0.1 ms with none, on the same machine. A few notes would be lost in a network's noise.
4. **Back asks about a remark, and doesn't save it, if the checklist was opened by its address,** as from a bookmark. The browser's own question appears, and agreeing leaves the remark unsaved. NOTES.md says that Back saves it, which holds for a checklist that was reached from the app.
5. **Names that look blank or the same.** A person or a fault can be named with just a Hangul filler (U+3164), which shows as nothing. A second fault can differ from another by only a doubled or zero-width space.
6. **A very long name overflows a phone.** One of 53 characters, with a word of 35, widened the student's page, and the checklist whose Next button names them.

## 2027-01-09, a second look
**Two bugs were found.** Both are on the checklist, when the line is bad after Next is tapped.

### Bugs
Each starts with the common faults, students Ann and Cy, and senior member Bo, who has opened Ann's checklist from Notes. Both were seen with the built server, in Chromium at a phone's size.

1. **Ann's ticks are lost, and Bo is asked to try them again on Cy's checklist.**
   - *Input.* Bo's phone loses its signal for 40 seconds. Meanwhile he ticks Narrow stance, Leaning and Rushing, and taps Next.
   - *Right answer.* The ticks are saved, or he stays on Ann's checklist and sees that they weren't, as he does for a remark. At the least, he's told whose ticks were lost. The screen says "Each tick is saved at once", and the ticks decide her correction.
   - *What it did.* It showed the three as ticked while it waited. After 30 seconds it dropped them and went on to Cy. Under Cy's name and empty boxes it then said "Rushing: The server can't be reached. Please try again.", and the same for the other two. Nothing names Ann, so doing as it says gives her faults to Cy. Ann has no notes, even once the signal is back.
   - *With one tick,* the notice doesn't name the fault either, or say that anything wasn't saved. The same happens if the page is frozen just after Next, as on a locked phone, and wakes 45 seconds later with a good signal.
   - *With a mark,* the mark can be saved while the tick is lost, whichever he made first. The book then says that he watched Ann and didn't see the fault. With Rushing noted yesterday and the number at 1, it looked gone on the day that he ticked it.
2. **A remark that's begun while the next screen is loading isn't saved.**
   - *Input.* Rushing is ticked, and each request takes 4 seconds. Bo taps Next, or All students. Ann's checklist stays up, so he taps "Add a remark for the teacher" and types "In Cloud Hands".
   - *Right answer.* The remark is saved, or he stays there with the text. NOTES.md says so for every remark that's being typed when a checklist is left by a link.
   - *What it did.* It went on to the next screen, and saved no remark. A notice there quotes the text, but Back doesn't put it in its field, so he has to enter it again.

### What else was tried
- Upgrading a book from the first release, and from the last one before pins, with screens open and a remark half typed. Notes, words, resolutions, sessions and an invitation all lasted. Each older release then refused the book, once it had a pin.
- A second server on the same folder, a folder reached by a link, and a journal that was cut short, changed by one bit, emptied or removed. It refused each book that had lost a change.
- A mail relay that refused, deferred or hung, and a server killed with invitations waiting. Those were sent after the restart, apart from one that had been withdrawn. Also addresses in capitals, a wrong code to join, and a change of password with a second device signed in.
- The teacher's word while the correction changes, and after a link, a reload or a switch of language. A remark while its fault is moved, or its session ends. The text was always kept or quoted.
- Double clicks and double taps on Resolve, Undo and a link's remove button. Back after signing out. Bad addresses in Chinese, and nine settings of the browser's language.
- Sorting, searching and paging 35 students with Chinese and odd names. Also 60 faults with 399 links, where each screen tried opened in under half a second.

Backups are still untried, since this toolchain can't write out/backup. There's still no Chinese font.

### For the owner to decide
None of these is counted as a bug.
1. **A mistyped address can't be mended without losing the record.** The teacher invites Di at a wrong address, and Bo notes her faults. Inviting Di at the right one is refused for her name, and withdrawing the first invitation deletes the notes. If the relay refuses the mail, only the server's log says so.
2. **The teacher can only read or change her word about the current correction.** She writes Cy a word on Tense shoulders, and Narrow stance then takes over. The word is nowhere on his page, but he's shown it again as soon as she resolves Narrow stance.
3. **A slow double tap on Resolve resolves two faults.** The next fault's button moves under her finger. A second tap after 0.4 s was ignored, and one after 0.55 s resolved that fault too. Undo mends it, except for a pin that it ended.
4. **A small phone on its side shows one box at a time.** At 667 by 320, the bars above and below leave 78 px for the checklist.

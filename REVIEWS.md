# Reviews

## 2027-01-09, after pins were added
**No bug was found.**

### What was tried
This was by scenes, and by the built server with Chromium.
- Pins, with a new link, an open cause, resolving alone and together, a change of role and a double click. A pin raced a resolution 40 times, and none was left.
- Remarks, when leaving by links, by Back, by two Backs at once, after a reload and in the middle of typing Chinese. Also midnight, a slow line, no line, and a checklist left open overnight.
- A stranger, a student at the teacher's addresses, and people who were demoted or disabled with a screen open. A student's open tab was sent nothing for notes and a pin that left her correction as it was.
- Invitations that were repeated, disabled, expired or withdrawn, an ADMIN_EMAIL that's already a member's, odd names, far-off time zones, and a killed server.
- Five years of daily practice: 40 students, 40 faults and over 400,000 notes. The overview took 0.14 s, a student's page opened in 0.5 s, and the server peaked at 275 MB.
- Seven screens at 360 px, in both languages. There was no Chinese font, so the Chinese is still unseen.

### For the owner to decide
None of these is counted as a bug. The first three are gaps that NOTES.md or README.md names.
1. **A pin doesn't always keep a student on a fault.** Cy has Tense shoulders and Rushing, and the teacher pins Tense shoulders. Bo then ticks Narrow stance, and Cy sees Narrow stance. That's the move that the ticket wanted a pin to stop, but SPEC.md's rule about causes calls for it (question 1 in NOTES.md). It can happen to 10 of the 13 common faults. The overview doesn't show that a pin is waiting, so she only learns of it on Cy's page.
2. **A wrong clock can bring back a fault on the day that it's resolved.** The teacher resolves Narrow stance on March 1. The server's clock jumps to March 4, Bo ticks it, and the clock is put right. Cy's March 1 then has Narrow stance both as his correction and as resolved that day.
3. **A student who times their reply can tell roughly how many notes there are about them.** It took 2.6 ms with about 11,000 notes and 0.1 ms with none, on the same machine. A few notes would be lost in a network's noise.
4. **Back asks about a remark, and doesn't save it, if the checklist was opened by its address,** as from a bookmark. The browser's own question appears, and agreeing leaves the remark unsaved. NOTES.md says that Back saves it, which holds for a checklist that was reached from the app.
5. **Names that look blank or the same.** A person or a fault can be named with just a Hangul filler (U+3164), which shows as nothing. A second fault can differ from another by only a doubled or zero-width space.
6. **A very long name overflows a phone.** One of 53 characters, with a word of 35, widened the student's page, and the checklist whose Next button names them.

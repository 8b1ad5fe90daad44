# One Correction Each Morning

This is a feedback book for a tai chi circle in Taipei, in English and Traditional Chinese. A student who is told ten things after practice can't work on them all, so the book gives each student just one.

The teacher lists the common faults, and says which lead to which. After practice, senior members tick the faults that they saw in each student. Each student is then shown one correction, which is the observed fault that explains the most others. The teacher sees every note and why each correction was chosen, and she marks a fault as resolved once it has gone.

## Trying it
Start the server from this folder. On its first start it makes a new book in data/, with a teacher who has this address and password.

    ADMIN_EMAIL=teacher@example.com ADMIN_PASSWORD=choose-a-long-one stet run

1. Open http://127.0.0.1:8080, and sign in with that address and password.
2. Go to **Faults**, and press **Start from common faults**.
3. Go to **People**, and press **Invite someone**. Enter the name Ann and the address ann@example.com, and press **Invite**. The server prints her invitation in your terminal instead of mailing it.
4. Go to **Notes**, and choose Ann. Tick **Narrow stance**, **Tense shoulders**, **Raised elbows** and **Rushing**, and press **Finish**. A senior member would take notes in the same way.
5. Find the link in the terminal that begins `http://127.0.0.1:8080/reset#`, and open it, leaving out the quotes around it. Enter a password for Ann, such as `one-thing-a-day`, and press **Set password**.
6. Press **Sign in with it**, which signs the teacher out, and sign in as ann@example.com.

Ann sees one correction, **Narrow stance**, with how to practice it. It was chosen because it leads to the tense shoulders, and through them to the raised elbows. She's shown nothing of the other three ticks.

## Using the book
A fault is *open* in a student while it's observed and unresolved. An *observer* is a senior member or a teacher, and their *sheet* is their list of students for one day. A *tick* notes a fault, and a *mark* says that they watched the student's whole form.

- **People.** The teacher invites students, chooses the senior members, renames anyone, and corrects the address of someone who hasn't accepted. Whoever reads the mail at that address gets the account, with its role and record. Withdrawing an invitation deletes that person's whole record. Anyone can also join by themselves, and then waits to be let in. Someone who has accepted can be made a second teacher, who can do all that the first can, including demoting or disabling her.
- **A student's page.** The teacher can resolve any open fault there, and add a personal word to the correction. When she knows better than the count, she can pin an open fault as the correction. A pin never outranks an open cause of its fault, and *waits* while there is one.
- **Ready to resolve.** A fault *looks gone* once its student has been marked on five days since it was last seen, and the teacher can change that number. This screen lists those faults. She selects among them, is shown what the correction would then be, and resolves them with one press.
- **Leaving a checklist.** Leaving waits until the ticks, the mark and the remarks are saved. If one can't be, the observer stays and is told. Where Back leaves the app, as it does from a bookmarked checklist, the page can't wait. The browser's own question appears instead, and agreeing may lose what isn't yet saved.
- **Double taps.** For one second after her resolution changes a student's page or Ready to resolve, no Resolve button there does anything, so that a slow double tap counts once. That second also follows a resolution that's refused, since that can move the buttons too.

NOTES.md has the rest of the rules.

## Its limits
- Each person needs an email address of their own.
- The teacher can read or change her word only about a student's current correction. A word about another fault is kept, and the student sees it again when that fault is their correction.
- The overview doesn't show that a pin is waiting. Only the student's page does.
- Pin is offered on a fault that has an open cause, and is then refused.
- A small phone on its side shows little of a checklist.
- A very long word in a name makes a phone scroll sideways.

## What is proved and what is only tested
A rule is *proved* when the computer has shown that it holds for every possible book and request. It's *tested* when it has only been tried on examples.

It's proved that a student who has any open fault is given exactly one correction, and that it's never a fault whose cause is still open. It's the fault that explains the most others, unless the teacher has pinned one. It's also proved that the teacher can't save a link that makes a fault cause itself, that only a teacher resolves or pins a fault, and that nobody takes notes in someone else's name. What the server sends for a student's morning is proved to be only the date, their own correction with the teacher's word on it, and their own resolved faults.

Everything that appears on a screen is only tested. So are signing in, the mail, keeping a tick safe on a bad connection, and that no other reply gives away someone's record. The proofs also trust the code that stores the book and says who is signed in.

The rest of this section gives the details.

### Proved
`stet prove` proves these rules.
- *The correction.*
  - It's chosen from all of that student's notes and resolutions and their pin, and nobody else's.
  - There is one whenever any fault is open. Pinned or not, it's an open fault with no open cause, direct or indirect.
  - It's the pinned fault, if that's open and has no open cause. Otherwise it's the open fault that explains the most others. A tie goes to the one first seen on the earlier day, and then to the one listed first.
  - A fault that was resolved today isn't the correction today, unless that's undone. The exception is a later note that a wrong clock dated for a day other than today or yesterday.
- *Pins.*
  - Pinning is accepted exactly if the fault is listed and open, and has no open cause. It's then the correction. A refusal changes nothing.
  - Pinning and unpinning change nothing but that student's pin.
  - Unpinning or resolving a fault ends that student's pin of it, and deleting a fault ends everyone's. None of those ends any other pin.
  - Undoing a resolution or removing a note changes no pin. That the teacher's other changes leave pins alone is only tested.
- *What a student is sent for their morning.* That's today's date, the correction with the teacher's word on it, and their own resolved faults. Nothing else that's saved can change the reply, so a pin shows only in which fault is the correction. It's refused only if one of those faults is missing from the list, which the checks below prevent.
- *What the teacher is sent.*
  - A student's page and their row in the overview have the correction that the student is sent.
  - The page has just their open faults, their pin, and what the correction would be without the pin. The row says that the correction is pinned exactly when it is.
  - The rest is only tested. That includes what each fault explains, the notes under it, the lists of resolved faults and marks, the counts and the day last watched.
- *What looks gone.*
  - A fault was last seen on the latest day of a note that no resolution has settled. Its clear practices are the later days, up to today, on which anyone marked that student, each counted once. It looks gone exactly if it's open and has the needed number.
  - The student's page, the overview and Ready to resolve all go by that. That the last two count up to today, and not to some other day, is only tested.
- *Resolving together.*
  - It's accepted exactly if some fault is selected, and each looks gone and has the same notes as when the teacher's screen was loaded. A refusal changes nothing.
  - Each then gains one resolution of today, a pin of any of them ends, and nothing else changes.
  - The correction is then the one that the screen foretold, if nothing else has changed. That the screen works it out from her selection and the pin is only tested.
- *What an observer is sent.* Only an observer gets a sheet. It's for today or yesterday, and has all of their own ticks and marks for each student on it, and nobody else's. That it's for the day that they asked for is only tested.
- *Who changes what.* These hold for every kind of request, including any that's added later.
  - Only a teacher changes the faults, their links, what's resolved, a personal word, a pin or the number of clear practices.
  - Resolving a fault in a student leaves them no pin of it.
  - Only an observer notes a fault, and only under their own account, and never about themselves.
  - Only its author changes a note, and only its author or a teacher removes it.
  - A note is only made, changed or removed on its day or the next, except that a teacher can always remove one.
  - A mark is only made or cleared by an observer, under their own account, about someone else, and on its day or the next, except that a teacher can always remove one.
  - One person's tick for one fault in one student on one day is saved at most once.
  - Each note, resolution, personal word and pin is filed under the student that it's about.
  - Only a teacher changes or removes a name.
- *Roles.* A request to make someone a teacher is refused until they've accepted their invitation. A request to let someone in is refused if their name is like another's in the circle. That an accepted request gives just the role that was asked for, to just that person, is only tested.
- *Addresses.* A request to change an address is refused unless it's for someone who is still invited, and not as a teacher. That only a teacher can send it, that it's otherwise accepted, that the record stays and that every earlier link ends are only tested.
- *What a change leaves alone.*
  - Adding or removing a link changes no other link.
  - Resolving a fault or undoing that changes no other resolution, and a personal word changes no other word.
  - Removing a note changes no other note, and a tick or an untick loses no other.
  - Making, clearing or removing a mark changes only that mark, and setting the number changes only the number. So neither resolves a fault, or changes a tick or a correction.
  - Renaming someone changes only their name.
  - Deleting a fault changes nobody's correction, and breaks no chain between other faults. That a deletion is accepted when it should be is only tested.
  - Withdrawing an invitation removes that person's pin and the marks about them, and changes nobody else's notes, resolutions, personal words, pins or marks. That the rest of their record goes isn't proved.
- *When a request is accepted.*
  - A link between two listed faults is saved exactly if it wouldn't make a fault cause itself.
  - A tick is accepted exactly if it's from an observer, about another student who hasn't left, of a listed fault, and for today or yesterday. It's then in the record. That unticking removes it, and that a remark is saved, are only tested.
  - An observer can make or clear their own mark exactly if it's about another student who hasn't left, and for today or yesterday.
  - A single resolution is saved exactly if the fault is open, and the request names just the notes that keep it open. That those are the notes on the teacher's screen is only tested.

### Where the proofs stop
- They take the store and the sign-in library at their word. That includes who is calling, who is still invited, that a new account has no role, and that a request meant for the teacher (an export that takes `Staff`) refuses everyone else.
- They're about calls that return, and end at the reply. What the page draws from it is only tested.
- They don't say which students are in the overview, in Ready to resolve or on a sheet, or in what order, or what reason a refusal gives. Those are only tested.
- They tell whether a note came after a resolution by comparing their ids. That ids sort in the order that they were saved is the store's promise. It's tested here across a restart, a power cut and a clock that's set back.
- They rely on the code to say what the roles are, which days are today and yesterday, who is in the circle, and which names are alike or blank. Those are only tested.

### Checked on every change
These rules aren't proved, but the server refuses any change that would break one.
- The saved links have no loop, whichever mutation wrote them, and each joins two listed faults.
- A note, a resolution or a pin is of a listed fault, and a fault that has a note or a resolution isn't deleted.
- Only a teacher adds someone else's name.
- Nobody in the circle is given a name like another's in it, no fault is given a name like another fault's, and nobody and no fault is given a blank one.

### Only tested
- No other reply, count or refusal gives away a record, a pin, someone else's mark or what looks gone. The compiler checks that only the rules and three functions in src/access.stet can look inside one, and each of the three is proved to return only the rows that it should. Any code can still count rows, though, can tell who has a pin but not of what, can read from an index who noted whom on which day, and can read the marks, which say no more than that. So tests play a scene with a secret and without it, and compare all that is then sent to a student, a newcomer or a senior member, whose own record is one of the secrets. They don't compare how long a reply takes, and a student's does take about 0.15 ms longer for each 1,000 notes about them.
- Only an observer gets the list of faults.
- The parts all fit together. src/model.tests plays generated days of ticks, marks, links, resolutions, pins, changes of the number, undoing and restarts on the server and on a plain model, and compares them after each step. It ends by resolving faults together, and trying to delete each one.
- Accounts, invitations, corrected addresses and the teacher's other changes, such as editing a fault, follow their rules. src/names.tests compares generated invitations, renamings and lettings-in with a plain model, and does the same for faults, so that a name is refused only if it's taken or blank. It also checks that People points out an older book's names that are alike, and src/old_names.tests opens a book whose faults have names that are alike or blank.
- A tick or a mark is saved, or its author is warned before they leave. src/ticks.tests plays generated taps and ways out on a line that's dead, slow or losing messages.
- A remark isn't lost. src/remarks.tests plays generated taps, typing and ways out of a checklist against a plain model. src/ticks.tests also tries entering things while the next screen loads.
- The page shows what it should, including the map and the Chinese. The tests also cover people who act at once, lost replies, crashes and midnight in Taipei, and src/readme.tests follows the example above.

No native speaker has read the Chinese, and no tai chi teacher has read the common faults. The Chinese screens are tested by their text, but nobody has looked at them in a Chinese font.

## The code
- share/ is for both sides. causes.stet follows links, and correction.stet chooses the correction.
- src/ is the server. Begin with state.stet, which has the data and lists its rules, and then read record.stet and access.stet. state_rules.stet has what each rule checks, and state_proofs.stet defines a student's record for the claims. absence.stet says what looks gone, resolutions.stet resolves faults, and pins.stet pins a correction. people.stet and invitations.stet manage accounts, and names.stet says which names are allowed.
- The .tests files in src/ open the page for several people at once. `stet test` runs them.
- site/ is the page, which starts in site/src/app.stet. checklist_saving.stet there says when an observer may leave a checklist. After a change to the page's words, `stet build` lists what site/catalogs/zh-TW.json lacks.

While you work on it, `stet run --watch` rebuilds the app after each edit, and serves it at http://127.0.0.1:8081.

The page uses Stet's data table, zoomable frame, dialogs, menus, toasts, avatars and icons. It leaves out three parts that might have fit. The tree view can't show a fault that has two causes. The combobox needs typing, where a plain select of a few dozen faults takes one tap. Today and Yesterday filter one list, so they're the look's segmented buttons and not tabs. Ready to resolve uses the checklist's boxes and not the data table's selection, since each student has a few faults with an outcome and a button of their own.

## Putting it online
Stet's pages are experimental, and `stet doc KNOWN.pages` lists their known bugs.

For a hosting service, run `stet release --verify --target x86_64-linux-gnu` and then `stet deploy docker`, which adds a Dockerfile and out/backup. Ship everything in out/, and give it these settings. `stet doc DEPLOY BACKUPS` has the rest. Making a backup and restoring it haven't been tried with this book.
- HOST=0.0.0.0 serves other machines, and PORT is 8080 by default. HOSTS lists the names that people call it by, separated by commas, such as notes.example.com or a router's nas.lan or nas.fritz.box. The server refuses any other, apart from an address or a local name such as localhost.
- STET_BEHIND_PROXY=https says that a proxy in front of it handles TLS. With no proxy, as on a local network, set it to `none`. Passwords and cookies then travel unencrypted.
- DATA is the folder that it saves in, which has to be on a disk that lasts. After the first start, set DATA_THERE=1, so that it won't start empty if that disk is missing. Back it up with `out/backup --from FOLDER --to NEW_FOLDER`, and never with cp.
- A release from before there were pins won't open a book that this one has, so back it up before upgrading.
- ADMIN_EMAIL and ADMIN_PASSWORD add the teacher. Use an address that's hers, since its mail can reset the password. A new address adds another teacher, which is the way back in if none can sign in.
- SMTP is the mail relay's HOST:PORT, and SMTP_LOGIN is user:password@HOST if it needs a login. MAIL_FROM is the sender's address, and SITE_URL is where a mail's links lead.

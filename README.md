# One Correction Each Morning

A feedback book for a tai chi circle in Taipei, in English and Traditional Chinese. The teacher lists common faults, and which lead to which. After practice, senior members tick the faults that they saw in each student. Each student is then shown one correction: the observed fault that explains the most others. The teacher sees every note and why each correction was chosen, can add a personal word, and marks faults as resolved.

    ADMIN_EMAIL=teacher@example.com ADMIN_PASSWORD=choose-a-long-one stet run --watch

Open http://127.0.0.1:8081 and sign in with those, as the teacher. Under Faults, begin a list or start from the common ones. Under People, invite students and choose the senior members. Anyone can also join by themselves, and then waits to be let in. `stet run` prints each mail instead of sending it. A second teacher can do all that the first can, including demoting or disabling her.

NOTES.md has the rules, and the questions that the spec left open.

## How sure each rule is
**Proved,** by `stet prove`:
- Given a student's notes and resolutions, the correction is an observed, unresolved fault, and no other explains more. None of its causes, direct or not, is also observed and unresolved. There is a correction whenever any fault is open. Fetching that student's rows, breaking a tie and showing the answer are only tested.
- When the teacher links two listed faults, the link is saved exactly if it wouldn't make a fault cause itself.
- No mutation lets anyone but a teacher change the faults, their links, what's resolved or a personal word.
- No mutation lets anyone but a senior member or a teacher note a fault, or lets them do it in another's name or about themselves.

The proofs take the store and the sign-in library at their word.

**Checked on every change,** which is refused if it fails:
- The saved links have no loop, whichever mutation wrote them, and each joins two listed faults.
- Only its author changes a note, and only its author or a teacher removes it.
- A note is of a listed fault, seen today or yesterday, and a fault that's in a record isn't deleted.

**Only tested:**
- Who sees what. The compiler checks that only the rules and three functions in src/access.stet can look inside a record. Tests play a scene with a secret and without it, and compare all that a student or a senior member is then sent.
- Everything on the page, including the map. So are stale screens, people who act at once, lost replies, crashes and midnight in Taipei.

No native speaker has read the Chinese, and no tai chi teacher has read the common faults. The Chinese screens are tested by their text, but nobody has looked at them in a Chinese font.

## The code
- share/ is for both sides. causes.stet follows links, and correction.stet chooses the correction.
- src/ is the server. Begin with state.stet, which has the data and its rules, record.stet and access.stet. The .tests files beside them open the page for several people at once.
- site/ is the page, which starts in site/src/app.stet. After a change to its words, `stet build` lists what site/catalogs/zh-TW.json lacks.

The page uses Stet's data table, zoomable frame, dialogs, menus, toasts, avatars and icons. It leaves out three parts that might have fit. The tree view can't show a fault that has two causes. The combobox needs typing, where a plain select of a few dozen faults takes one tap. Today and Yesterday filter one list, so they're the look's segmented buttons and not tabs.

## Putting it online
Stet's pages are experimental, and `stet doc KNOWN.pages` lists their known bugs.

For a hosting service, run `stet release --verify --target x86_64-linux-gnu` and then `stet deploy docker`, which adds a Dockerfile and out/backup. Ship everything in out/, and give it these settings. `stet doc DEPLOY BACKUPS` has the rest.
- HOST=0.0.0.0 serves other machines, and PORT is 8080 by default. HOSTS lists the names that people call it by, separated by commas, such as notes.example.com or a router's nas.lan or nas.fritz.box. The server refuses any other, apart from an address or a local name such as localhost.
- STET_BEHIND_PROXY=https says that a proxy in front of it handles TLS. With no proxy, as on a local network, set it to `none`. Passwords and cookies then travel unencrypted.
- DATA is the folder that it saves in, which has to be on a disk that lasts. After the first start, set DATA_THERE=1, so that it won't start empty if that disk is missing. Back it up with `out/backup --from FOLDER --to NEW_FOLDER`, and never with cp.
- ADMIN_EMAIL and ADMIN_PASSWORD add the teacher. Use an address that's hers, since its mail can reset the password. If no teacher can sign in, a new address adds another.
- SMTP is the mail relay's HOST:PORT, and SMTP_LOGIN is user:password@HOST if it needs a login. MAIL_FROM is the sender's address, and SITE_URL is where a mail's links lead.

# Where the Pass Mark Falls

This is a web app with which an examination board sets a paper's pass mark. A panel of judges estimates how a barely qualified candidate would do on each question, and the app adds their estimates up into a mark.

A paper goes through four stages.
1. **Draft.** The chair lists or pastes the questions and their points, and picks a panel.
2. **Round one.** Each judge says, alone, how many of a hundred barely qualified candidates would get each question right.
3. **Round two.** The judges see the spread and each other's reasons, without names, and may revise each estimate once.
4. **Finished.** Everyone on the paper sees the pass mark, its working and the most disputed questions, and can print or download them.

## An example
This takes a paper of two questions to its pass mark. You play the chair and both judges, in one browser.

1. **Start the server** from this folder. It saves what you enter in data/.

       ADMIN_EMAIL=admin@example.com ADMIN_PASSWORD=a-long-password SMTP=log stet run

2. **Invite two judges.** Open http://127.0.0.1:8080, and sign in with that address and password. Under People, invite Ann at ann@example.com and Bo at bo@example.com. With SMTP=log nothing is mailed, and each invitation's link is printed in the terminal instead.
3. **Draft the paper.** Under Papers, press New paper, and create one called Biology. Press Paste a list, and add these two lines.

       Define osmosis, 4
       Explain natural selection, 6

4. **Open round one.** Choose Ann and then Bo in the box that says "Add a judge". Press Open round one, and confirm.
5. **Estimate.** Open Ann's link, set a password, and sign in with it. Open Biology, and enter 60 and 30. Then do the same with Bo's link, and enter 70 and 80.
6. **Close round one.** Sign out, sign in as the admin, open Biology and press Close round one. The middle estimates are 65 and 55, which make 5.9 points, so the provisional pass mark is 6.
7. **Revise.** Sign in as Bo, and revise question 2 from 80 to 40.
8. **Close round two** as the admin. The pass mark is **5 of 10 points**, since this total is rounded up.

   | Question | Points | Ann | Bo | Middle | Adds |
   |-|-|-|-|-|-|
   | Define osmosis | 4 | 60 | 70 | 65 | 2.6 |
   | Explain natural selection | 6 | 30 | 40 | 35 | 2.1 |
   | Total | 10 | | | | 4.7 |

9. **See who would pass.** Press Paste scores, and save these four lines. The page says "The pass mark of 5 passes 2, or 66.7%", and the Pass list button downloads each candidate's result.

       K1, 4
       K2, 5
       K3, 9
       K4, absent

## Who does what
Accounts are by invitation, so nobody can sign in until the server has been started with an admin. Each account has one of three roles.
- **A judge** sees the papers whose panel they're on, once round one has opened.
- **A chair** also starts and runs papers, invites judges, and deletes a judge's invitation unless it's disabled. They can judge another chair's paper.
- **An admin** is a chair who also gives out roles, disables and enables accounts, and deletes disabled invitations. Any admin can demote or disable the others. The role shows them nobody else's papers, and they can't take one from its chair.

Once a paper has opened, its chair can paste the candidates' scores. From round two on, the chair and the panel see a chart, and how many would pass at the mark and at those near it. Each judge also sees their own mark, which is where their estimates alone would put it.

A chair who finds a mistake in round one can withdraw the paper. A withdrawn or finished paper can be copied to a new draft.

A chair who is leaving can hand a paper over at any stage. It can go to another chair or an admin who has accepted their invitation, isn't disabled and isn't on its panel. Nobody else can hand it over, so if its chair is disabled or made a judge, the paper waits until an admin gives them back their account and role.

NOTES.md has the rest of the rules.

## Limits
- The pass list doesn't protect a name such as MAR12, which a spreadsheet may read as a date.
- A judge's "Most disputed" tab breaks a tie by the question's number, so its order can differ from the report's.
- A draft of 1,000 questions of 2,000 characters is too large to open, though one of 500 isn't.
- A pasted Total row or extra last column is taken in like any other. Names that differ by an invisible space inside them are two candidates.
- The warning before a withdrawal doesn't say that the scores go too.
- No pasted cell can hold a tab, since a tab always ends a cell, whatever quotes surround it. Indent the lines of a quoted cell with spaces.
- A warning or a reason shows a judge's address if another judge has the same name, but not if their names merely look alike, such as Ann and Anne, or differ by a letter from another alphabet.
- One judge is enough for a panel, and nothing stops a chair from inviting a second address of their own.
- An earlier chair still knows what they saw. They can judge a copy of the paper, and even the paper itself if they chaired only its draft, or handed it over under a release that didn't save past chairs.
- On a very small panel, or from a reason's wording, a judge may work out who said what. One who knows a candidate's score, or watches a list being replaced, may work something out from the counts.

## What's proved
A proof covers every input, where a test tries only some. These proofs are all about the server, and stop at its reply, so nothing that the page shows, prints or downloads is proved. They assume that Stet's store and sign-in work as they say, and they leave out a call that panics. "The chair" means whoever chairs the paper now.

### The pass mark is right
These are in src/scoring.stet, src/report_spec.stet, src/impact.stet and src/pass_list.stet.
- The pass mark counts each question once, and one estimate from each judge who gave one. That's their first, unless they revised it and round two has closed.
- Each question adds its points times its median estimate out of a hundred. The exact sum is rounded up once, and is never more than the paper is worth. The list of papers gives the same mark as the report.
- Once round one has closed, the chair and every judge can get the report, and it has the estimates and reasons that were saved.
- Each question's range and disagreement, the report's three most disputed questions and each judge's own mark are worked out rightly.
- A report says who would pass just when the paper has scores. Each count is of the saved scores at or above its mark, and each share is rounded with halves up. The numbers who sat and were absent, and the time of entry, are the saved list's.
- The chart has at most 22 bars. Each score from 0 to the paper's worth counts in just one, and no bar mixes passes with fails.
- A pass list has the paper's title, its pass mark and the saved candidates in their order. Each passes just when their score reaches the mark.

### No call breaks a paper's rules
These are in src/rules.stet. They're about changes, so they say nothing of rows that another release saved.
- Only its chair changes a paper, its questions, its panel or its scores.
- A paper only moves forward. Round one opens only with a question and a judge, and doesn't close while a question has no estimate.
- A paper's details and questions are fixed once round one opens, and its panel once that closes.
- A chair can't put themselves on the panel, or take off a judge who has an estimate.
- Only its own judge gives an estimate, in round one, or revises it, once, in round two. Nobody else can say that they're done.
- A draft or a withdrawn paper takes no scores, and withdrawing a paper deletes them.
- Whoever hands a paper over after it has opened is saved as a past chair for good, and never joins its panel. Nobody is saved as one who didn't chair it after it opened.

### A call saves what it should
These are in src/estimates.stet, src/rounds.stet, src/papers.stet, src/candidates.stet and src/people.stet.
- An accepted estimate or revision is saved as it was sent, and no other in that round changes. A revision differs from the first estimate, and giving a reason changes no number.
- Round one stays open if any judge lacks more estimates than the page says that the chair was warned of.
- A hand-over is accepted just when it's from the paper's chair, who still holds that role, to someone who may take it over. It changes the chair, saves the old one as a past chair if the paper has opened, and changes nothing else about any paper.
- Entering or removing scores changes nothing else about any paper, so it moves no pass mark.
- The check of a pasted list lets through at most 10,000 candidates, at least one of them with a score. No score is below 0, or above the top score that the check is given.
- Only an admin can disable or enable an account, or delete a disabled invitation.

### Secrets are kept
These are in src/access.stet, src/panel.stet, src/report_spec.stet and src/privacy.stet.
- A paper's questions and estimates are opened only for its chair, and for its panel once round one has opened. Someone else's estimate or revision is opened only after its round has closed.
- In round one, and on a withdrawn paper, no query about the paper depends on the number or the reason that someone else has saved. The chair can see how many estimates each judge has given.
- Until round two closes, a report counts no revision, except in the reader's own mark. No other query about the paper depends on whether someone else has revised.
- Only the chair is told who gave each estimate. A judge is told which are their own, and the order of the rest gives no clue.
- Only the chair gets the judges' names and addresses, each as it's saved, or the list of past chairs.
- Only the chair gets the candidates' names or their order, and only a finished paper has a pass list.
- Until round one closes, no query about the paper tells a judge that it has scores. After that only the report does, from the scores without their names.

## What's checked on every call
These aren't proved, but a call that would break one fails and saves nothing.
- Only a chair or an admin sets someone else's name.
- A private row that's opened has the right owner, each question in a report has an estimate, and a list of candidates has a score. No call can save rows that break these, but another release might have.

## What's only tested
- **Everything on the page is only tested,** against figures that were worked out by hand. That includes the example above, the downloads, the fit on a phone, and that no printout names a judge or a candidate. It also includes that a tick is only beside the saved number, and that the page sends the gaps that it really warned of.
- **So is reading a paste.** A row that was misread would be counted as it was saved. Tests check that questions and candidates are saved as they were pasted, that nobody is listed twice, and that the top score is the paper's worth.
- **Most proofs don't say that a right call is accepted.** Tests check that it is, as when the chair closes a round, adds a judge or asks for the pass list, and that a wrong one is refused with its reason.
- **Most proofs don't say that a list is complete.** Tests check that someone's list has all of their papers, that the chair is shown every judge, and that the questions are in the chair's order. Whole reports are compared with a plain model in src/model.tests.
- **The proofs of secrecy cover the ten queries about one paper.** Tests check that the list of papers and the writes give no hint either, apart from a few writes that they can't try. Nothing checks how long a reply takes.
- **The rest of the rules about accounts are only tested.** A disabled person can't sign in or be invited again, only an admin changes roles, and nobody joins without an invitation. Fetching the judges' addresses and spotting shared names are only tested too.
- **So is what happens when things go wrong,** such as stale screens, lost replies, races, crashes and restarts. Copying a paper, saving a reason as it was typed, and the longest list of scores (test/largest_list.py) have tests too.

## Speed
The list of papers is worked out again after anyone's save. With 60 finished papers of 200 questions and 20 judges, it takes 0.4 to 0.8 seconds, and twelve open lists keep three cores busy during a round. Closing round one looks at every judge's every question, which takes 0.2 seconds for 5,000 questions and 20 judges.

Ten thousand candidates add about a millisecond to their paper's report, and nothing to the list of papers or to saving an estimate. Entering them takes 15 to 60 milliseconds, by the length of their names. While the chair looks through them, the server spends 10 to 20 milliseconds on that screen after anyone's save.

A hand-over writes at most two rows, and takes about 2 milliseconds for a paper of 5,000 questions and 10,000 candidates.

## Finding your way
The server is in src/, where rows.stet, rules.stet and access.stet are the files to read first. facts.stet, report_spec.stet and privacy.stet are only for the proofs, and never run. The page is in site/src/, where paper_screen.stet chooses a view for each stage. The tests' shared set-up is in src/board.tests and src/browsing.tests.

`stet prove` checks the proofs, and `stet test` runs the tests. While you edit the page, `stet run --watch` shows your changes at http://127.0.0.1:8081. All three need Node 22.15 or later.

The page uses Stet's look, data_table, sortable, combobox, dialog, tabs, avatar and icons. It leaves out data_table's grid for entering estimates, since each needs its whole question, a slider and a reason beside it. It leaves out MultiSelect for the panel, since each judge's row shows their progress and some can't be removed. It leaves out data_table's clipboard_text for reading a paste, since that lets quotes hide a tab, and drops a leading apostrophe. It has no toasts or tooltips, since each save and each explanation shows in place. Stet has no part for charts, so the dot plots and the chart of scores are drawn here.

## Putting it online
Stet's pages are experimental.

For a hosting service, run `stet release --verify --target x86_64-linux-gnu` and then `stet deploy docker`, which adds a Dockerfile and out/backup. Ship everything in out/, and give it these settings. `stet doc DEPLOY BACKUPS` has the rest.
- HOST=0.0.0.0 serves other machines, and PORT is 8080 by default. HOSTS lists the names that people call it by, separated by commas, such as notes.example.com or a router's nas.lan or nas.fritz.box. The server refuses any other, apart from an address or a local name such as localhost.
- STET_BEHIND_PROXY=https says that a proxy in front of it handles TLS. With no proxy, as on a local network, set it to `none`. Passwords and cookies then travel unencrypted.
- DATA is the folder that it saves in, which has to be on a disk that lasts. After the first start, set DATA_THERE=1, so that it won't start empty if that disk is missing. Back it up with `out/backup --from FOLDER --to NEW_FOLDER`, and never with cp.
- ADMIN_EMAIL and ADMIN_PASSWORD add an admin. Use an address that's yours, since its mail can reset the password. If no admin can sign in, a new address adds another.
- SMTP is the mail relay's HOST:PORT, and SMTP_LOGIN is user:password@HOST if it needs a login. MAIL_FROM is the sender's address, and SITE_URL is where a mail's links lead.

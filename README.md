# Where the Pass Mark Falls

A web app with which an examination board sets a paper's pass mark from its judges' estimates.

1. **Draft.** The chair lists or pastes the questions and their points, and picks a panel.
2. **Round one.** Each judge says, alone, how many of a hundred barely qualified candidates would get each question right.
3. **Round two.** The judges see the spread and each other's reasons, without names, and may revise each estimate once.
4. **Finished.** Everyone on the paper sees the pass mark, its working and the most disputed questions, and can print or download them.

Once a paper has opened, its chair can paste the candidates' scores. From round two on, the chair and the panel see how many the mark passes, the same for the marks near it, and a chart. Each judge sees their own mark, and how many that would pass. When the paper has finished, the chair can download a pass list.

No pasted cell can hold a tab, since a tab always ends a cell, whatever quotes surround it. That goes for questions and for scores. A quoted cell may have several lines, so indent them with spaces.

A chair who is leaving can hand each of their papers, at any stage, to another chair or an admin who isn't on its panel. They have to do so before their account is disabled or they're made a judge, since nobody else can. Anyone who has chaired a paper since its round one opened stays off its panel, since they may have seen its scores.

The chair tells judges of one name apart by their email addresses. Names that merely look alike, such as Ann and Anne, or one with a letter from another alphabet, aren't caught. So a warning or a reason shows those with no address.

Accounts are by invitation, and each has one of three roles.
- **A judge** sees the papers whose panel they're on, once round one has opened.
- **A chair** also starts and runs papers, invites judges, and deletes a judge's invitation unless it's disabled. They can judge another chair's paper.
- **An admin** is a chair who also gives out roles, disables and enables accounts, and deletes disabled invitations. That shows them nobody else's papers, and they can't take one from its chair.

NOTES.md has the rules.

## Starting it

    ADMIN_EMAIL=you@example.com ADMIN_PASSWORD=a-long-password SMTP=log stet run --watch

Open http://127.0.0.1:8081 and sign in as that admin, who can chair papers. Invite judges and other chairs under People. With SMTP=log, each invitation's link is printed in the terminal, and isn't mailed. The server also starts with no settings, but accounts are by invitation, so nobody can sign in until there's an admin. Only an admin can disable or enable anyone, and any admin can demote or disable the others.

`stet prove` checks the proofs, and `stet test` runs the tests. Those and `--watch` need Node 22.15 or later.

## What's proved
These rest on Stet's store and sign-in working as they say. They cover the calls that don't panic, and all have these limits:
- They stop at the server's reply, so they don't cover what the page shows, prints or downloads.
- They don't cover how a paste is split into rows. A question or a candidate that was misread there would be counted as it was saved.
- "The chair" is whoever chairs the paper now. An earlier chair still knows what they saw. They can judge a copy of the paper, and the paper itself if they handed it over under a release that didn't save past chairs.

With those limits, this is proved:

- **No call to the server can break these** (src/rules.stet). They're about changes, so they say nothing of rows that another release saved.
  - Only a paper's chair changes it, its questions or who is on its panel, and can't put themselves there. A judge who has an estimate stays on the panel.
  - Only its chair hands a paper over, and never to someone on its panel. Its details, its stage and the time that it reached that stage stay as they were.
  - Whoever hands a paper over once its round one has opened is saved as its past chair, for good, and a past chair never joins its panel. Nobody is saved as one unless they chaired it after it opened. That anyone else can be added, that the page doesn't offer a past chair, and the reason for refusing one are only tested.
  - A paper's stage only moves forward. Round one opens only with a question and a judge, and doesn't close while a question has no estimate.
  - A paper's title, its description of the candidate and its questions are fixed once round one opens, and its panel once that closes.
  - Only its own judge gives a first estimate, in round one, or revises it, once, in round two. Each is saved as that judge's, and each question as its paper's.
  - Only a paper's chair enters, replaces or removes its scores. A draft or a withdrawn paper takes none, and withdrawing one deletes them.
- **Who is locked out** (src/people.stet, src/main.stet). Only an admin can disable or enable an account, or delete a disabled invitation. It's only tested that a disabled person can't sign in or be invited again, that only an admin changes roles, and that an account in use can't be deleted.
- **Handing over** (src/papers.stet).
  - Only a paper's chair can hand it over, and only while they hold the role of chair or admin.
  - They can give it to anyone else who holds one of those roles, has accepted their invitation, isn't disabled and isn't on the panel, and to nobody else.
  - That person becomes its one chair. Apart from saving the old one as a past chair, nothing else about any paper changes, so no estimate, score or pass mark does. A refused hand-over changes no paper.
  - The reason given for a refusal, that nobody is mailed, and that the paper moves between their lists are only tested.
- **Closing round one** (src/rounds.stet). The page tells the server how many missing estimates the chair was warned of, for each judge. The round stays open if any judge lacks more than that, or if one who wasn't in the warning lacks any. That the page sends what it really warned of, and that the round does close otherwise, are only tested.
- **What's saved** (src/estimates.stet). When an estimate or a revision is accepted, the number that's saved is the one that was sent, and no other in that round changes. A revision differs from the first estimate, and giving a reason changes no number.
- **The pass mark** (src/report_spec.stet, src/scoring.stet), both in a report and in the list of papers. It counts each of the paper's questions once, with its own points, and one estimate from each judge who gave one. That's their first, unless they revised it and round two has closed. The middle is the median, with at most half of the estimates on either side. Each question adds its points times its middle out of a hundred. The pass mark is that exact sum rounded up once, and is never more than the paper is worth.
- **The rest of a report** (src/report_spec.stet).
  - Once round one has closed, the chair and every judge can get the report. Its estimates and reasons are those that were saved.
  - It shows and counts no revision until round two has closed, except in the own mark of the judge who is reading it.
  - Each question's lowest and highest estimate and its disagreement, the three most disputed questions, and each judge's own mark are worked out rightly. The order of a judge's "Most disputed" tab isn't proved, and can differ in a tie.
  - That it has the questions in the chair's order, and lists every judge for the chair, is only tested.
- **Who would pass** (src/impact.stet, src/report_spec.stet). A report has these figures just when the paper has scores. The numbers who sat and were absent, and the time of entry, are the saved list's. For the pass mark, round one's, each nearby mark and each own mark in the report, the count is of the scores at or above it, and the share is rounded with halves up. The chart has at most 22 bars, each score from 0 to the paper's worth counts in just one, and no bar mixes passes with fails.
- **The pass list** (src/pass_list.stet). It's given only to the chair of a finished paper. It has the paper's title and pass mark, and the saved candidates in their order, and each passes just when their score reaches the mark. That the chair isn't refused it, and the file that the page makes of it, are only tested.
- **Entering scores** (src/candidates.stet). Entering or removing a paper's scores changes nothing else about any paper, so it moves no pass mark. The check of a pasted list lets through at most 10,000 candidates, at least one of them with a score, and no score below 0 or above the top score that it's given. It's only tested that this top score is the paper's worth, that the checked list is the one saved, and that nobody is listed twice.
- **Who the candidates are** (src/access.stet). Only a paper's chair is given the candidates' names, or their order. What a judge is told comes from just the scores without names, the number absent and the time of entry, and only once round one has closed. A judge who knows a candidate's score, or who watches a list being replaced, may still work something out from the counts.
- **Who said what** (src/report_spec.stet). Only the paper's chair is told who gave each estimate in a report. A judge is told which are their own, and the order of the rest gives no clue to whose they are. On a very small panel, or from a reason's wording, they can still work it out.
- **Names and addresses** (src/panel.stet). Only a paper's chair gets the list of its judges' names and addresses, and each is the one that's saved for that judge. Only its chair gets the list of its past chairs. Fetching the saved panel and accounts for the addresses, that nobody is missing, which names are shared, and what the page puts beside each estimate are only tested.
- **Who can read a paper** (src/access.stet, src/main.stet). A saved question, estimate or list of candidates is opened only for the paper's chair, or for its panel once round one has opened. Someone else's estimate or revision is opened only after its round has closed. The server has just six functions that open these, and each is proved to give what was saved.
- **No hint of a secret** (src/privacy.stet). There are ten ways to ask the server about one paper, of which the report is one. The list of papers isn't among them.
  - In round one, and on a withdrawn paper, no reply or refusal depends on the number or the reason that someone else has saved. The chair can see how many estimates each judge has given.
  - Until round two closes, the nine besides the report don't depend on whether someone else has revised.
  - For anyone but the chair, those nine never depend on the scores, or on whether there are any. Nor does the report, until round one closes.

## What's checked at run time
- That only a chair or an admin sets someone else's name, at each change.
- That a private row has the right owner, when it's opened, that each question in a report has an estimate, and that a list of candidates has a score. No route can break these, but a row from another release that did would make the request panic.

## What's only tested
- Everything on the page, with its figures and drawings compared with answers that were worked out by hand. That includes the downloads, that no printout of a paper has a judge's name or address or a candidate's name, that a long address and a chart of 1,000 points fit on a phone, and that a slider shows what's saved.
- That a typed estimate is saved with the cursor still in its field, and has its tick only while it's the number that's saved, whatever mix of typing, sliding and outages comes before. Also that every screen and printout keeps a question's spaces and line breaks, and that a question that has only been renumbered can be removed.
- That a question is saved with the points that the chair typed or pasted, and a candidate as they were pasted, with ditto marks, quotes and apostrophes drawn at random. Also that a reason is saved as it was typed, and that someone's list has all of their papers.
- Whole reports, from the first call to the last, against a plain model (src/model.tests).
- That no other route, including the list of papers and the writes, hints at a hidden estimate, reason or revision, at who said what, at who is on a panel, or at the scores. These tests name a few writes that they can't try, which the paper's stage refuses. Nothing checks how long a reply takes.
- That the right writes are accepted, and that the wrong ones are refused with a message.
- That the longest list of scores goes through the built server, and on to a new chair (test/largest_list.py).
- Copying a paper, roles, stale screens, lost replies, races, crashes and restarts.

## Speed
The list of papers is worked out again after anyone's save. With 60 finished papers of 200 questions and 20 judges, it takes 0.4 to 0.8 seconds, and twelve open lists keep three cores busy during a round. Closing round one looks at every judge's every question, which takes 0.2 seconds for 5,000 questions and 20 judges.

Ten thousand candidates add about a millisecond to their paper's report, and nothing to the list of papers or to saving an estimate. Entering them takes 15 to 60 milliseconds, by the length of their names. While the chair looks through them, the server spends 10 to 20 milliseconds on that screen after anyone's save.

A hand-over writes at most two rows, and takes about 2 milliseconds for a paper of 5,000 questions and 10,000 candidates.

## Finding your way
src/ is the server. Start with rows.stet, rules.stet and access.stet. facts.stet, report_spec.stet and privacy.stet are only for the proofs, and never run. site/src/ is the page, where paper_screen.stet chooses a view for each stage.

The page uses Stet's look, data_table, sortable, combobox, dialog, tabs, avatar and icons. It leaves out data_table's grid for entering estimates, since each needs its whole question, a slider and a reason beside it. It leaves out MultiSelect for the panel, since each judge's row shows their progress and some can't be removed. It leaves out data_table's clipboard_text for reading a paste, since that lets quotes hide a tab, and drops a leading apostrophe. It has no toasts or tooltips, since each save and each explanation shows in place. Stet has no part for charts, so the dot plots and the chart of scores are drawn here.

## Putting it online
Stet's pages are experimental.

For a hosting service, run `stet release --verify --target x86_64-linux-gnu` and then `stet deploy docker`, which adds a Dockerfile and out/backup. Ship everything in out/, and give it these settings. `stet doc DEPLOY BACKUPS` has the rest.
- HOST=0.0.0.0 serves other machines, and PORT is 8080 by default. HOSTS lists the names that people call it by, separated by commas, such as notes.example.com or a router's nas.lan or nas.fritz.box. The server refuses any other, apart from an address or a local name such as localhost.
- STET_BEHIND_PROXY=https says that a proxy in front of it handles TLS. With no proxy, as on a local network, set it to `none`. Passwords and cookies then travel unencrypted.
- DATA is the folder that it saves in, which has to be on a disk that lasts. After the first start, set DATA_THERE=1, so that it won't start empty if that disk is missing. Back it up with `out/backup --from FOLDER --to NEW_FOLDER`, and never with cp.
- ADMIN_EMAIL and ADMIN_PASSWORD add an admin. Use an address that's yours, since its mail can reset the password. If no admin can sign in, a new address adds another.
- SMTP is the mail relay's HOST:PORT, and SMTP_LOGIN is user:password@HOST if it needs a login. MAIL_FROM is the sender's address, and SITE_URL is where a mail's links lead.

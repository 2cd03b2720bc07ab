# Notes

## Open questions for the owner
None.

## Who may see and do what
- **A judge** sees the papers whose panel they're on, once round one has opened. They give and revise their own estimates. When a round has closed they see its estimates and reasons, without names. Once round one has closed they also see their own mark, and how many candidates the marks would pass.
- **A chair** starts papers, invites judges, and deletes a judge's invitation unless it's disabled. On their own papers they list the questions, choose the panel, open and close the rounds, and enter the candidates' scores, and they may hand a paper to another chair. They see how far each judge has got, and when a round has closed, who said what. They can be a judge of another chair's paper, unless they've chaired it since its round one opened.
- **An admin** is a chair who also gives out roles, disables and enables accounts, and deletes disabled invitations. That shows them nobody else's papers, and they can't take one from its chair.
- **Anyone else** sees nothing. Accounts are by invitation.

## Rules that must always hold
1. Nobody, not even the chair, sees another person's estimate, or their revision, until the chair closes its round.
2. Only a paper's chair and its panel see its questions.
3. Only a paper's chair changes the paper, its questions or its panel, and they're never on that panel.
4. A paper only moves forward. No round is skipped or reopened, and only a draft can be deleted. A paper can be withdrawn in round one, but never once its estimates have been seen.
5. A paper's title, its description of the candidate, its questions and their points can't change once round one has opened.
6. The panel can't change once round one has closed, and a judge who has given an estimate can't be taken off it.
7. A first estimate is given or changed only by its judge, and only in round one. It's whatever they have saved when that closes.
8. An estimate is revised only by its judge, only in round two, and only once for each question.
9. A judge's first estimate stands unless they revise it.
10. Round one opens only with at least one question and one judge, and doesn't close while a question has no estimate.
11. The pass mark is the sum of each question's points times its middle estimate out of a hundred, rounded up to a whole point once, at the end.
12. The pass mark is never more than the paper is worth.
13. Only a paper's chair is told who said what. The order of a report doesn't give that away.
14. Nobody but an admin can lock someone out of their account, or let a disabled person back in.
15. Round one never closes with a judge missing more estimates than when the chair was warned.
16. A paper shows its judges' names and addresses only to its chair, and never in a printout or a download.
17. A candidate passes exactly when their score reaches the pass mark, in every count and in the pass list.
18. Scores never change a pass mark, and until round one closes a judge learns nothing of them, not even that there are any.
19. Only a paper's chair is ever told who its candidates are, or their order. The pass list is the only download or printout that identifies one, and only a finished paper has it.
20. Only a paper's chair enters, replaces or removes its scores. A draft or a withdrawn paper has none.
21. A paper always has exactly one chair, and only they can hand it over.
22. Handing a paper over changes none of its estimates or scores, nor its pass mark.
23. An estimate has its tick only while the number that's shown is the one that's saved.
24. Each pasted row becomes one candidate or question, as it was pasted, or nothing is saved.
25. Nobody joins the panel of a paper that they've chaired since its round one opened.

## Other rules
- A question is worth a whole number of points, from 1 to 1,000. An estimate is a whole number from 0 to 100.
- The middle of an even number of estimates is halfway between the two middle ones, with no rounding.
- There's no smallest panel: one judge is enough, and so is one estimate for a question. Nothing stops a chair from inviting a second address of their own as a judge.
- The chair may close round one before every judge has finished, after a warning. Each middle comes from the estimates that were given, and a judge can't fill a gap in round two.
- The close goes by each judge's number of missing estimates, and not by which they are. Someone who wasn't on the panel at the warning counts as having lacked none, and someone who was keeps their number, even if they're taken off and put back. A refused close says why, and trying again gives a fresh warning.
- A question is shown and printed with its spaces and line breaks as they were saved, and a long line wraps. So are a reason and the description of the candidate. A paste drops the spaces at a question's ends, apart from those that indent the first of several lines.
- Removing a question is refused if its wording or points have changed since the chair's screen showed it, but not if only its number has.
- In a pasted spreadsheet, the points or the scores are in the last column that any row fills. If a row has none there, nothing is saved. On a line with no tabs, they follow the last comma and space. Blank rows are skipped, but count in a row's number.
- In a paste, a tab always ends a cell. Quotes and apostrophes are ordinary characters, except where a spreadsheet has put quotes round a whole cell that has several lines, or a doubled quote. That's one cell, without them. Two ditto marks with only a line break between them aren't such a cell.
- An estimate may have a reason of up to 500 characters, which is hidden for as long as the estimate is. Clearing an estimate clears its reason.
- A typed estimate is saved two seconds after the last key, or as the judge leaves its field. An emptied field clears its estimate only when they leave it, and one that isn't valid then goes back to what's saved, with a message. Turning to another window isn't leaving it.
- A judge's count of saved estimates is the number of ticks, and they're told that they've finished only while every question has one.
- A typed estimate that can't reach the server stays in its field, and is sent once it can. If that estimate has been changed meanwhile, as from another device, it's dropped with a message instead.
- A question's estimates are listed from low to high. A tie goes by the first estimate and then by the reasons, and of two that are just the same, the reader's own comes last.
- A revision has to differ from the first estimate. Throughout round two, the spread and the provisional pass mark are round one's.
- A judge who tells the chair that they're done can still revise, and the chair may close round two without waiting for anyone.
- A question's disagreement is how far its estimates lie from its middle, on average. Its points don't count.
- Up to three questions are named as the most disputed. Disagreement is compared to one decimal place, and a tie goes to the question that's worth more, and then to the earlier one.
- A withdrawn paper has no pass mark, and its estimates stay hidden for good.
- A copy of a paper has its details, its questions and the judges whose accounts aren't disabled, but no estimates or scores.
- A chair may run a paper again, by copying a finished one, or by leaving round two open and starting another. The first stays visible to its panel, and nothing links the two.
- The list of papers works each pass mark out afresh, and none is saved.
- People may change their names freely, and even a finished report follows. The chair always sees a judge's address with their name in the panel, the table of judges and a question's list of estimates. Anywhere else it's added if two on that panel share the name, ignoring case and spaces at its ends.
- An invitation can't be deleted while that person is on a panel, so until they accept, any chair can learn that they're on one.
- A disabled person's address can't be invited again, and no button or message offers a chair what only an admin may do.
- A judge whose account is disabled stays on their panels, and their estimates still count.
- Nobody is mailed when a round opens or closes. A screen that's open changes by itself.

### Handing over
- A chair may hand a paper over at any stage, after a warning that they'll lose it. It goes to someone else who is a chair or an admin, has accepted their invitation, isn't disabled and isn't on its panel. The page offers only those people, by name and address. So a paper's judge can never take it over, even once it has finished.
- It takes effect at once. The new chair isn't asked, nobody is mailed, and the times shown for the paper stay.
- The old chair is then like anyone else who isn't on the paper, and may be handed it back. Its copies are papers of their own, and don't go with it.
- Whoever hands a paper over once round one has opened stays off its panel, whether or not it had scores. The page doesn't offer them, and an attempt is refused with the reason. So its present chair can tell who they are, but nobody else is told.
- Chairing only a draft bars nobody, and a copy starts with nobody barred. Nor does a hand-over count if an earlier release saved it, and nobody is taken off a panel.
- A chair who is disabled or made a judge can't hand anything over. Their papers wait until an admin gives them back their account and role.

### Scores
- A candidate has a number or name of 1 to 40 characters, and a whole score from 0 to the paper's worth, or "absent" in any case. Nobody is listed twice, ignoring case and spaces at the ends, so 007 and 7 are two people. A list has at least one score and at most 10,000 candidates.
- A list with a wrong row changes nothing. The message gives the first such row's number and why, but never its candidate.
- The chair may enter scores in either round or after them, and replaces or removes the whole list after a confirmation. That's refused if the list has changed since their screen showed it.
- Absent candidates are counted apart. A share is a percentage of those who sat, to one decimal place, with halves rounded up.
- The nearby marks go from three below the pass mark to three above, within 0 and the paper's worth. Throughout round two, they and the chart go by the provisional mark, and say so.
- A bar of the chart covers up to a twentieth of the paper's worth, rounded up. The bars are counted out from the mark, so none mixes passes with fails, and those at the ends may cover fewer scores.
- Where a judge revises, the counts show at once, and the nearby marks and the chart are behind a button. A printout has them all.
- A judge has an own mark only if they estimated every question. The one that they see follows their revisions at once, and the chair's table goes by first estimates until round two closes. Own marks aren't printed or downloaded.
- The pass list is a CSV file, in the order pasted. A name that a spreadsheet would change or run, such as 007, has a ' before it.
- A printout leaves out the page's notices, since one may quote a list that wasn't saved.

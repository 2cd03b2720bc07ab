# Notes

## Open questions for the owner
None.

## Rules that must always hold
### Papers and panels
1. Only a paper's chair and its panel see its questions.
2. A paper always has exactly one chair. Only they change it, its questions or its panel, or hand it over, and a hand-over changes none of its estimates or scores, nor its pass mark.
3. Nobody both chairs and judges a paper. Its chair is never on its panel, and nobody joins the panel who has chaired it since its round one opened.
4. A paper only moves forward. No round is skipped or reopened, and only a draft can be deleted. A paper can be withdrawn in round one, but never once its estimates have been seen.
5. A paper's title, its description of the candidate, its questions and their points can't change once round one has opened.
6. The panel can't change once round one has closed, and a judge who has given an estimate can't be taken off it.
7. Round one opens only with at least one question and one judge. It never closes while a question has no estimate, or with a judge missing more estimates than when the chair was warned.

### Estimates and the pass mark
8. Only its judge gives or changes an estimate. Their first is whatever they have saved when round one closes, and it stands unless they revise it, which they may do once, in round two.
9. Nobody, not even the chair, sees another person's estimate, its reason or its revision until the chair closes its round. On a withdrawn paper they stay hidden for good.
10. Only a paper's chair is told its judges' names and addresses, or who said what. The order of a report doesn't give that away, and no printout or download has it.
11. An estimate has its tick only while the number that's shown is the one that's saved.
12. The pass mark is the sum of each question's points times its middle estimate out of a hundred, rounded up to a whole point once, at the end. It's never more than the paper is worth.

### Scores
13. Only a paper's chair enters, replaces or removes its scores, and they never change a pass mark. A draft or a withdrawn paper has none.
14. Only a paper's chair is ever told who its candidates are, or their order, and until round one closes a judge doesn't even learn that there are scores. The pass list is the only download or printout that identifies a candidate, and only a finished paper has it.
15. A candidate passes exactly when their score reaches the pass mark, in every count and in the pass list.

### Pasting and accounts
16. Each pasted row becomes one candidate or question, as it was pasted, or nothing is saved.
17. Nobody but an admin can lock someone out of their account, or let a disabled person back in.

## Other rules
### Questions and pasting
- A question is worth a whole number of points, from 1 to 1,000.
- A question, a reason and the description of the candidate are shown and printed with their spaces and line breaks, and a long line wraps.
- Removing a question is refused if its wording or points have changed since the chair's screen showed it, but not if only its number has.
- In a pasted spreadsheet, the points or the scores are in the last column that any row fills, and a row that has none there is wrong. On a line with no tabs, they follow the last comma and space. Blank rows are skipped, but count in a row's number.
- A paste drops the spaces at a question's ends, apart from those that indent the first of several lines.
- Pasted quotes and apostrophes are ordinary characters, except where a spreadsheet has put quotes round a whole cell that has several lines, or a doubled quote. That's one cell, without them. Two ditto marks with only a line break between them aren't such a cell.
- After a reload, a notice gives back a list of questions that wasn't saved. A list of scores is never kept on the device.

### Estimating
- An estimate is a whole number from 0 to 100, and may have a reason of up to 500 characters. Clearing an estimate clears its reason.
- A typed estimate is saved two seconds after the last key, or as the judge leaves its field. An emptied field clears its estimate only when they leave it, and one that isn't valid then goes back to what's saved, with a message. Turning to another window isn't leaving it.
- A typed estimate that can't reach the server stays in its field, and is sent once it can. If that estimate has been changed meanwhile, as from another device, it's dropped with a message instead. One that was slid or cleared goes back to what's saved after 30 seconds, with a notice.
- A judge's count of saved estimates is the number of ticks, and they're told that they've finished only while every question has one.
- A judge can't fill a gap from round one in round two.

### Closing the rounds
- The chair may close round one before every judge has finished, after a warning. Each middle comes from the estimates that were given, even if there's only one.
- That close goes by each judge's number of missing estimates, and not by which they are. Someone who wasn't on the panel at the warning counts as having lacked none, and someone who was keeps their number, even if they're taken off and put back. A refused close says why, and trying again gives a fresh warning.
- A judge who tells the chair that they're done can still revise, and the chair may close round two without waiting for anyone.
- Nobody is mailed when a round opens or closes. A screen that's open changes by itself.
- A withdrawn paper has no pass mark.
- A copy of a paper has its details, its questions and the judges whose accounts aren't disabled, but no estimates, scores or past chairs. It's a paper of its own, so it doesn't go with the first in a hand-over.

### The report
- The middle of an even number of estimates is halfway between the two middle ones, with no rounding.
- Throughout round two, the spread, the provisional mark, the nearby marks and the chart are round one's, and say so.
- A question's estimates are listed from low to high. A tie goes by the first estimate and then by the reasons, and of two that are just the same, the reader's own comes last.
- A question's disagreement is how far its estimates lie from its middle, on average. Its points don't count.
- A report names up to three questions as the most disputed. Disagreement is compared to one decimal place, and a tie goes to the question that's worth more, and then to the earlier one.
- A judge has an own mark only if they estimated every question. The one that they see follows their revisions at once, and the chair's table goes by first estimates until round two closes. Own marks aren't printed or downloaded.

### Scores
- A candidate has a number or name of 1 to 40 characters, and a whole score from 0 to the paper's worth, or "absent" in any case. Nobody is listed twice, ignoring case and spaces at the ends, so 007 and 7 are two people.
- When a list is refused, the message gives the first wrong row's number and why, but never its candidate.
- The chair replaces or removes the whole list, after a confirmation. That's refused if the list has changed since their screen showed it.
- Absent candidates are counted apart. A share is a percentage of those who sat, to one decimal place.
- The nearby marks go from three below the pass mark to three above, within 0 and the paper's worth.
- A bar of the chart covers up to a twentieth of the paper's worth, rounded up. The bars are counted out from the mark, so those at the ends may cover fewer scores.
- Where a judge revises, the counts show at once, and the nearby marks and the chart are behind a button. A printout has them all.
- The pass list is a CSV file. A name such as 007 or =1+1 has a ' before it, so that a spreadsheet doesn't change or run it. One such as MAR12 doesn't get one.
- A printout leaves out the page's notices, since one may quote a list that wasn't saved.

### People
- A hand-over takes effect at once, after a warning. The new chair isn't asked, nobody is mailed, and the times shown for the paper stay. The old chair is then like anyone else who isn't on the paper, and may be handed it back.
- The page offers only those who could take a paper over or join its panel, by name and address. Anyone else is refused with the reason.
- People may change their names freely, and even a finished report follows. The chair always sees a judge's address with their name in the panel, the table of judges and a question's list of estimates. Anywhere else it's added if two on that panel share the name, ignoring case and spaces at its ends.
- An invitation can't be deleted while that person is on a panel, so until they accept, any chair can learn that they're on one.
- A disabled person's address can't be invited again. They stay on their panels, and their estimates still count.
- No button or message offers a chair what only an admin may do.

# Reviews

## 2027-01-08, after hand-overs were added (e6a3cfa)

On the built server I ran 60 random papers against separate arithmetic, handing them over between stages and trying the old chair and the admin after each hand-over. I also tried 100 races for a hand-over, a repeated call, a kill and restart, calls at the wrong stage, 1,300 invitations, papers of 5,000 questions, and some 35 odd pastes. On the page I tried stale and open dialogs, reloads, a dead or slow network, both downloads, a printout and a phone. I found nothing wrong with hand-overs, who may see what, or the arithmetic on saved rows.

### Bugs, worst first
I saw each of these through the page. `→` stands for a tab.

1. **Ditto marks in a paste merge two rows, with no warning, so a candidate or a question is lost.** On a finished paper of 15 points whose pass mark is 9, paste these scores:

       Okafor→Ada→11
       "→Ben→4
       "→Chi→12
       Smith→Di→9

   - Right: four candidates, of whom Ben fails and 75.0% pass, or else a refusal that names row 2. Each line has a name and a score in its last column, as NOTES.md asks.
   - Seen: three are saved, and the report says "passes 3, or 100.0%". The pass list has one candidate called "Ben 4 Chi", over two lines, with 12 and Pass. So Ben, who failed, is on a row that says Pass.
   - The same happens to questions. `Cells→Define osmosis→2`, `"→Define diffusion→3` and `"→Name an enzyme→5` should be three questions worth 10 points. They're saved as two, worth 7.

2. **A paste drops an apostrophe or an opening quote from the start of a line.**
   - Input: the score `'t Hart, Anna, 11`, or the question `'Power corrupts.' Discuss, 10`.
   - Right: the name and the wording as they were pasted, which README.md says of each row of scores.
   - Seen: the pass list has `t Hart, Anna`, and the question is `Power corrupts.' Discuss`. Nothing says that they were changed. The question `'Ode' is by whom?→2` keeps its quote, but `"Power corrupts."→3` loses both of its own.

3. **The pass list doesn't protect a candidate's number that looks like a date.**
   - Input: enter `MAR12, 3`, `SEP2027, 4` and `JAN-12, 4` on a finished paper, and download the pass list.
   - Right: `'MAR12` and so on, since NOTES.md says that a name which a spreadsheet would change has a ' before it.
   - Seen: all three are written bare, though `12-3` and `007` are marked. I had no spreadsheet to open the file in, but `stet doc csv.Writer.for_people` says that a bare MAR12 is read as a date.

4. **A judge's "Most disputed" tab breaks ties differently from the report.**
   - Input: four questions worth 1, 2, 3 and 4 points. One judge gives 10 for each, and another 50. Close round one, and press that tab as a judge.
   - Right: 4, 3, 2, 1, since NOTES.md gives a tie to the question that's worth more. The chair's screen has 4, 3, 2.
   - Seen: 1, 2, 3, 4. The question at the top is the only one that the same screen doesn't mark as disputed.

### For the owner to decide
I tried each of these. Most are deliberate, or named in README.md or NOTES.md, but could hurt someone.

- **Withdrawing a paper deletes its scores, and the warning doesn't say so.** It speaks only of the estimates, and suggests a copy, which has no scores. A chair who was handed the paper may not have the spreadsheet.
- **An old chair can judge a paper whose scores they've seen.** Dee entered scores in round one and handed the paper to Eve, who put her on the panel with no warning. Rule 18 is meant to keep scores from a judge in that round.
- **One judge can set the mark alone.** In that same run the other three gave nothing, and Dee's estimates became the pass mark once Eve accepted the gaps.
- **A paper is out of everyone's hands once its chair is disabled or made a judge.** Nobody can get its pass list until an admin lets that person back in, which the board may not want if they were removed for cause.
- **A chair who dislikes a pass mark can run the paper again from a copy.** The panel sees two papers of one title, and nothing says which counts.
- **On a paper of up to 20 points, the chart gives a judge every score,** without names. With few candidates, that may be enough to tell whose is whose.
- **Any chair can rename a judge who hasn't accepted yet,** by inviting the address again. The new name shows on other chairs' panels.
- **A very long draft can't be opened.** With 1,000 questions of 2,000 characters, or 5,000 of 350, opening round one gets "the request is too large", though every question was accepted. It opens with 500 of 2,000, so a real paper is unlikely to meet this.

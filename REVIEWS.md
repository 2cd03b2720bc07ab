# Reviews

Of the bugs below, two are still open: the first review's 3 and 4, about the pass list and the "Most disputed" tab. The rest have been fixed, and an old chair is now kept off the panel.

## 2027-01-08, after hand-overs were added (e6a3cfa)

On the built server I ran 60 random papers against separate arithmetic, handing them over between stages and trying the old chair and the admin after each hand-over. I also tried 100 races for a hand-over, a repeated call, a kill and restart, calls at the wrong stage, 1,300 invitations, papers of 5,000 questions, and some 35 odd pastes. On the page I tried stale and open dialogs, reloads, a dead or slow network, both downloads, a printout and a phone. I found nothing wrong with hand-overs, who may see what, or the arithmetic on saved rows.

### Bugs, worst first
I saw each of these through the page. `→` stands for a tab.

1. **Ditto marks in a paste merge two rows, with no warning, so a candidate or a question is lost.** On a finished paper of 15 points whose pass mark is 9, paste these scores:

       Okafor→Ada→11
       "→Ben→4
       "→Chi→12
       Smith→Di→9

   - Right: four candidates, of whom Ben fails and 75.0% pass, or else a refusal that names row 2. Each line has a name and a score in its last column, as NOTES.md asks.
   - Seen: three are saved, and the report says "passes 3, or 100.0%". The pass list has one candidate called "Ben 4 Chi", over two lines, with 12 and Pass. So Ben, who failed, is on a row that says Pass.
   - The same happens to questions. `Cells→Define osmosis→2`, `"→Define diffusion→3` and `"→Name an enzyme→5` should be three questions worth 10 points. They're saved as two, worth 7.

2. **A paste drops an apostrophe or an opening quote from the start of a line.**
   - Input: the score `'t Hart, Anna, 11`, or the question `'Power corrupts.' Discuss, 10`.
   - Right: the name and the wording as they were pasted, which README.md says of each row of scores.
   - Seen: the pass list has `t Hart, Anna`, and the question is `Power corrupts.' Discuss`. Nothing says that they were changed. The question `'Ode' is by whom?→2` keeps its quote, but `"Power corrupts."→3` loses both of its own.

3. **The pass list doesn't protect a candidate's number that looks like a date.**
   - Input: enter `MAR12, 3`, `SEP2027, 4` and `JAN-12, 4` on a finished paper, and download the pass list.
   - Right: `'MAR12` and so on, since NOTES.md says that a name which a spreadsheet would change has a ' before it.
   - Seen: all three are written bare, though `12-3` and `007` are marked. I had no spreadsheet to open the file in, but `stet doc csv.Writer.for_people` says that a bare MAR12 is read as a date.

4. **A judge's "Most disputed" tab breaks ties differently from the report.**
   - Input: four questions worth 1, 2, 3 and 4 points. One judge gives 10 for each, and another 50. Close round one, and press that tab as a judge.
   - Right: 4, 3, 2, 1, since NOTES.md gives a tie to the question that's worth more. The chair's screen has 4, 3, 2.
   - Seen: 1, 2, 3, 4. The question at the top is the only one that the same screen doesn't mark as disputed.

### For the owner to decide
I tried each of these. Most are deliberate, or named in README.md or NOTES.md, but could hurt someone.

- **Withdrawing a paper deletes its scores, and the warning doesn't say so.** It speaks only of the estimates, and suggests a copy, which has no scores. A chair who was handed the paper may not have the spreadsheet.
- **An old chair can judge a paper whose scores they've seen.** Dee entered scores in round one and handed the paper to Eve, who put her on the panel with no warning. Rule 18 is meant to keep scores from a judge in that round.
- **One judge can set the mark alone.** In that same run the other three gave nothing, and Dee's estimates became the pass mark once Eve accepted the gaps.
- **A paper is out of everyone's hands once its chair is disabled or made a judge.** Nobody can get its pass list until an admin lets that person back in, which the board may not want if they were removed for cause.
- **A chair who dislikes a pass mark can run the paper again from a copy.** The panel sees two papers of one title, and nothing says which counts.
- **On a paper of up to 20 points, the chart gives a judge every score,** without names. With few candidates, that may be enough to tell whose is whose.
- **Any chair can rename a judge who hasn't accepted yet,** by inviting the address again. The new name shows on other chairs' panels.
- **A very long draft can't be opened.** With 1,000 questions of 2,000 characters, or 5,000 of 350, opening round one gets "the request is too large", though every question was accepted. It opens with 500 of 2,000, so a real paper is unlikely to meet this.

## 2027-01-08, a second look (d5fc9bf)

The code is the same as for the review above, so its bugs are still open. This time I used the built server from Chromium, with keys, a mouse and emulated touch. I tried mixing typing and sliders, scrolling over sliders, double clicks, removing and moving questions, Back, closing a tab, an outage in mid-round, a session that ends, and being demoted or disabled with a screen open. I also printed reports of up to 250 questions to PDF, revised on a paper of 300, tried 23 more pastes, odd and repeated invitations, 40 races between two admins, and restarts with other admin settings, and opened data that was saved before scores were added (a4e30be). I found nothing wrong with accounts, the upgrade or the rows of a long printout. I didn't try backups, a real mail relay or another browser.

### Bugs, worst first
I saw each of these through the page.

1. **A judge's correction has the "Saved" tick beside it while it isn't saved, so the old estimate sets the pass mark.**
   - Input: a paper has two questions of 10 points. Ann, its one judge, has saved 20 and 20. She types 90 over the second, and leaves the cursor in the field. The chair closes round one.
   - Right: 90 is saved and the provisional mark is 11, or else her screen shows that it isn't saved yet. Rule 7 goes by what she has saved, and the tick is how she knows.
   - Seen: even after a minute, she has 90 with a green tick, "2 of 2 saved" and "You've finished this round." The server has 20. The chair sees "Judges finished: 1 of 1", and the mark is 4. Ann is told that 90 may not have been saved only once the round has closed.
   - If she reloads instead, the 90 is lost with no notice. If she closes the tab, she's warned only on her next visit.

2. **Typing an estimate and then using its slider loses the estimate, or shows one number and saves another.**
   - Input: in round one, with 20 saved, type 70 in a question's field. Without leaving the field, press the middle of that question's slider.
   - Right: 50 is saved and shown, as it is when nothing was typed first.
   - Seen on a touch screen: 50 is saved, but the field still says 70, with the tick and no notice. It changes to 50 only when she leaves the field.
   - Seen with a mouse: neither is saved, and both go back to 20, or to blank if there was no estimate. A notice says "That wasn't saved, because this has changed since you opened it", though nobody else did anything. Dragging the slider gets the same notice, although its number is saved.

3. **A question's indentation is dropped on the judges' screens and in the report, which can change what it asks.**
   - Input: add this question, and then a second whose last line isn't indented. Open round one.

         What does this print?
         for i in range(3):
             pass
             print(i)

   - Right: the judges see each as it was typed. One prints 0, 1 and 2, and the other just 2.
   - Seen: every line starts at the margin, so the two look exactly alike. Runs of spaces shrink to one too, and the report and its printout do the same. The saved wording and the download keep them.

4. **After removing a question, the chair's first try at removing any later one is refused.**
   - Input: in a draft of six questions, remove question 1. Wait 20 seconds, and then remove the one that's now question 4, and confirm.
   - Right: it's removed, since the screen is up to date and nobody else has touched the draft.
   - Seen: it stays, with "That wasn't saved, because this has changed since you opened it." A second try works, and the next question that was renumbered is refused in turn. Removing them from the bottom up works at once.

### For the owner to decide
I tried each of these too.

- **A spreadsheet's total or extra column is taken in with no warning.** A last row `Total→5` becomes a question, which doubles the paper's worth, or else a candidate. With columns for the score and then a percentage, `K1→5→50` is saved as "K1 5" with 50, if the paper is worth that much. NOTES.md does say that the last column counts, but nothing is shown before it's saved.
- **Emptying an estimate's field deletes its reason, with no warning or way back.** NOTES.md has the rule, but a judge who clears a number, clicks elsewhere and then types a new one loses what they wrote.
- **The chair isn't told which question is keeping round one open.** If nobody has estimated one, the warning offers to close without those estimates, and the close is then refused with no question's number.
- **A judge who has asked for more time can be cut off unannounced.** If they press "I need more time" while the chair is confirming the close of round two, the warning doesn't change, and the close is final. Round one's close would be refused for a new gap.
- **A click and Enter in the empty "Add a judge" box seats the first person listed,** with no confirmation. In my run that was the admin. In round one they can read the questions at once, and can't be taken off once they've given an estimate.
- **A candidate can be listed twice if the names differ invisibly,** as by a non-breaking, doubled or zero-width space. Both rows are saved, each with its own score.

# Reviews

## 2027-01-09, at 932b977

I found no wrong answer and no panic. There's one bug, in how the printout looks.

### What I tried

All of it was on the released page, in Chromium.

- **The answers.** I compared the headline with a model of my own on 300 generated plans, with one to four quotes, stocks, ties, budgets, every system voltage and loads that run past midnight. They agreed on 299. In the other, 23 panels missed refilling by 0.9 Wh because the page rounds against the battery, so it advised 24.
- **Entries.** Odd numbers and names, and an entry left unfinished while she chooses a row, adds, removes or undoes, by mouse and by touch. Each landed on the right load or quote, or was refused.
- **Saved work.** Two tabs, links whole and cut short, Start over and then getting the plan back by its link, a damaged save, full storage, and the two older pages.
- **Size and looks.** Four quotes with 1,000 of the largest loads and the longest stretch, which took under 2 seconds. Windows from 320 to 1,360 pixels, and PDFs for A4 and Letter.

### Bugs

1. **On paper, the table of quotes still breaks its amounts between "MWK" and the number.**
   - **Input:** the three quotes of the ticket's case 8 (`three_quotes()` in site/src/helpers.tests), printed upright on A4 or Letter with the default margins.
   - **Right answer:** each amount is on one line. README.md says that it stays so "unless it's too long for its share of the width", and the ticket says "wherever it can fit". These fit in a window 1,024 pixels wide, where the table is narrower than it is on paper.
   - **What it did:** all three prices and all three ten-year costs have "MWK" on one line and the number on the next, while the names take about two fifths of the width. Quote 1's first line reads "MWK  MWK 130,000  MWK". The figures themselves are right.

### For the owner to decide

README.md names or allows the first five. Each could cost a user money or work.

1. **A tab that still has an older page can lose her entries.**
   - With 7 hours of study and 2 in stock, the page from before the stock advises 4 batteries. Changing the start of study there blanks the stock, and today's page then advises 4 as well. Neither gives a warning.
   - The page from before quotes says that it can't read the plan. One edit there replaces her three quotes with the example school, and today's page offers no way back.
2. **The limit of 24 panels can hide a cheaper system, or blame the stock when more panels would do.** Take the example school with 6 hours of study and a 50 W panel at 30,000. The answer is 23 panels and 4 batteries, at 2,970,000. Yet 34 panels and 2 batteries work, at 2,460,000, as the page agrees if they're entered as 17 panels of 100 W. With 2 in stock it says "Too few batteries are in stock", and its suggestions don't include larger panels.
3. **An answer can have no margin for a battery's age.** Case 2's 14 panels and 2 batteries are lowest at 50%, which is the reserve. They fall short if the batteries hold 99 Ah in place of 100. At 80 Ah they fall to 37%, and no small system in stock is enough. The page warns of age in its footer alone. The limit on charging current, which it also leaves out, made no difference to that case in my model, even at 10 A.
4. **Blaming the stock can hide that money is lacking too.** With 2 in stock and a budget of 4,200,000, the page says only that too few are in stock for another hour. If she waits for more batteries, that hour still needs 170,000 more.
5. **Amounts of tens of millions break in the narrowest desk windows.** With three quotes and battery lives, "MWK 15,180,000" takes two lines at 992 and 1,000 pixels, and one at 1,024.
6. **A double click on "Remove this quote" removes two quotes,** since the next one opens under the pointer. Each has its own Undo, for ten seconds.

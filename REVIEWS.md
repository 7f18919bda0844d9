# Reviews

## 2027-01-09, at 932b977

I found no wrong answer and no panic. There's one bug, in how the printout looks.

### What I tried

All of it was on the released page, in Chromium.

- **The answers.** I compared the headline with a model of my own on 300 generated plans, with one to four quotes, stocks, ties, budgets, every system voltage and loads that run past midnight. They agreed on 299. In the other, 23 panels missed refilling by 0.9 Wh because the page rounds against the battery, so it advised 24.
- **Entries.** Odd numbers and names, and an entry left unfinished while she chooses a row, adds, removes or undoes, by mouse and by touch. Each landed on the right load or quote, or was refused.
- **Saved work.** Two tabs, links whole and cut short, Start over and then getting the plan back by its link, a damaged save, full storage, and the two older pages.
- **Size and looks.** Four quotes with 1,000 of the largest loads and the longest stretch, which took under 2 seconds. Windows from 320 to 1,360 pixels, and PDFs for A4 and Letter.

### Bugs

1. **On paper, the table of quotes still breaks its amounts between "MWK" and the number.**
   - **Input:** the three quotes of the ticket's case 8 (`three_quotes()` in site/src/helpers.tests), printed upright on A4 or Letter with the default margins.
   - **Right answer:** each amount is on one line. README.md says that it stays so "unless it's too long for its share of the width", and the ticket says "wherever it can fit". These fit in a window 1,024 pixels wide, where the table is narrower than it is on paper.
   - **What it did:** all three prices and all three ten-year costs have "MWK" on one line and the number on the next, while the names take about two fifths of the width. Quote 1's first line reads "MWK  MWK 130,000  MWK". The figures themselves are right.

### For the owner to decide

README.md names or allows the first five. Each could cost a user money or work.

1. **A tab that still has an older page can lose her entries.**
   - With 7 hours of study and 2 in stock, the page from before the stock advises 4 batteries. Changing the start of study there blanks the stock, and today's page then advises 4 as well. Neither gives a warning.
   - The page from before quotes says that it can't read the plan. One edit there replaces her three quotes with the example school, and today's page offers no way back.
2. **The limit of 24 panels can hide a cheaper system, or blame the stock when more panels would do.** Take the example school with 6 hours of study and a 50 W panel at 30,000. The answer is 23 panels and 4 batteries, at 2,970,000. Yet 34 panels and 2 batteries work, at 2,460,000, as the page agrees if they're entered as 17 panels of 100 W. With 2 in stock it says "Too few batteries are in stock", and its suggestions don't include larger panels.
3. **An answer can have no margin for a battery's age.** Case 2's 14 panels and 2 batteries are lowest at 50%, which is the reserve. They fall short if the batteries hold 99 Ah in place of 100. At 80 Ah they fall to 37%, and no small system in stock is enough. The page warns of age in its footer alone. The limit on charging current, which it also leaves out, made no difference to that case in my model, even at 10 A.
4. **Blaming the stock can hide that money is lacking too.** With 2 in stock and a budget of 4,200,000, the page says only that too few are in stock for another hour. If she waits for more batteries, that hour still needs 170,000 more.
5. **Amounts of tens of millions break in the narrowest desk windows.** With three quotes and battery lives, "MWK 15,180,000" takes two lines at 992 and 1,000 pixels, and one at 1,024.
6. **A double click on "Remove this quote" removes two quotes,** since the next one opens under the pointer. Each has its own Undo, for ten seconds.

## 2027-01-09, a second review, at 694f3f8

I looked where the review above didn't, and found no wrong answer, no lost data and no panic. There are two more bugs, both in how the page looks. The code hasn't changed since that review, and I saw its bug again.

### What I tried

All of it was on the released page, in Chromium. Phones and high contrast were emulated.

- **Everything below the headline.** On 200 generated plans, with quotes, bars and squares picked at random, I compared the page with a model of my own. That covered the rows, ten-year costs and saving, the bars, all 288 squares, the chart's line and readings, the list's total and peak load, and each day's account. They all agreed.
- **The browser.** Back, with and without its cache of pages, and after another tab's edit. Blocked storage, plain HTTP, and printing in dark mode. Links with a query, an escaped "=" or a full stop after them, and a second link while the first was being asked about.
- **Doing things twice, or at once.** Double clicks and taps on adding, on removing a load and on Start over. Eight removals undone in turn, Undo by keyboard, typing during Play, and shortening the stretch under a sorted table of days. Then 900 random actions, some from a second tab, with no error and both tabs agreeing.
- **Gaps that README.md names.** An edit took up to 55 seconds to reach the browser's files, which is within its "last minute". Followed by the minute in my model, 72 answers fell at most 1.5 points lower than on the hour, and the worst reached 49.2% against a reserve of 50%. The gaps that could cost money are below.
- **A slow phone.** With the processor slowed six times, four quotes, a budget and the longest stretch, a change took under a second.

### Bugs

1. **On a small phone, she can't read back the prices or the budget that she entered.**
   - **Input:** the example school on a touch screen 320 or 360 pixels wide. Choose "I have a budget", and then Equipment. At 360, also enter a battery price of 1,250,000.
   - **Right answer:** each field shows its whole amount. These are ordinary amounts, and she has to check them against the supplier's quote, where one zero too many or too few changes the answer.
   - **What it did:** at 320, all four money fields are cut short. The budget reads "3,5…", the panel price "190…" and the battery price "420…", so 190,000 looks like 190,000,000. "I have a budget" also sticks out of its panel. At 360, amounts of a million or more are cut: the budget reads "3,500,…" and that battery "1,250,…". The example fits at 375. The amounts are saved and used correctly.
2. **In high contrast, the budget's bars vanish, and the chosen labels can't be read.**
   - **Input:** the example school with its budget and a second quote, with `forced-colors: active`, as Windows' contrast themes set it.
   - **Right answer:** eight bars against the budget's line, with every label readable, and a legend whose marks can be seen.
   - **What it did:** seven of the eight bars are empty boxes of one height. The chosen bar's hours are white on pale grey, or black on dark grey in a dark theme. In a light theme the open quote's name is black on dark blue. The map's "Over budget" has no mark, on its squares or in the legend. The headline and the shopping list are readable.

### For the owner to decide

README.md names or allows the first four.

1. **The ten-year saving can send her to the dearer supplier.** Take 7 hours of study and batteries that last 3 years. Add Quote 2, with the panel at 200,000 and 2 in stock, so it's no better than Quote 1 in anything. The page says "Over ten years, Quote 2 saves MWK 2,270,000 against the winner", for its 14 panels and 2 batteries. Quote 1 sells that same system for 140,000 less, but only its 9 panels and 4 batteries are compared.
2. **An odd stock can be called too few when another system voltage would do.** With 8 hours of study and 3 in stock, the page says that too few are in stock, and suggests another supplier, larger batteries, fewer loads or fewer cloudy days. At 12 V it finds 12 panels and those 3 batteries, for 4,140,000.
3. **The count of panels may not be one that can be wired.** The example's answer is 7 panels at 24 V. If they have to go in pairs, she needs 8, for 190,000 more. Only the footer warns of wiring.
4. **Two quotes can look as if they have one name, or none.** "Acme Solar" is accepted again with two spaces in it, and the table draws both alike. A name that's only a zero-width space is accepted too.
5. **What an inverter uses while idle isn't counted, and neither the page nor README.md says so.** If the example's inverter is left on and takes 15 W, the advised 7 panels and 2 batteries fall to 10%, and it takes 10 panels, for 570,000 more. She can enter it as a load, if she knows to.
6. **The page can't be opened without a connection.** Once open it works offline, but a reload then fails, and a copy on a memory stick says "This page doesn't run from a file".
7. **A link's currency can be any text, and can garble every amount.** One that ends in U+202E shows the example's price as "MWK000,077,2". That takes a link made on purpose.
8. **Two small surprises.** If she types a panel size of 100 and then clicks a square without pressing Enter, the map moves and her click is lost. On a phone, the first "Add a quote" can push the form off the screen, as the table appears above it.

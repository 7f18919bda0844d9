# Lights for Evening Study

A solar sizing calculator for a school. It follows the battery hour by hour through a spell of cloudy days, and finds the cheapest count of panels and batteries that keeps the lights on. With a fixed budget, it shows how many hours of study that buys instead. It compares up to four suppliers' quotes side by side, and keeps to the batteries that each has in stock.

It's a web page with no server, written in Stet. Stet's pages are experimental, and this one has only been tried in Chromium.

    stet run --watch    # serves it at http://127.0.0.1:8080, and needs Node 22.15 or later
    stet prove          # proves the claims
    stet test           # runs the tests, some of them in Chromium
    stet test --scripts # checks high contrast too, and needs Python 3.10 or later
    stet release        # writes the site to site/dist

## Using it

1. Choose **Find the cheapest** or **I have a budget**.
2. Enter the loads and their hours, the weather and the supplier's quote. The school that you start with is an example, and its prices are made up. The form and the shopping list name any that you haven't replaced.
3. To compare suppliers, choose **Add a quote** under Equipment. Choose a row of the table to open its quote.
4. Point at the chart or press play to see any hour. Choose a square under **Other combinations** to see why a cheaper system falls short.
5. Print the shopping list, or copy a link that holds the whole plan. The plan is also saved in the browser, though a power cut can lose the last minute's changes.

## Quotes

- **A plan holds one to four quotes.** Each has a name, and its own copy of everything under Equipment except the currency. A new one is a copy of the open one, comes last, and is named "Quote N" with the lowest unused N. Any but the only one can be removed, with Undo. A plan or link from before there were quotes opens as "Quote 1".
- **A double click or double tap removes only the open quote, and does nothing else.** A second press within 0.9 seconds is dropped, whatever has moved under it, and so is a second Enter. The same goes for removing a load.
- **A name has 1 to 30 characters once trimmed,** and a repeated one is refused.
- **Each quote is sized alone, and the lowest price wins.** With a budget, the most hours win, and then the lowest price. The money lacking for another hour, or the first, is the least that any quote needs. Every tie goes to the earlier quote. "No small system is enough" heads the page only when that's true of them all.
- **With several quotes, a table has a row for each,** unless the headline is asking for a load. The headline then names the quote behind each figure. An amount in the table stays on one line, unless it's too long for its share of the width.
- **The cost over ten years** is shown for a quote that has a battery life, of 1 to 20 whole years. It's the price, plus all the batteries again whenever they wear out before ten years are up. It never decides the winner or counts against the budget.
- **A line under the table names the small system that costs least over ten years,** if the winner has a ten-year cost and this one is lower. It may come from any quote with a battery life, the winner's included, and needn't be any row's system. It's sufficient for the headline's hours, in stock, and within any budget. A tie goes to the earlier quote, then the lower price, then fewer batteries, then fewer panels. The line gives the system, its quote, the saving and its price.
- **One quote is open,** and the form, picture, chart, bars, map, daily account and shopping list follow it. Unless it's the winner, it's a what-if. Choosing a row or adding a quote opens it. When a page or plan opens, or the open quote is removed, the winner opens, or else the first. An edit never switches it.
- **An entry lands only on the quote that she saw.** If another tab has changed or removed that quote since she began typing, or without this tab hearing, the entry is refused and she's asked to try again.

The ticket for quotes left these open.

- **Names are compared exactly,** so "Acme" and "ACME" are two names. A character is a Unicode code point.
- **Undo puts a quote back without opening it.** If its name has been taken meanwhile, it comes back as the lowest unused "Quote N". If there are four again, it can't come back. She's told in both cases.
- **A row whose quote can't buy one hour** gives the system and prices for one hour, beside what it lacks. That system is over the budget, so the line under the table never names it.
- **The page from before there were quotes can't read today's plans or links.** Reload any tab that still has it.
- **A plan that's opened in another tab counts here as an edit.** The open quote stays open if the new plan has it too, and every plan begins with the same first quote.

## Batteries in stock

- **A quote may give its "Batteries in stock",** a whole number from 1 to 999. Blank means no limit, and every plan or link from before opens with it blank. It's saved, linked and copied with its quote.
- **A quote's answer is its cheapest sufficient small system with no more batteries than that.** The winner, the rows, the bars, a budget's hours and the money lacking all follow from those answers.
- **The page says that too few batteries are in stock** where it would say that no small system is enough, or gives another hour, though one would but for the stock.
- **If the open quote has nothing sufficient, the most that its supplier can do is shown,** as a what-if. That's 24 panels and the batteries in stock, up to 12 sets.
- **A square that needs more than the stock is marked "Not in stock", and is never starred.** It keeps its price and verdict, and can be picked as a what-if with that badge.

The ticket for the stock left these open.

- **Batteries still come in complete sets.** With 3 in stock and 2 to a set, the most that's shown is 2. With too few for even one set, it's 24 panels and one set, with the badge "Not in stock".
- **The stock is blamed whatever the missing system would cost,** even if that's over the budget. With several quotes, the headline blames it if nothing in stock will do, and any one quote would but for its stock.
- **Once a stock is given, "the cheapest that works" reads "the cheapest in stock that works",** since a cheaper square may be sufficient too.
- **A bar whose hours lack batteries still reads "none",** and a line under the bars says that too few are in stock for the first such.
- **The printout gives the open quote's stock,** as it does that quote's reserve and losses.
- **The cost over ten years doesn't count replacements against the stock.**
- **The page from before there was a stock reads today's plans and links, but ignores it,** and an edit there blanks it. Reload any tab that still has that page.

## What was decided

The brief leaves these open.

- **A sufficient system also has to refill.** Otherwise one panel and a huge battery would pass, once, just by starting full. So the stretch is one clear day, the cloudy days, and then a chosen number of clear days, and the battery has to end with the charge that it began with. It begins at midnight, with what a full battery would have left after a clear day.
- **A charge exactly at the reserve is allowed.** The reserve and each loss are at least 1%.
- **Small means up to 24 panels and 12 sets of batteries,** and cheapest means among those. A tie goes to fewer batteries, and then to fewer panels.
- **A budget buys whole hours, from 1 to 8, the same on every evening.** Loads that are on for study follow those hours, and the others keep their own. The budget covers the other costs too.
- **The sun is half a sine wave from 06:00 to 18:00,** which suits the tropics. Within an hour the panels feed the loads first, and the charging loss applies to what's left for the battery.
- **A square that's picked stays as the plan changes, and is judged afresh.** A new goal, budget, bar or whole plan drops it, and so does choosing, adding or removing a quote. A bar that's picked is dropped by those, and by any change. A change from another tab drops neither.
- **Only the headline is advice.** For any other quote, system or hours, the picture says "if you had", and the shopping list says that it's a what-if. With a budget, the chart, the map and the list each name the hours that their verdicts are for.
- **A typed entry counts once it's finished,** by Enter or by leaving the field. A reload before then drops it.
- **From 320 pixels wide, a money field shows any amount up to 99,999,999 whole,** with its currency. It takes a line to itself where half of one is too little. No control sticks out of its panel.
- **In high contrast, light or dark, every bar, label and mark can be seen.** A bar within the budget is solid and one over it is hollow, a square that's over budget has a dashed edge, and the chart's study hours are blocks along its floor. The marks of the legend and the key differ in shape.
- **A change is made only to the load that she saw.** If another tab has moved or changed that load, its editor closes, or the change is refused and she's asked to try again.

The sizing doesn't count a battery's age or its limit on charging current, or how panels are wired. It's an estimate to take to an installer.

**Nor does it count what an inverter uses while idle,** which the page can't know. It counts on the inverter being switched off whenever the loads that need it are off. If it stays on, its idle use has to be added as a load: at 15 W, the example needs 10 panels in place of 7. Whenever an included load needs the inverter, the shopping list warns of this, on screen and on paper.

## The rules, and what's proved

The proofs begin at the plan as it's saved, and end at the figures that are handed to the views. They hold for any plan of up to a million loads, a limit that's checked at run time. The rules share two limits.

- **They speak only of small systems,** with up to 24 panels and 12 sets of batteries, and of up to 8 hours of study. A larger system may cost less, or work where no small one does. With small panels, it may need fewer batteries too.
- **"Sufficient" is judged for new batteries, an hour at a time.** The charge is checked on the hour, and not in between. Energy is counted in whole milliwatt-hours, and rounded against the battery.

The *stretch* is the days that a system is put through: one clear day, then the cloudy days, and then the days to refill. The *headline* is the answer at the top of the page.

| What's proved | In site/src |
|-|-|
| Panels and batteries are whole numbers, and the batteries make complete sets at the system's voltage. The bank holds just what those batteries hold. | equipment.stet |
| A system counts as in stock just when the stock is blank, or is at least as many batteries as it needs. | equipment.stet |
| A system's price is that of every panel and every battery, with the other costs once. | equipment.stet |
| The stretch has those days, with the quote's equipment and the plan's weather and study hours. Each hour's sunshine follows from the panels, their loss, the sun hours and the cloud. Over a day it never adds up to more than those allow. | stretch.stet |
| Each hour's use is that of every included load that's on then, past midnight too, with the inverter's loss rounded up. | stretch.stet |
| The battery starts with what a clear day leaves of a full one. The charge is never above the capacity, or below nothing. | trial.stet, promises.stet |
| Every hour of charging loses at least the percentage that was entered, and whatever the loads lack comes out of the battery until it's empty. | battery.stet, promises.stet |
| A system is judged sufficient exactly when its charge is at or above the reserve that was entered, at the start and after every hour, and ends no lower than it began. Such a battery is full at some moment of the last day. | trial.stet, promises.stet |
| The lowest charge that's reported is the lowest at the start or after any hour, and the dip that's reported is the first. | trial.stet |
| A sufficient system covers the whole of every hour's load. With as much sun or more in every hour, and as much use or less, it keeps its reserve and ends ready to do so again. It's still sufficient for a shorter evening, or with more panels. | trial.stet, promises.stet |
| The system that's found is the cheapest that's sufficient and in stock, and a tie goes to fewer batteries. One is found whenever there is one. The stock is blamed just when some system is sufficient, but none that's in stock. | sizing.stet |
| The hours that a budget is said to buy come with a system that's sufficient, in stock and within that budget. No system in stock gives more hours within it. | budget.stet |
| Each quote's system, price and hours are found by those two rules, from the plan's needs and that quote's equipment. | plan.stet, advice.stet |
| A quote with its stock blank is never short of stock. Its answer is the cheapest of all the sufficient systems, and a tie goes to fewer batteries. With a budget, no system gives more hours within it. | promises.stet |
| The headline's system comes whole from one quote, is sufficient by that quote's reserve and losses, and has no more batteries than its stock. No small system that any quote has in stock gives those hours for less, or more hours within the budget. A tie goes to the earlier quote. | contest.stet, promises.stet |
| The money that the headline says is lacking is the least that any quote needs for the next hour, from its stock. It says "No small system is enough" or "No small system gives another hour" only when that's so of every quote, whatever its stock. It says that too few batteries are in stock just when nothing in stock would do, but some quote's system would with more of them. With a budget, "enough" means enough for one hour. | contest.stet |
| Each row of the table of quotes has its own quote's answer and, with no budget, how much more that costs than the winner's. Only the winner's row is marked, and it agrees with the headline. | standings.stet |
| The cost over ten years is the price, and all the batteries again for each time that they wear out before ten years are up. | quote.stet |
| A system that's said to save over ten years is sufficient for the headline's hours, in stock and within any budget, and its price and saving are right. No other such system, from any quote with a battery life, costs less over ten years, and ties go as listed above. One is named whenever the winner has a ten-year cost and any such system's is lower. | standings.stet, promises.stet |
| What's done to other quotes never changes a quote's system, hours or price. Names and battery lives never change the headline's winner or figures. | promises.stet |
| Whichever square and bar are picked, the charted battery, the badges and each square's price, verdict, star and marks for the budget and the stock are for the open quote and the hours on show. A square that's not in stock is never starred. The headline's system, for the headline's quote and hours, is sufficient, starred and not over budget, and anything else is a what-if. | display.stet |
| If nothing in stock is sufficient and no square is picked, the system on show has 24 panels and as many complete sets as the stock makes, up to 12. If it doesn't make one, one is shown anyway. | equipment.stet, display.stet |
| The shopping list has complete sets, its lines add up to the price on the map, and the load that it asks parts for is the busiest hour's. | display.stet |
| A day's account has that day's sunshine and use, and its charging loss is the percentage of what the battery took, give or take a milliwatt-hour an hour. Sun is spare only if the battery was full, a load is unmet only if it was empty, and neither is below nothing. The figures add up to the change in the charge. | ledger.stet |
| None of the calculations above overflows or panics. | promises.stet |
| Changing or removing a load touches no other load, and is done just when the load is still as the user saw it, and in the same place in the list. | plan.stet |
| Adding, changing, removing or putting back a quote touches no other. A change or a removal is made just when the quote is still as she saw it, unless it would repeat a name or leave no quote. A copy comes last, under the lowest unused number. | quote.stet |

These are only tested.

- **The tables that the proofs take on trust:** each hour's share of the sun, which is compared with a sine wave, and the volts that go with each voltage's name. The charges are also compared with a separate model, on generated plans.
- **How what's typed becomes the plan:** the forms, saving and links, with Undo, the question before a plan is replaced, and that the form passes the load or quote that she saw. The limits on a plan's numbers, and on its quotes' count and names, are checked at run time, whichever way it comes in.
- **That a plan or link from before keeps every entry,** with its stock blank, and so its answer. One from before there were quotes becomes Quote 1.
- **That the views are given the saved plan, and draw what they're given.** No proof can see a view or a live value. So school.stet has three tested claims, which every page test checks after every event. display.tests picks quotes, squares and bars and changes the plan and the stock in generated orders, from a second tab too. After each step it compares the headline, the winner's mark, badges, map, bars and shopping list with a model that tries every system.
- **Which quote is open, and when a pick is dropped,** which that model also follows.
- **The rest of what the page shows and does:** its words, rounding, table, the list of made-up prices, the warning about the inverter, bars, chart, picture and printout. Page tests read the figures and drawings back, and try bad entries, two tabs, double presses, widths from 320 to 2,560 pixels and random use.
- **High contrast.** test/high_contrast.py reads the page's pixels under Chromium's own light and dark forced colours. It hasn't been tried on Windows.

## The code

The files in the table are the rules, and have no vars or views. They size one `Proposal` at a time, which is the school's needs with one quote's equipment, and contest.stet compares the results. promises.stet is only for the prover. school.stet holds the plan and the picks, and passes them to the rules. entry.stet, link.stet, plot.stet and words.stet read and write text, double_press.stet guards the removals, and the rest draw the page, starting from app.stet.

The page uses Stet's look, icons, tabs, menus, toasts, dialog and data_table. It leaves these parts where they might have fitted:

- **data_table,** for the map of combinations. That's a grid of choices on two axes, with no records to sort or filter.
- **range_slider,** for a load's hours. Those can run past midnight, and its thumbs can't cross.
- **tooltips,** for the hints and the chart's readings. Those are always in sight, so that a phone has them too.
- **extra/undo.** Only removing a load or a quote can be undone, and a toast does that, until the plan is replaced or another tab changes it.

# Lights for Evening Study

This page tells a school how many solar panels and batteries it needs. It follows the battery hour by hour through cloudy days, and finds the cheapest system that keeps the lights on, from up to four suppliers' quotes. With a fixed budget, it shows how many hours of study that buys instead. The answer is an estimate to take to an installer, so read [its limits](#limits) before you buy.

It's written in Stet, and has no server.

    stet run --watch    # serves it at http://127.0.0.1:8080, and needs Node 22.15 or later
    stet prove          # proves the claims
    stet test           # runs the tests, some of them in Chromium
    stet test --scripts # checks high contrast too, and needs Python 3.10 or later
    stet release        # writes the site to site/dist

## Sizing a school

1. Choose **Find the cheapest** or **I have a budget**.
2. Enter the loads and their hours, the weather and the supplier's quote. To compare suppliers, choose **Add a quote** under Equipment.
3. Point at the chart or press play to see any hour. Choose a square under **Other combinations** to see why a cheaper system falls short.
4. Print the shopping list, or copy a link that holds the whole plan. The plan is also saved in the browser.

For example, the page first opens on a made-up school with 16 classroom lights, 4 laptops and a security light, which needs 7 panels and 2 batteries. Suppose that a supplier offers larger panels. Choose **Equipment**, enter `330` for **Panel size** and `300,000` for **Panel price**, and press Enter. The answer becomes:

> **4 panels and 2 batteries**
>
> MWK 2,640,000
>
> Enough for 3 hours of study every evening, even through 3 cloudy days in a row.

## The rules

The *headline* is the answer at the top of the page. A *system* is a count of panels and batteries, and a *small* one has up to 24 panels and 12 sets of batteries. The page tries only small systems.

### What's sufficient

- Panels and batteries come in whole numbers, and the batteries in complete sets for the system's voltage.
- A system is put through a *stretch* of one clear day, the cloudy days, and a chosen number of clear days. It begins at midnight, with what a full battery would have left after a clear day.
- The sun is half a sine wave from 06:00 to 18:00, which suits the tropics. In each hour the panels feed the loads first, and the rest charges the battery, less the charging loss and never beyond its capacity. The reserve and each loss are at least 1%.
- A system is *sufficient* if its charge is at or above the reserve at the start and after every hour, and ends no lower than it began. Otherwise one panel and a huge battery would pass, once, just by starting full.

### The answer

- Each quote is sized alone. Its answer is its cheapest sufficient system that's in stock, counting the other costs. A tie goes to fewer batteries, and then to fewer panels.
- A budget buys from 1 to 8 whole hours, the same on every evening. Loads that are on for study follow those hours, and the others keep their own.
- The lowest price wins. With a budget, the most hours win, and then the lowest price. The money lacking for another hour, or for the first, is the least that any quote needs. Every tie goes to the earlier quote.
- Where no system will do, the page says that too few batteries are in stock if one would do but for the stock, whatever it would cost. Otherwise it says that no small system is enough, or gives another hour. The headline blames the stock if nothing in stock will do, and any one quote would but for its stock.

### Quotes

- A plan holds one to four quotes. Each has a name, and its own copy of everything under Equipment except the currency.
- A name has 1 to 30 Unicode code points once trimmed, and a repeated one is refused. "Acme" and "ACME" are two names.
- "Batteries in stock" is a whole number from 1 to 999, or blank for no limit.
- A new quote is a copy of the open one, comes last, and is named "Quote N" with the lowest unused N.
- Any quote but the only one can be removed. Undo puts it back without opening it, as the lowest unused "Quote N" if its name has been taken, and not at all if there are four again. The page says so in both cases.
- With several quotes, the headline names the quote behind each figure, and a table has a row for each, unless the headline is asking for a load. A row whose quote can't buy one hour gives the system and prices for one hour, beside what it lacks.

### The cost over ten years

- A quote may give a battery life of 1 to 20 whole years. Its cost over ten years is then the price, plus all the batteries again whenever they wear out before ten years are up. That never decides the winner, or counts against the budget or the stock.
- A line under the table names the system that costs least over ten years, if the winner has such a cost and this one is lower. It gives the system, its quote, the saving and the price.
- That system is sufficient for the headline's hours, in stock and within any budget. It may come from any quote with a battery life, the winner's included, and needn't be any row's. A tie goes to the earlier quote, then the lower price, then fewer batteries, then fewer panels.

### What's on show

- One quote is open, and the form, picture, chart, bars, map of combinations, daily account and shopping list follow it. Choosing a row or adding a quote opens it. When a page or plan opens, or the open quote is removed, the winner opens, or else the first.
- An edit never switches the open quote. A plan that's opened in another tab counts as an edit, so the quote stays open if that plan has it too. Every plan begins with the same first quote.
- Only the headline is advice. For any other quote, system or hours, the picture says "if you had", and the shopping list says that it's a what-if. With a budget, the chart, map and list each name the hours that their verdicts are for.
- If the open quote has nothing sufficient in stock, the page shows 24 panels and as many complete sets as the stock makes, up to 12. With too few for one set, it shows one anyway, badged "Not in stock".
- A square that needs more than the stock is marked "Not in stock", and is never starred. It keeps its price and verdict, and can be picked as a what-if with that badge. Once a stock is given, "the cheapest that works" reads "the cheapest in stock that works".
- A bar with no system reads "none", and a line under the bars names the first hours that lack batteries.
- A square that's picked stays as the plan changes, and is judged afresh. A new goal, budget, bar or whole plan drops it, and so does choosing, adding or removing a quote. A bar that's picked is dropped by those, and by any change. A change from another tab drops neither.
- The form and the shopping list name any made-up prices that are left. The list warns about an idle inverter whenever an included load needs one, on screen and on paper. The printout also gives the open quote's reserve, losses and stock.

### Entering and saving

- A typed entry counts once it's finished, by Enter or by leaving the field. A reload before then drops it.
- A change lands only on the load or quote that the user saw. Another tab may have changed or removed it since they began typing, or without this tab hearing, or may have moved the load. The page then closes the load's editor, or refuses the change and asks them to try again.
- A double click, tap or Enter on a removal removes one load or quote, and does nothing else. A second press within 0.9 seconds is dropped, whatever has moved under it.
- A removal can be undone until the plan is replaced or another tab changes it.
- A saved plan or a link holds every quote, with its stock. One from an older version of the page keeps its entries, with a blank stock, and its equipment becomes "Quote 1" if it had no quotes.

### Small screens and high contrast

- From 320 pixels wide, no control sticks out of its panel, and a money field shows any amount up to 99,999,999 whole, with its currency. It takes a line to itself where half of one is too little.
- On screen, an amount in the table of quotes stays on one line, unless it's too long for its share of the width.
- In high contrast, light or dark, every bar, label and mark can be seen. A bar within the budget is solid and one over it is hollow, a square that's over budget has a dashed edge, and the chart's study hours are blocks along its floor. The marks of the legend and the key differ in shape.

## Limits

The sizing leaves these out.

- **It tries only small systems, at the voltage that's entered.** A larger one may cost less, need fewer batteries, or work where no small one does. So when the page blames the stock, it hasn't tried another system voltage or more than 24 panels. Nor does it say whether money is lacking too.
- **It doesn't count a battery's age or its limit on charging current,** and an answer may have no margin. The charge is checked on the hour, and may be a little lower in between.
- **It doesn't know how panels are wired,** so it may advise 7 where they have to go in pairs.
- **It counts on the inverter being switched off whenever the loads that need it are off.** If it stays on, add its idle use as a load. At 15 W, the made-up school needs 10 panels in place of 7.

The page has these limits too.

- It doesn't open without a connection, or from a file, though it goes on working once it's open.
- A power cut can lose the last minute's changes.
- A tab that still has an older version can lose entries, so reload it. One from before there were quotes can't read today's plans or links, and an edit there replaces the saved plan. One from before there was a stock ignores it, and an edit there blanks it.
- On paper, the table of quotes can break an ordinary amount after "MWK". Tens of millions can break on screen too, in a window about 1,000 pixels wide.
- Two names can look alike, or one can look blank, through extra spaces or invisible characters. A hand-made link's currency can garble the amounts.
- A double click on "Add a quote" can add two. On a phone, the first one that's added can push the form off the screen.
- A click on a square can be lost if it finishes an entry that moves the map.
- Stet's pages are experimental. This one has been tried only in Chromium, with phones and high contrast emulated.

## What's proved

The proofs begin at the plan as it's saved, and end at the figures that are handed to the views. They speak of small systems and up to 8 hours of study, in any plan of up to a million loads, a limit that's checked at run time. Energy is counted in whole milliwatt-hours, and rounded against the battery.

| What's proved | In site/src |
|-|-|
| The batteries make complete sets, and the bank holds just what they hold. A price counts every panel and battery, and the other costs once. A system is in stock just when the stock is blank or covers its batteries. | equipment.stet |
| The stretch has the right days. Each hour's sunshine follows from the panels and the weather, and a day never has more than those allow. Each hour's use is that of every included load that's on, with the inverter's loss. | stretch.stet |
| The battery starts with what a clear day leaves, and stays between empty and full. Charging loses at least the percentage that was entered, and whatever the loads lack comes out of the battery until it's empty. | battery.stet, trial.stet, promises.stet |
| A system is judged sufficient exactly by the rule above. The lowest charge that's reported is the lowest, and the dip is the first. | trial.stet |
| A sufficient system covers every hour's load, and is full at some moment of the last day. It keeps its reserve and refills with as much sun or more in every hour and as much use or less, and so with a shorter evening or more panels. | trial.stet, promises.stet |
| Each quote's answer is its cheapest sufficient system in stock, ties included, and one is found whenever there is one. With a budget, it's within that budget, and nothing in stock gives more hours within it. A blank stock rules nothing out. | sizing.stet, ladder.stet, advice.stet, promises.stet |
| The headline's system comes whole from one quote, and no quote beats it. The money lacking is the least that any quote needs, and the stock is blamed exactly by the rule above. With a budget, "enough" means enough for one hour. | contest.stet, promises.stet |
| Other quotes never change a quote's answer. Names and battery lives never change the headline's winner or figures. | promises.stet |
| Each row of the table has its own quote's answer and, with no budget, how much more that costs. Only the winner's row is marked, and it agrees with the headline. | standings.stet |
| The cost over ten years and the line under the table follow their rules, ties included. A system is named whenever one qualifies. | quote.stet, saving.stet, promises.stet |
| Whatever is picked, the charted battery, the badges and the squares are for the open quote and the hours on show. The headline's system is sufficient, starred and not over budget, and anything else is a what-if. A square that's not in stock is never starred. With nothing sufficient in stock and no square picked, the supplier's largest system is shown. | display.stet, equipment.stet |
| The shopping list has complete sets, adds up to the price on the map, and asks for parts that can take the busiest hour's load. | display.stet |
| A day's account has that day's sunshine, use and charging loss, give or take a milliwatt-hour an hour, and adds up to the change in the charge. Sun is spare only if the battery was full, a load is unmet only if it was empty, and neither is below nothing. | ledger.stet |
| None of the calculations above overflows or panics. | promises.stet |
| Changing or removing a load or a quote touches no other, and nor does adding a quote or putting one back. A change or a removal is made just when its target is as the user saw it, unless it would repeat a quote's name or leave no quote. A copy comes last, under the lowest unused number. | plan.stet, quote.stet |

## What's only tested

- **The proofs take two tables on trust.** Tests compare each hour's share of the sun with a sine wave, and each voltage's volts with its name. They also compare the charges with a separate model.
- **Page tests follow what's typed into the plan,** through the forms, saving, links, older plans, Undo and the question before a plan is replaced. They check that a form passes the load or quote that the user saw. The limits on a plan's numbers and quotes are checked at run time, however it comes in.
- **No proof can see a view,** so three tested claims in school.stet check after every event that the views are given the saved plan. display.tests makes picks and changes in generated orders, from two tabs, and compares the page with a model that tries every system. That also covers which quote is open, and when a pick is dropped.
- **Page tests read back the words, rounding, warnings, table, drawings and printout.** They try bad entries, double presses, widths from 320 to 2,560 pixels and random use.
- **test/high_contrast.py reads the page's pixels** under Chromium's light and dark forced colours.

## The code

The files in the table are the rules, and have no vars or views. They size one `Proposal` at a time, which is the school's needs with one quote's equipment, and contest.stet compares the results. promises.stet is only for the prover. school.stet holds the plan and the picks, and passes them to the rules. entry.stet, link.stet, plot.stet and words.stet read and write text, double_press.stet guards the removals, and the rest draw the page, starting from app.stet.

A test goes in the .tests file for the rule or the part of the page that it reads. fit.tests checks the layout across the page, and helpers.tests has what several files share.

The page uses Stet's look, icons, tabs, menus, toasts, dialog and data_table. It leaves out four parts where they might have fitted.

- The map of combinations isn't a **data_table**, since it's a grid of choices with no records to sort or filter.
- A load's hours can run past midnight, and a **range_slider**'s thumbs can't cross.
- The hints and the chart's readings aren't **tooltips**, so that a phone has them too.
- Only a removal can be undone, so a toast does that in place of **extra/undo**.

# Lights for Evening Study

A solar sizing calculator for a school. It follows the battery hour by hour through a spell of cloudy days, and finds the cheapest count of panels and batteries that keeps the lights on. With a fixed budget, it shows how many hours of study that buys instead.

It's a web page with no server, written in Stet. Stet's pages are experimental, and this one has only been tried in Chromium.

    stet run --watch    # serves it at http://127.0.0.1:8080, and needs Node 22.15 or later
    stet prove          # proves the claims
    stet test           # runs the tests, some of them in Chromium
    stet release        # writes the site to site/dist

## Using it

1. Choose **Find the cheapest** or **I have a budget**.
2. Enter the loads and their hours, the weather and the supplier's quote. The school that you start with is an example, and its prices are made up.
3. Point at the chart or press play to see any hour. Choose a square under **Other combinations** to see why a cheaper system falls short.
4. Print the shopping list, or copy a link that holds the whole plan. The plan is also saved in the browser.

## What was decided

The brief leaves these open.

- **A sufficient system also has to refill.** Otherwise one panel and a huge battery would pass, once, just by starting full. So the stretch is one clear day, the cloudy days, and then a chosen number of clear days, and the battery has to end with the charge that it began with. It begins at midnight, with what a full battery would have left after a clear day.
- **A charge exactly at the reserve is allowed.** The reserve and each loss are at least 1%.
- **Small means up to 24 panels and 12 sets of batteries,** and cheapest means among those. A tie goes to fewer batteries.
- **A budget buys whole hours, from 1 to 8, the same on every evening.** Loads that are on for study follow those hours, and the others keep their own. The budget covers the other costs too.
- **The sun is half a sine wave from 06:00 to 18:00,** which suits the tropics. Within an hour the panels feed the loads first, and the charging loss applies to what's left for the battery.

It doesn't count a battery's age or its limit on charging current, or how panels are wired. It's an estimate to take to an installer.

## The rules, and what's proved

These are proved, for any calculation that finishes. That none overflows is only tested, with the largest numbers that the forms take.

| Rule | In site/src |
|-|-|
| Panels and batteries are whole numbers, and the batteries make complete sets at the system's voltage. The bank holds just what those batteries hold. | equipment.stet |
| The charge is never above the capacity, or below nothing. | battery.stet, trial.stet |
| Every hour of charging loses at least the percentage that was entered, and whatever the loads lack comes out of the battery until it's empty. | battery.stet, trial.stet |
| A system is judged sufficient exactly when its charge is at or above the reserve at the start and after every hour, and ends no lower than it began. | trial.stet |
| A sufficient system covers the whole of every hour's load. With as much sun or more in every hour, and as much use or less, it keeps its reserve and ends ready to do so again. | trial.stet |
| The system that's found is sufficient, and no sufficient one costs less. One is found whenever there is one. | sizing.stet |
| The hours that a budget is said to buy come with a sufficient system within that budget, and no system within it gives more. | budget.stet |
| A day's sunshine, use, losses, spare sun and unmet load add up to the change in the charge. | ledger.stet |

These are only tested.

- **What those proofs start from:** each hour's sunshine and use, the starting charge, and the sum that gives a system's price. They're checked against figures worked out by hand. The charges are also compared with a separate model, on generated plans.
- **How a day's energy is split** between charging loss and spare sun.
- **All that the page shows and does:** its words, chart, map, forms, saving, links and printout. Page tests read the figures and drawings back, and try bad entries, two tabs, a small phone and random use.

## The code

The files in the table, with plan.stet and stretch.stet, are the rules, and have no vars or views. school.stet holds the plan and all that follows from it. entry.stet, link.stet, plot.stet and words.stet read and write text, and the rest draw the page, starting from app.stet.

The page uses Stet's look, icons, tabs, menus, toasts, dialog and data_table. It leaves these parts where they might have fitted:

- **data_table,** for the map of combinations. That's a grid of choices on two axes, with no records to sort or filter.
- **range_slider,** for a load's hours. Those can run past midnight, and its thumbs can't cross.
- **tooltips,** for the hints and the chart's readings. Those are always in sight, so that a phone has them too.
- **extra/undo.** Only removing a load can be undone, and a toast does that.

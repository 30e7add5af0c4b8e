# Overnight Escalation Roster

An on-call roster for a bank's overnight support lead. For every system and night, it counts the unanswered calls and the minutes that would pass before someone who can fix it is reached, and flags the systems whose first expert comes too late.

It's a web page with no server, written in Stet. Stet's pages are experimental, and this one has been tried only in Chromium.

    stet run --watch    # serves it at http://127.0.0.1:8080 (needs Node 22.15 or later)
    stet prove          # proves the claims
    stet test           # runs the tests, some of them in Chromium
    stet release        # writes the site to site/dist

## Using it

The first visit shows a made-up team. **Start my own** clears it.

- **Systems** has how soon each system needs an expert, on a usual night, at month-end and on a holiday. The night's hours are set here too.
- **Team** has who knows which systems, how long to wait for each person, who's shadowing and who's away.
- **Roster** is the month. Open a night to choose its first, second and third call, to mark it for month-end jobs or a holiday, and to see the exchanges that would clear its flags. **Fill empty places** drafts the rest of the month, so mark its nights first.
- **Tally** counts each person's nights, and **Call sheets** prints a sheet for each system.

Ctrl+Z undoes a change, and the arrow keys move through the calendar. The roster is kept only in your browser, so use **Backups**, at the top right, to keep a copy.

## The rules

From the brief:

1. The time to reach an expert includes the full wait for everyone called before them.
2. A trainee who's shadowing never counts as an expert.
3. A night belongs to the date that it starts on, and is tallied exactly once per person.

Where the brief is silent, the page decides:

- **An expert is reached when their phone rings.** Their own wait isn't added, so an expert on first call takes 0 minutes. Exactly at the limit is in time.
- A trainee, or someone who's away, is still called and waited for. An empty place takes no time.
- A holiday with month-end jobs has the tighter of those two limits.
- Nobody has two places on one night. Choosing them again swaps the two.
- An exchange is between two people, on one night or on two nights of the same month. Tonight can be exchanged until it ends, by the device's clock.
- Filling keeps what's been chosen, and never uses a trainee or someone who's away. It leaves a flag sooner than give someone a third night in a row, which it does only when nobody else is free.
- Past nights are judged by today's team and limits. They're left out of the month's count of flags.

## What's proved

The claims are in site/src/rules, and hold for every roster.

- A system is flagged exactly when nobody who knows it, and is neither shadowing nor away, is rung within its limit, counting the full wait of each earlier place.
- The expert who's named is the first in the call order who can fix it, and the calls and minutes are those of everyone before them.
- A month is reported clear exactly when no system is flagged on any night that's left.
- A person's tally is the number of that month's dates on which they're on call, and their first, second and third calls add up to it.
- Until a night's closing hour, the morning belongs to the date before.
- An exchange is checked when it's offered, and again when it's made. One that passes puts each person in the other's place, raises no flag on any night, changes no night that's over, and leaves everyone's number of nights the same in every month. One that's refused changes nothing.
- Someone who's removed is left on no night.

That nobody has two places on a night is part of the call order's type, and is checked whenever one is made or loaded.

## What's only tested

- Which limit a month-end or holiday night gets. It's proved only to be no looser than the one that was entered for it.
- Finding and ranking the offers, what each says it clears, and that a system that's already late gets no later.
- Filling a month, which is a good guess and may not be the best roster.
- The count of flags, and the tallies of month-end and holiday nights.
- Reading the clock, saving, backups, undo and two tabs at once.
- All that's drawn or printed. The page tests read back the calendar, the grid, the timelines, the tally and the call sheets. The example's sheets each fit a page of A4, and very long names may need two.

## The code

site/src/rules has the rules, state has what's saved and selected, and views has the screens.

The page uses Stet's look, data tables, sortable list, undo history, tabs, dialogs, toasts, menus, tooltips, shortcuts, MultiSelect, file button, avatars and icons. It leaves out two parts that might have fit. The calendar isn't a data table, since it's a grid of buttons and has no rows of records. The night beside it isn't in extra/panes, since the two scroll as one page and stack on a phone.

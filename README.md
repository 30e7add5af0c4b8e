# Overnight Escalation Roster

This is an on-call roster for a bank's overnight support lead. She chooses a first, second and third call for each night. For every system, the page counts the unanswered calls and the minutes that would pass before someone who can fix it is reached, and it *flags* the systems whose first expert comes too late. It then offers exchanges that would clear the flags, and prints a call sheet for each system.

It's a web page with no server, written in Stet. Stet's pages are experimental, and this one has been tried only in Chromium.

## Getting started

Run this, with Node 22.15 or later, and open http://127.0.0.1:8080.

    stet run --watch

The first visit shows a made-up team, which you can explore. These steps replace it with a team of two, and go from a flagged night to a printed sheet. They work on any date.

1. Press **Start my own**, and then **Replace**.
2. Under **Systems**, press **Add a system**. Name it Pix, enter 5 for **Usual night**, and save it. Pix now needs an expert within 5 minutes.
3. Under **Team**, use **Add a person** to add Ana and then Bruno, and leave each wait at 10 minutes. Tick the box for Pix in Ana's row.
4. Under **Roster**, tonight is already open. Choose Bruno for the 1st call and Ana for the 2nd. Pix is flagged, with "Ana, after 1 call and 10 min" and "5 min late".
5. Below that is one exchange, which says "Clears Pix". Press **Swap order**. Pix now has "Ana, on the first call" and "5 min spare".
6. Under **Call sheets**, tonight's row has "★ Ana", then "Bruno", and ends with "At once". The other nights are still empty, so they say "No expert" and "Try Ana". Press **Print 1 sheet**.

For a real month, mark the nights with month-end jobs or a holiday first, and then press **Fill empty places**. **Find cover**, beside a name in the open night, lists who could stand in and which nights could be exchanged. **Cover all absences** appears when someone's on call while away, and shows a plan for the month. **Tally** counts each person's nights. The night's hours are set under **Systems**, and the most nights in a row under **Team**.

Ctrl+Z undoes a change, and the arrow keys move through the calendar. The roster is kept only in your browser, so use **Backups**, at the top right, to keep a copy.

## The rules

**The rules in bold must always hold.** The three that are marked "brief" come from SPEC.md, and the page decides the rest.

### Reaching an expert

- **The time to reach an expert includes the full wait for everyone called before them** (brief).
- **A trainee who's shadowing never counts as an expert** (brief). Nor does someone who's away. Both are still called and waited for, but an empty place takes no time.
- **An expert is reached when their phone rings.** Their own wait isn't added, so an expert on first call takes 0 minutes.
- A system is flagged when no expert is reached within its limit. Exactly at the limit is in time.
- A night has the limit that was entered for its kind, or else the usual one. A holiday with month-end jobs has the tighter of those two.

### Nights and tallies

- **A night belongs to the date that it starts on, and is tallied exactly once per person** (brief).
- "Tonight" is the night that's under way or about to start, by the device's clock. It lasts until its closing hour the next morning. What's shown can be up to a minute behind.
- **No exchange, cover or fill changes a night that's over when its button is pressed.** Such an exchange or cover is refused, and the page says so. Filling skips those nights, and fills the rest. You may still choose by hand on a past night.
- Past nights are judged by today's limits and skills, so an edit can change their flags. They're left out of the month's count of flags.
- Nobody has two places on one night. Choosing them again swaps the two.

### Nights in a row

- A *run* is a person's consecutive nights, in any place, including past nights and other months. The limit on it is from 1 to 14, for everyone. It's 3 at first, and in older saves and backups.
- **Filling, exchanges and cover never give anyone a new night in a run over the limit.** Filling leaves the place empty, and says why. Swaps within a night are unaffected.
- You may still choose anyone by hand, and lowering the limit moves nobody. Each night of a run over the limit then has a warning, which isn't a flag.

### Exchanges

- An exchange is between two team members, on one night or on two nights of the same month. Tonight can be exchanged until it ends. An exchange changes only the two places, so everyone keeps their number of nights. Neither may be away or already on call on their new night.
- **No exchange or cover harms a system.** A system is harmed if it's newly flagged, loses its expert, or gets later when it's already late.
- A flagged night is offered every allowed exchange that clears a flag on it. Each offer names the flags that it clears, and the run of anyone whose new night is next to another of theirs. It's checked again when it's made.
- Offers are ranked by most flags cleared on this night, then most on the other night, then fewest people given nights in a row, and then nearest night.

### Filling a month

- Filling keeps what's been chosen, and never uses a trainee or someone who's away.
- It goes night by night, marked nights first, and needn't find the best month. Each night gets the choice and order of people that's best by these preferences, where an earlier one outweighs the later ones:
  1. The fewest people get a third night in a row. So filling leaves a flag sooner than give one, and gives one only when nobody else is free and the limit allows it.
  2. The fewest systems are flagged.
  3. The people who are added have the lightest total load. A person's load is their number of nights that month, plus 3 for each other night in the run that this one would be part of. So a night that adjoins one of theirs weighs 3 nights more.
  4. The first call has had the fewest first calls that month.
- **No night is left with more flags than another choice or order for its newly filled places would give it,** whatever the team's size. The choices are the people who were put there, and anyone else who's free, within the limit on nights in a row, and wouldn't have a third in a row.
- Filling can leave a night with nobody, in a small team or beside marked nights, since it doesn't stagger people's nights off.
- Filling a place ahead of an expert can flag a system that was in time. The calendar shows the flag, but filling's message doesn't mention it.

### Cover

- An *absence* is a place, from tonight on, held by a team member who's away that night. The month's summary counts them, and links to the next, going round to the first. They aren't flags.
- Cover can be found for any place that a team member holds from tonight on. **It never gives anyone a new night on which they're away.**
- A stand-in replaces the person, and gives up no night. They're on the team, and the first of these that applies rules them out: already on call, shadowing, away, too many nights in a row, or every order would harm a system.
- The night's people may be reordered among its held places. Of the orders that harm no system, the one that's taken has the fewest flags, then moves the fewest others, and then calls the stand-in earliest.
- Stand-ins are listed by fewest flags left, then shortest run, then fewest nights that month, and then who was added first.
- Cover's exchanges are all the allowed ones with another night, even if they clear nothing, except those that bring a trainee here. They're ranked as the other offers are.
- The lists follow the roster while they're open, and a choice is checked again when it's made. It's refused if it's no longer allowed, or if the covered night's call order has changed. Otherwise it gets the order that was shown, even if another has become better.
- A plan takes the month's absences by date, and then by their call order before the plan. Each gets its first stand-in, counting the earlier steps, or else stays and is listed as uncovered. It makes no exchanges, and one that covers nobody can only be cancelled.
- **Accepting a plan makes exactly the changes that it showed, or none.** It's refused if the roster has changed or a night has ended since it was shown. One Undo takes it all back.

### Someone who leaves

- Removing someone empties their places from tonight on, and moves nobody else. It changes no call order, flag or tally of a night that's over, which goes by their details as at removal.
- Someone who's removed before a night ends isn't tallied for it, even if they've worked most of it.
- Tally lists them, as having left, in the months where they have a night. They can't be chosen, filled in or offered. A newcomer may have their name, and inherits nothing.
- You can still give their past place to someone else by hand, and only Undo puts them back.
- If a later closing hour reopens their last night, they stay on it, and still count as an expert. Cover for someone else may move them within it.

### Call sheets

- Every "No expert" row names one off-duty expert to ring after the others, or says "Nobody else to try". That includes empty nights and nights that are over. Other rows name nobody.
- Whoever is named is a team member who's an expert on the system, and isn't in that night's call order. **They're never away that night, or someone who has left.**
- Of several, it's the one with the fewest nights in that night's own month, as Tally counts them, and then whoever was added first. A night that's over goes by today's team.
- **Being named puts nobody on call, and changes no flag or tally.** So one person may be named on many nights, and the limit on nights in a row doesn't rule anyone out.
- A sheet begins with the previous month's last night only if someone is on it. That row is treated like any other.
- **On paper, each night's date, names and phones are together and readable.** A row is never split between pages, and a long name or phone wraps within its column, in the middle of a word or a number if it must.
- The example's sheets each fit a page of A4, even for an empty month. With longer names or phones, or many people to try, a sheet may need two.
- While the page calls the team made up, so does each printed sheet.

### Forms

- A form with several mistakes names one at a time.
- A wait is from 1 to 1440 minutes, and a limit from 0 to 1440. A whole number outside that is refused, with the range.
- Time away can't end before it starts. The form says when a spell of it is already over, and still saves it.
- Saving a person or a system changes no night's call order or marks. Nobody knows a system that's just been added.
- If another tab changes a person or a system while you're editing or removing it, your change is refused, and the page says so.

### Saves and backups

- A roster is *sound* if each person and system has an id of its own, and everyone on call is on the team or has left it. The page opens no other kind.
- Removing a person or a system, opening a backup and starting afresh happen only after you've said yes. Undo and Redo can also remove or replace things, and don't ask.
- If the saved roster can't be read, a warning offers its text as a file. Both stay, through edits and reloads, until you dismiss them or open a backup. If it happens again meanwhile, only the newest text is offered.

### Layout

- A long name wraps, and never puts a button out of reach, down to a width of 360 pixels. A wide table scrolls sideways.
- The calendar may cut namesakes short, so that they look the same. The open night has their whole names.

## What's proved, and what's only tested

The proofs cover the functions in site/src/rules, for every input. That the page gives those functions the night that you chose, and shows and prints their answers, is only tested.

- **Reaching an expert.** All of its rules are proved, and so are the expert, the calls and the minutes that are given. So are the summary's flagged nights and its counts of flags and empty places.
- **Nights and tallies.** It's proved that each figure in Tally is exact, and that in a sound roster it lists everyone who has a night, once. It's proved which night an hour belongs to, and that no exchange, cover or fill changes a night before tonight.
- **Nights in a row.** It's proved that filling, exchanges and cover keep the limit, and that the warnings and their count are exact.
- **Exchanges.** It's proved that one is allowed exactly when the rules say, that it changes just its two places and nobody's number of nights, and that a refusal changes nothing. The offers are proved to be complete, and true in what they say. Their order, and that none is listed twice, are only tested.
- **Filling.** It's proved that it changes only the month's empty places, that it never uses a trainee or someone who's away, and that no other choice has fewer flags. It's also proved to spot exactly who would have a third night in a row. Its other three preferences are only tested, against every other choice on drawn teams. That it fills a place whenever someone can take it, and its messages, are only tested too.
- **Cover.** It's proved that cover harms no system and gives nobody a new night on which they're away, that it's accepted exactly when the rules say, and that it makes just the changes that were shown. The absences, cover's exchanges and each stand-in's figures are proved exact, and in a sound roster so is the list of stand-ins. The lists' order, that nothing is listed twice, which harmless call order is taken and the reasons for ruling people out are only tested. So is that a plan can always be made, and takes each first stand-in.
- **Someone who leaves.** It's proved that removal empties just their places from tonight on, and that in a sound roster a night that's over keeps its people's details and its flags.
- **Call sheets.** It's proved who is named to try, that someone is if anyone can be, and that in a sound roster they haven't left. Which rows name someone, and that showing a sheet changes nothing, are only tested. That rows stay whole is read from real PDFs.
- **Editing.** It's proved that choosing someone, and saving or removing a person or a system, change only what they should, and that a save or a removal is refused exactly when what you saw is out of date. Marking a night, and changing the hours or the most nights in a row, have no claims.
- **Saves and backups.** It's proved that only a sound roster is read, and that choosing, filling, exchanging, covering, saving and removing keep it sound. A new kind of edit would need its own proof of that, and dragging a call order has none. That a roster reads back as it was saved, and that the example is sound, are only tested.

Two more proofs are in site/src/app.stet, and rely on Stet's experimental model of a page. One is that filling, exchanging, covering and removing someone take tonight from a reading of the clock made during the same press. The other is that the page asks before it removes a person or a system, or replaces the roster, other than by Undo or Redo. That the reading is the right local date and hour is only tested.

Some rules are parts of their types, and are checked whenever a value is made or loaded. They are that nobody has two places on a night, that time away doesn't end before it starts, and the ranges of waits, limits, hours and nights in a row.

The forms, saving, keeping unreadable text, undo and two tabs at once are only tested. So is all that's drawn or printed: page tests read it back, and measure the layout in Chromium. No test sees the browser's print dialog open, or kills the browser. That Print asks for the dialog, and that changes outlast a crash, were tried by hand in Chromium.

## Working on the code

    stet prove             # proves the claims
    stet test --scripts    # runs the tests and the scripts in test/, some of them in Chromium
    stet release           # writes the site to site/dist

site/src/rules has the rules, as plain functions with their claims. flags.stet judges a night, and the folders filling and cover have those two jobs. site/src/state has what's saved and selected. Every change goes through its store.stet, and one that depends on the clock goes through timed_edits.stet first. site/src/views has the screens.

Each file's tests are beside it, and their shared helpers are in rules/fixtures.tests and views/pages.tests. The scripts in test/ drive the built page, for real pages of paper and a clock that jumps.

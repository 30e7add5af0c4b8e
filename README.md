# Overnight Escalation Roster

An on-call roster for a bank's overnight support lead. For every system and night, it counts the unanswered calls and the minutes that would pass before someone who can fix it is reached, and flags the systems whose first expert comes too late.

It's a web page with no server, written in Stet. Stet's pages are experimental, and this one has been tried only in Chromium.

    stet run --watch    # serves it at http://127.0.0.1:8080 (needs Node 22.15 or later)
    stet prove          # proves the claims
    stet test           # runs the tests, some of them in Chromium (--scripts adds those in test/)
    stet release        # writes the site to site/dist

## Using it

The first visit shows a made-up team. **Start my own** clears it.

- **Systems** has how soon each system needs an expert, on a usual night, at month-end and on a holiday. The night's hours are set here too.
- **Team** has who knows which systems, how long to wait for each person, who's shadowing and who's away. The most nights in a row is set here too.
- **Roster** is the month. Open a night to choose its first, second and third call, to mark it for month-end jobs or a holiday, and to see the exchanges that would clear its flags. Its flagged systems come first. **Fill empty places** drafts the rest of the month, so mark its nights first.
- **Find cover**, beside a name in the open night, lists who could stand in for them, and then the nights that they could exchange. **Cover all absences** appears above the calendar when someone's on call while away, and shows a plan for the month.
- **Tally** counts each person's nights, and **Call sheets** prints a sheet for each system. Where a night has no expert, the sheet names an off-duty one to try.

Ctrl+Z undoes a change, and the arrow keys move through the calendar. The roster is kept only in your browser, so use **Backups**, at the top right, to keep a copy.

## The rules

From the brief:

1. The time to reach an expert includes the full wait for everyone called before them.
2. A trainee who's shadowing never counts as an expert.
3. A night belongs to the date that it starts on, and is tallied exactly once per person.

Where the brief is silent, the page decides:

- **An expert is reached when their phone rings.** Their own wait isn't added, so an expert on first call takes 0 minutes. Exactly at the limit is in time.
- A trainee, or someone who's away, is still called and waited for. An empty place takes no time.
- A holiday with month-end jobs has the tighter of those two limits.
- Nobody has two places on one night. Choosing them again swaps the two.
- An exchange is between two people, on one night or on two nights of the same month. Tonight can be exchanged until it ends.
- **No exchange, cover or fill changes a night that's over, by the device's clock when its button is pressed.** Such an exchange is refused, and the page says so. Filling leaves those nights alone, and fills the rest. You may still choose by hand on a past night.
- Filling keeps what's been chosen, and never uses a trainee or someone who's away. It leaves a flag sooner than give someone a third night in a row, which it does only when nobody else is free and the limit allows it.
- Filling goes night by night, marked nights first, and needn't find the best month. **But no night is left with more flags than another choice or order for its newly filled places would give it,** whatever the team's size. The choices are the people who were put there, and anyone else who's free, within the limit on nights in a row, and wouldn't have a third in a row.
- Of call orders that are otherwise as good, filling takes one whose first call has had the fewest first calls that month.
- Filling can leave a night with nobody, in a small team or beside marked nights, since it doesn't stagger people's nights off.
- Filling a place ahead of an expert can flag a system that was in time. The calendar shows the flag, but filling's message doesn't mention it.
- Past nights are judged by today's limits and skills. They're left out of the month's count of flags.
- If another tab changes a person or a system while you're editing or removing it, your change is refused, and the page says so.
- If the saved roster can't be read, a warning offers its text as a file. Both stay, through edits and reloads, until you dismiss them or open a backup. If it happens again meanwhile, only the newest text is offered.
- A wait is from 1 to 1440 minutes, and a limit from 0 to 1440. A whole number outside that is refused, with the range.
- The form says when a spell of time away is already over, and still saves it.
- A long name wraps, and never puts a button out of reach, down to a width of 360 pixels. A wide table scrolls sideways.
- The calendar may cut namesakes short, so that they look the same. The open night has their whole names.

On paper:

- **Each night's date, names and phones are together and readable.** A row is never split between pages, and a long name or phone wraps within its column, in the middle of a word or a number if it must.
- A sheet has the previous month's last night only if someone is on it.
- While the page calls the team made up, so does each printed sheet.

Nights in a row:

- A run is a person's consecutive nights, in any place, including past nights and other months. The limit on it is from 1 to 14, for everyone. It's 3 at first, and in older saves and backups.
- Filling, exchanges and cover never give anyone a new night in a run over the limit. Filling leaves the place empty, and says why. Swaps within a night are unaffected.
- You may still choose anyone by hand, and lowering the limit moves nobody. Each night of a run over the limit then has a warning, which isn't a flag.

Someone who leaves:

- Removing someone empties their places from tonight on. It changes no call order, flag or tally of a night that's over, which goes by their details as at removal.
- Someone who's removed before a night ends isn't tallied for it, even if they've worked most of it.
- Tally lists them, as having left, in the months where they have a night. They can't be chosen, filled in or offered. A newcomer may have their name, and inherits nothing.
- You can still give their past place to someone else by hand, and only Undo puts them back. If a later closing hour reopens their last night, they stay on it, and still count as an expert.

Cover:

- An absence is a place, from tonight on, held by a team member who's away that night. The month's summary counts them, and links to the next, going round to the first. They aren't flags.
- Cover can be found for any place that a team member holds from tonight on. **It never harms a system, changes a night that's over, or gives anyone a new night on which they're away or in a run over the limit.** A system is harmed if it's newly flagged, loses its expert, or gets later when it's already late.
- A stand-in replaces the person, and gives up no night. They're on the team, and the first of these that applies rules them out: already on call, shadowing, away, too many nights in a row, or every order would harm a system.
- The night's people may be reordered among its held places. Of the orders that harm no system, the one that's taken has the fewest flags, then moves the fewest others, and then calls the stand-in earliest. A leaver whose last night has reopened may be moved too, but stays on it.
- Stand-ins are listed by fewest flags left, then shortest run, then fewest nights that month, and then who was added first.
- Cover's exchanges are all the allowed ones with another night, even if they clear nothing, except those that bring a trainee here. They're ranked as the other offers are.
- The lists follow the roster while they're open, and a choice is checked again when it's made. It's refused if it's no longer allowed, or if the covered night's call order has changed. Otherwise it gets the order that was shown, even if another has become better.
- A plan takes the month's absences by date, and then by their call order before the plan. Each gets its first stand-in, counting the earlier steps, or else stays and is listed as uncovered. It makes no exchanges, and one that covers nobody can only be cancelled.
- **Accepting a plan makes exactly the changes that it showed, or none.** It's refused if the roster has changed or a night has ended since it was shown. One Undo takes it all back.

Someone else to try:

- Every "No expert" row of a call sheet names one off-duty expert to ring after the others, or says "Nobody else to try". That includes empty nights, nights that are over, and the previous month's last night if the sheet has it. Other rows name nobody.
- They're a team member who knows the system, and isn't in that night's call order. **They're never away that night, or someone who has left.** By rule 2, they're never a trainee who's shadowing either.
- Of several, it's the one with the fewest nights in that night's own month, as Tally counts them, and then whoever was added first. A night that's over goes by today's team.
- **Being named puts nobody on call, and changes no flag or tally.** So one person may be named on many nights, and the limit on nights in a row doesn't rule anyone out.

## What's proved

The proofs cover the rules in site/src/rules. That the page gives those rules the night that you chose, and shows and prints their answers, is only tested.

**Which night is "tonight", and so which are over, comes from the device's clock.** Filling, exchanging, covering and removing someone are proved to take it from a reading that's made during the same press. That proof is in site/src/app.stet, and relies on Stet's experimental model of a page. That the reading is the right local date and hour is only tested, and what's shown can be up to a minute behind.

A roster is *sound* if each person and system has an id of its own, and everyone on call is on the team or has left it. The page opens no other kind.

**Reaching an expert**

- A night's limit is the one that was entered for its kind, or else the usual one. A holiday with month-end jobs has the tighter of the two.
- A system is flagged exactly when nobody who knows it, and is neither shadowing nor away, is rung within that limit, counting the full wait of each earlier place.
- The expert who's named is the first of the night's three places who can fix it, and the calls and minutes are those of everyone before them.
- A month's summary finds every flagged night from tonight on, and counts those nights' flags and empty places exactly.

**Dates and tallies**

- A person's tally is the number of that month's dates on which they're on call. Their first, second and third calls add up to it, and each of those, like their month-end and holiday nights, is an exact count.
- A month's tally lists the team, and just those leavers who have a night in it. In a sound roster, everyone who's on call that month is listed, and nobody twice.
- Until a night's closing hour, the morning belongs to the date before.

**Nights in a row**

- After filling, an exchange or cover, nobody has a new night that lies in a run over the limit.
- A night warns of exactly the people who are in such a run that night, with each run's true length. The month's summary counts exactly those nights, from tonight on.

**Exchanges**

- An exchange is allowed exactly when two team members hold its places, neither night is over, and it harms no system: none is newly flagged, loses its expert, or gets later when it's already late. Across two nights, both must also be in one month. Neither person may be away or already on call on their new night, and it mustn't put them in a run over the limit.
- It's checked when it's offered, and again when it's made. One that passes puts each person in the other's place, and leaves everyone's number of nights the same in every month. Every other place, the marks, the people, the systems and the hours stay as they were. One that's refused changes nothing.
- The offers are all the allowed exchanges that clear a flag on that night. Each names exactly the systems that it clears, and the run of each person whose new night is next to another of theirs, even in another month. Their order is only tested.

**Cover**

- A month's absences are exactly its places, from tonight on, that are held by a team member who's away.
- Choosing a stand-in, making one of cover's exchanges or accepting a plan harms no system, and changes no night that's over. Whoever gains a night is on the team, and is neither away on it nor in a run over the limit. Only call orders change, and a sound roster stays sound.
- A stand-in is accepted exactly when a team member still holds the place, the night isn't over, its call order is as the lead saw it, the stand-in isn't ruled out, and the new order rearranges the held places and harms no system. That night then has the order that was offered, and no other night changes. A refusal changes nothing.
- Everyone who'd be accepted as a stand-in, in any order, is listed. In a sound roster, everyone who's listed would be accepted. The flags that each would clear and leave, their run and their new total of nights are exact.
- Cover's exchanges are exactly the allowed ones between that place and another night that bring no trainee here. Like the other offers, each names exactly the flags that it clears and the runs that it makes. One is made exactly when it's still allowed, still brings no trainee, and this night's call order is as the lead saw it.
- A plan lists each of the month's absences. It's accepted exactly when the roster and tonight are as they were, and otherwise nothing changes. Each night that it lists then has the call order and flags that it gave, and no other night changes. Only the people that it covers lose a night, and only their stand-ins gain one.

**Someone else to try**

- Whoever is named is on the team, knows the system, and is neither shadowing, away nor on call that night. In a sound roster, they're never someone who has left.
- Of all such people, they have the fewest nights in that night's month, and were added first among those with as few. If there's any such person, one is named.

**Filling a month**

- It changes only the empty places of that month, from tonight on, and never uses a trainee or someone who's away.
- No night ends up with more flags than it would have with another choice or order for the places that were filled, among the choices in the rule above. That holds for a team of any size. That it fills a place at all is only tested.
- It spots exactly who would have a third night in a row, even across months. That they get it only when nobody else is free is only tested.

**Editing**

- Choosing someone gives them that place. If they had another that night, the two places are swapped. Nothing else changes, and choosing someone who has been removed does nothing.
- Someone who's removed is off the team and on no night from tonight on, and everyone else keeps their places. Each night that's over keeps its call order, and in a sound roster its people's details and its flags too.
- Saving or removing a person or a system is refused, and changes nothing, exactly when it's no longer as the lead saw it.
- Saving a person or a system keeps what it's given, and changes no night's call order or marks. It can change flags, even on nights that are over. Nobody knows a system that's just been added.
- A backup or a saved roster is read only if it's sound. Choosing, filling, exchanging, and saving or removing a person or a system each keep it sound, and a newcomer inherits no nights. A new kind of edit would need its own proof of that.
- Removing a person or a system, opening a backup and starting afresh happen only after the lead has said yes. Undo and Redo can also remove or replace things, and don't ask. This proof is in site/src/app.stet, and relies on Stet's experimental model of a page.

## What's checked at run time

That nobody has two places on a night, that time away doesn't end before it starts, and that waits, limits, hours and the most nights in a row are in range are parts of their types. They're checked whenever one is made or loaded.

## What's only tested

- Filling's preferences other than flags. It avoids a third night in a row, then flags, then an uneven share of nights, and then of first calls. One night's choice is compared with all the others, on drawn teams.
- That filling leaves a place empty only when nobody can take it within the limit, and when its message mentions the limit.
- The order of the offers, the stand-ins and the absences, and that none is listed twice.
- Which of the harmless call orders a stand-in gets, and the reasons given for the rest of the team. These and the stand-ins' order are compared with a plain model, on drawn teams.
- That a plan can always be made, and gives each absence its first stand-in if it has one. It's compared with choosing them one at a time.
- That just the "No expert" rows name someone to try, and that showing a sheet leaves the roster as it was. The function that finds them can only read it.
- That a roster reads back as it was saved, and that the example is sound. Marking a night, and changing the hours or the most nights in a row, have no claims, and none says that dragging a call order keeps the roster sound.
- The forms, reading the clock, saving, keeping an unreadable roster's text, undo and two tabs at once.
- All that's drawn or printed. The page tests read back the calendar, the grid, the timelines, the lists of cover, the plan, the tally and the call sheets. The example's sheets each fit a page of A4, even for an empty month. With longer names or phones, a sheet may need two, especially if it has many people to try.
- That rows stay whole is read from real PDFs, by test/paper.mjs. That text stays in its column, and that buttons stay in reach on every screen, are measured in Chromium, with long names and phones.

No test sees the browser's print dialog open, or kills the browser. That Print asks for the dialog, and that changes outlast a crash, were tried by hand in Chromium.

## The code

site/src/rules has the rules, state has what's saved and selected, and views has the screens. The scripts in test/ drive the built page in Chromium, for real pages of paper and a clock that jumps.

The page uses Stet's look, data tables, sortable list, undo history, tabs, dialogs, toasts, menus, tooltips, shortcuts, MultiSelect, file button, avatars and icons. It leaves out two parts that might have fit. The calendar isn't a data table, since it's a grid of buttons and has no rows of records. The night beside it isn't in extra/panes, since the two scroll as one page and stack on a phone.

# Reviews

The five bugs below have been fixed. On the eight questions, the owner chose to leave the page as it is, and README.md gives those limits.

## 8 January 2027, of 597fd41

Three bugs, none of them in the flags, the minutes or who is named to try. All were seen in the built page in Chromium, in São Paulo's time zone. "The example" is the one that's made on 1 March 2027, after **Keep this one**.

### Bugs, worst first

**1. An exchange or a fill can change a night that's over.**

- Input: open the example at 06:59:50 on 2 March. Just after 07:00, press the first **Exchange** for the night of 1 March.
- Right answer: it's refused. README.md says that tonight can be exchanged "until it ends, by the device's clock", and that filling changes only nights to come.
- What it did: it said "Ana and Heitor have traded places", and saved that. Heitor is tallied for the night that Ana had just worked, and she gets his 30 March as well.
- With March empty, **Fill 93 empty places** at 07:00:03 likewise put three people on the night that had ended.
- This lasts up to a minute, but the night can be days old. With the clock moved on three days under the open page, to stand for a laptop's sleep, 1 March was still "Tonight" 20 seconds later, and was exchanged.

**2. A printed sheet of two pages cuts a night's row in half.**

- Input: in the example, add " dos Santos Oliveira" to each name, and print March's sheets on A4.
- Right answer: a second page is allowed, but each night's names and phones stay together, since the operator finds whom to ring by the row's date.
- What it did: Pix's first page ends with Wed 24 Mar, where Heitor and Gabriela, its two experts, have no phone or wait. Those start the second page, with no date or name, just above Ana's and Bruno's names for the 25th. Three other rosters with long names or phones were cut in the same way.

**3. A long phone is printed on top of the next person's.**

- Input: in the example, give Diego the phone `11900000104/11900000204/1133334444`, which the form accepts, and print Pix's sheet for March.
- Right answer: every number can be read. README.md says only that longer phones may need a second page.
- What it did: on each of his nights, the end of his number runs over the next column, such as Elisa's name and area code on the 2nd. A phone of 29 characters with no space fitted.

### For the owner to decide

- **Should a sheet have the previous month's last night even when it's empty?** Empty 31 March, and April's sheet starts at 1 April. At 02:00 on the 1st it says "use yesterday's row", and has no such row, flag or person to try. March's sheet says "Try Ana Ribeiro" for that night. The ticket's "empty nights … and the previous month's last night" could mean this case too.
- **Should filling leave a night with nobody at all?** With a team of three and the limit of 3 nights in a row, it puts all three on together, and leaves the 4th, 8th and every fourth night wholly empty. They're flagged, but staggering their nights off would keep at least two people on every night.
- **Should someone who's removed during a night still be tallied for it?** Removing Ana at 06:50 takes away the night that she has all but finished, and her last pay goes by that tally. At 08:00 she keeps it.
- **Should a leaver count as an expert on a night that has reopened?** Remove Ana at 08:00 on 2 March, and make nights end at 09:00. Cards is "Just in time" thanks to her, and the sheet stars her, without saying that she has left.
- **Should a second unreadable save replace the first in the warning?** It does, as README.md says, though the first may be the real roster, and the second just the example that took its place.

### What else was tried, and held

- 42 drawn rosters were compared with a separate model, at 03:00 in a leap February, with trainees, leavers, time away and both marks. The grid, flags, long runs, tallies, lists of stand-ins and each sheet's verdicts and names to try all agreed. The stand-ins, exchanges, plans and fills that were then made kept their rules.
- Double clicks, dragging, Ctrl+Z, odd numbers and years in the forms, and names with accents or markup.
- Backups that were cut short, doubled, nested or unsound, a damaged save, a fresh start and its Undo, two tabs with an open plan or form, and a browser crash just after an edit.
- The example's sheets took one page each as PDFs, for three months from each of four dates.
- With 120 people, 60 systems and five years of nights, the slowest step was filling, at 2.2 s.

## 8 January 2027, a second look, of cd9422c

Two more bugs, both seen in the built page in Chromium. The code is as it was above, so those three still stand. Tonight is 1 March 2027, unless a line says otherwise.

### Bugs, worst first

**1. Filling flags Pix on 22 of 31 nights, for a team of nine that needs no flag at all.**

- Input: **Start my own**. Add Pix with a limit of 10 minutes, and Cards, ATMs, Ledger and Boletos with 30. Add Ana, Bruno and Carla, who know Cards and ATMs, then Davi, Elisa and Fabio, who know Ledger and Boletos, and then Gabi, Heitor and Iara, who know Pix. Leave every wait at 10. Press **Fill 93 empty places**.
- Right answer: no flags. Any night with one of each group, and Pix's expert first or second, has none. Three such crews taking turns also share the nights evenly, with no two in a row, and the page finds that month clear. README.md says that filling avoids flags before it evens out the nights. It does call filling "a good guess", but this is no near miss.
- What it did: 1 March is Ana, Davi, Bruno, and the 2nd is Carla, Elisa, Fabio. Pix has no expert on either, though all three of its experts are free and have had no night yet. On 20 more nights its expert is third, and late, where swapping the last two calls would do.
- With Carla removed first, the same button leaves no flags, so having one more person makes the month worse.
- Groups of four got 22 flagged nights, and groups of five 21. With a limit of 5 for Pix, four people who know only it, and 16 who know the two other systems, 27 nights were flagged. With 15 in place of 16, none was.

**2. A long system name with no space hides the Exchange buttons.**

- Input: in the example, rename ATM network to `PRD_BATCH_CONCILIACAO_CONTABIL_FECHAMENTO_MENSAL`, as a batch job might be called, and open 1 March in a window that's 1280 pixels wide.
- Right answer: the name wraps, as it does in the grid and the timeline, and each offer can be taken.
- What it did: all three **Exchange** buttons are beyond the night's right edge, and there's no scroll bar. On a phone of 360 pixels, a name of 37 characters leaves 2 pixels of the button.

### For the owner to decide

- **Should filling say when it flags a system that was in time?** In the example, remove Gabriela. Heitor is then rung first on 15 March, and Pix is in time. Fill puts someone ahead of him, and Pix is 5 minutes late. The calendar flags it, but the message is just "Every place is filled." Exchanges and cover never harm a system, and no claim says that of filling.
- **Should the calendar tell namesakes apart?** It gives their whole names, and cuts them short. Maria Aparecida Souza and Maria Aparecida dos Santos are both "Maria Apareci…" on a laptop, and on a phone Maria Eduarda is the same "Maria …" as they are. The open night has the names in full.
- **Should marking month-end cost a night its whole crew?** With six people, a limit of 1 night in a row, and the 30th and 31st marked, filling leaves the 29th with nobody. Two crews taking turns would fill the month. This is akin to the team of three above.

### What else was tried, and held

- Filling for 30 drawn teams of 10 to 30 people, who each knew two to four of six systems, left no flags. Bug 1 showed only in teams with specialists.
- Typing in the forms a key at a time: 31 April, years of two and five digits, removing a spell of time away that has a bad date, "1,5" and "2 min", searching in Knows, and Ctrl+Z with a form open.
- Sorting Team by accented names and then editing a row, sorting Tally, holding Enter on Exchange and Remove, and moving a call by the keyboard, also while another tab changed that night.
- Coming back by the Back button, or to a frozen tab, after another tab's change. Undo of a fresh start after a second tab had opened, and a save after the clock was put back a year.
- A backup with a byte-order mark and Windows line ends, the same file twice, and one in Latin-1, which is refused.
- Printing to PDF in dark mode, from a phone's window, and with long system names.
- Cover and dragging by touch, and the tally and sheets across midnight on New Year's Eve.

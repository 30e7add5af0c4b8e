# Reviews

## 8 January 2027, of 597fd41

Three bugs, none of them in the flags, the minutes or who is named to try. All were seen in the built page in Chromium, in São Paulo's time zone. "The example" is the one that's made on 1 March 2027, after **Keep this one**.

### Bugs, worst first

**1. An exchange or a fill can change a night that's over.**

- Input: open the example at 06:59:50 on 2 March. Just after 07:00, press the first **Exchange** for the night of 1 March.
- Right answer: it's refused. README.md says that tonight can be exchanged "until it ends, by the device's clock", and that filling changes only nights to come.
- What it did: it said "Ana and Heitor have traded places", and saved that. Heitor is tallied for the night that Ana had just worked, and she gets his 30 March as well.
- With March empty, **Fill 93 empty places** at 07:00:03 likewise put three people on the night that had ended.
- This lasts up to a minute, but the night can be days old. With the clock moved on three days under the open page, to stand for a laptop's sleep, 1 March was still "Tonight" 20 seconds later, and was exchanged.

**2. A printed sheet of two pages cuts a night's row in half.**

- Input: in the example, add " dos Santos Oliveira" to each name, and print March's sheets on A4.
- Right answer: a second page is allowed, but each night's names and phones stay together, since the operator finds whom to ring by the row's date.
- What it did: Pix's first page ends with Wed 24 Mar, where Heitor and Gabriela, its two experts, have no phone or wait. Those start the second page, with no date or name, just above Ana's and Bruno's names for the 25th. Three other rosters with long names or phones were cut in the same way.

**3. A long phone is printed on top of the next person's.**

- Input: in the example, give Diego the phone `11900000104/11900000204/1133334444`, which the form accepts, and print Pix's sheet for March.
- Right answer: every number can be read. README.md says only that longer phones may need a second page.
- What it did: on each of his nights, the end of his number runs over the next column, such as Elisa's name and area code on the 2nd. A phone of 29 characters with no space fitted.

### For the owner to decide

- **Should a sheet have the previous month's last night even when it's empty?** Empty 31 March, and April's sheet starts at 1 April. At 02:00 on the 1st it says "use yesterday's row", and has no such row, flag or person to try. March's sheet says "Try Ana Ribeiro" for that night. The ticket's "empty nights … and the previous month's last night" could mean this case too.
- **Should filling leave a night with nobody at all?** With a team of three and the limit of 3 nights in a row, it puts all three on together, and leaves the 4th, 8th and every fourth night wholly empty. They're flagged, but staggering their nights off would keep at least two people on every night.
- **Should someone who's removed during a night still be tallied for it?** Removing Ana at 06:50 takes away the night that she has all but finished, and her last pay goes by that tally. At 08:00 she keeps it.
- **Should a leaver count as an expert on a night that has reopened?** Remove Ana at 08:00 on 2 March, and make nights end at 09:00. Cards is "Just in time" thanks to her, and the sheet stars her, without saying that she has left.
- **Should a second unreadable save replace the first in the warning?** It does, as README.md says, though the first may be the real roster, and the second just the example that took its place.

### What else was tried, and held

- 42 drawn rosters were compared with a separate model, at 03:00 in a leap February, with trainees, leavers, time away and both marks. The grid, flags, long runs, tallies, lists of stand-ins and each sheet's verdicts and names to try all agreed. The stand-ins, exchanges, plans and fills that were then made kept their rules.
- Double clicks, dragging, Ctrl+Z, odd numbers and years in the forms, and names with accents or markup.
- Backups that were cut short, doubled, nested or unsound, a damaged save, a fresh start and its Undo, two tabs with an open plan or form, and a browser crash just after an edit.
- The example's sheets took one page each as PDFs, for three months from each of four dates.
- With 120 people, 60 systems and five years of nights, the slowest step was filling, at 2.2 s.

# Notes

## Rules that must always hold
1. If my home is downstream of a cut, I get a shutoff notice, whether or not my own pipe is replaced,
   and even if the home is vacant.
2. If a job needs my permission, I get one consent form for it, however much I own, and the form
   covers all that the job needs from me. Once it's recorded as sent, I get another only if the job
   needs more from me, or my name has changed.
3. No letter calls my supply lead-free while sections.csv gives any section that feeds it as lead,
   unknown or galvanized, whatever jobs.csv says.
4. If my pipe is replaced, or a cut disturbs a supply that may have lead, I get follow-up advice,
   even if the home is vacant.
5. I get as much warning as the program's rules promise, or else the program is told that my notice
   is late, both when it's written and when it's recorded as sent. No letter is backdated, and no
   pack is dated before today. A consent form that holds isn't judged again if its job moves earlier.
6. A mistake in the records stops the run. It never quietly leaves me out.
7. If an open job stops the water in a pipe that leads to no home on record, the office is told.
8. A notice that I'm owed is left out only if I was sent one that still holds.
9. The crew is never told that I've signed for work that wasn't on the form that I signed.
10. A failure or a crash never leaves sent.csv half written.
11. With `mail_vacant = no`, a home whose `occupancy` is `vacant` is mailed no letter for its resident
    but those that rules 1 and 4 promise, even if its row still names one. No other home loses any mail.
12. The order of the rows in sent.csv and answers.csv never changes a notice, a warning or who has
    signed.
13. If I was last told "lead-free", and my supply may have lead, the office is told.

## Other rules
The records:
- Pipes may form loops, but every section has to lead back to `source`. A home with two feeds counts as
  downstream of both, so a cut in either one sends it a notice.
- Names, headings and keywords match in any case, and periods, commas and apostrophes don't count in
  people's names, addresses, streets and cities. An owner with the same name and address as another is
  refused, and so is a second home at the same address and unit.
- A planned job whose last day has passed is refused, and so is a finished one whose last day is
  still to come.
- Every row is checked, even a job that `--job` leaves out, a row of sent.csv whose job is gone, or an
  answer that a refusal overrules. An empty sent.csv has no rows.
- `--out` can't be `.` or a link, and an input file can't be a link that leads out of its folder.

Notices and warnings:
- Mail for a home with no `resident` goes to "Current resident".
- A notice goes out today, even on a weekend, if no working day is left before its deadline.
- Landlord and neighbor notices go out with the shutoff notices. Landlords get no follow-up advice.
- The return day moves with the job's first day. A consent form that's dated on or after it asks to be
  returned "as soon as you can".
- A letter names the five nearest pipes that may have lead and that the job leaves, and says if there
  are more. Of two that are equally near, the one that's higher in sections.csv comes first.
- Homes with no number are walked last on their street, and get no neighbor notices.
- A job's warning of pipes that lead to no home comes after its warnings of late notices. It names each
  pipe once, in the order of sections.csv.

What was sent and answered:
- In sent.csv, an owner is known by their short name in owners.csv, and a pipe by its name.
- A form that asks to cut a pipe doesn't cover replacing it, or the other way round.
- A refusal stands even if the form or the owner's name has changed.
- A notice to a new name is a first notice. It has its usual date, and replaces nothing.
- A later neighbor notice takes back a shutoff notice or a hanger under any name, but not the other way
  round.
- If several notices may have been the last, a replacement names the latest date of those that no longer
  hold.
- `sent` judges lateness by the job's days and the rules as they were when the pack was written, and
  warns only of the notices that it records.
- Two notices that differ in their date, or in anything else that sent.csv keeps of them, are both
  recorded. So is a replacement that says just what an earlier notice said.
- A row of sent.csv with no `recorded_in_round` counts as recorded after all the others, and `sent` then
  gives it that round. It also writes the last round over one that has a spreadsheet's mark, as `'007`
  does. If all of the last round's rows are deleted, its number is used again.

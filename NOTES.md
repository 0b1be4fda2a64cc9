# Notes

## Open questions
None.

## Rules that must always hold
1. If my home is downstream of a cut, I get a shutoff notice, whether or not my own pipe is replaced.
2. If a job needs my permission, I get exactly one consent form for it, however much I own, and the
   form covers all that the job needs from me.
3. No letter calls my supply lead-free while sections.csv gives any section that feeds it as lead,
   unknown or galvanized, whatever jobs.csv says.
4. If my pipe is replaced, or a cut disturbs a supply that may have lead, I get follow-up advice.
5. I get as much warning as the program's rules promise, or else the program is told that my notice
   is late. No letter is backdated, and no pack is dated before today.
6. A mistake in the records stops the run. It never quietly leaves me out.
7. If an open job stops the water in a pipe that leads to no home on record, the office is told.

## Other rules
- A home with two feeds counts as downstream of both, so a cut in either one sends it a notice.
- Pipes may form loops, but every section has to lead back to `source`.
- A vacant home gets its notices too. Mail for a home with no `resident` goes to "Current resident".
- Names, headings and keywords match in any case. An owner with the same name and address as another
  is refused, and so is a second home at the same address and unit.
- Periods, commas and apostrophes don't count when owners' names, addresses, streets and cities are
  compared.
- A planned job whose last day has passed is refused, and so is a finished one whose last day is
  still to come. A mistake in any job stops the run, even with `--job`.
- Late notices are also marked on the mailing list.
- A job's warning of pipes that lead to no home comes after its warnings of late notices. It names each
  pipe once, in the order of sections.csv.
- `--out` can't be `.` or a link, and an input file can't be a link that leads out of its folder.
- A notice goes out today, even on a weekend, if no working day is left before its deadline.
- Landlord and neighbor notices go out with the shutoff notices. Landlords get no follow-up advice.
- A consent form that's dated on or after its return day asks to be returned "as soon as you can".
- A letter names the five nearest pipes that may have lead and that the job leaves, and says if there
  are more. Of two that are equally near, the one that's higher in sections.csv comes first.
- A street is the same street only under the same `city`. Homes with no number are walked last on
  their street, and get no neighbor notices.

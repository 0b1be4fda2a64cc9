# Notes

## Open questions
- **Is galvanized pipe lead-free?** The spec names only lead and unknown. Galvanized pipe can hold
  lead from a pipe upstream, so a home that it feeds isn't called lead-free either.
- **Which owners must consent?** The spec says "each owner". Here that's whoever owns a section that
  is replaced or cut, the land over it, or a home that's joined directly to a replaced section. An
  owner whose home only loses water isn't asked, and one who lives elsewhere is only told if the rules
  say `tell_landlords`.
- **Should the program remember what was mailed?** It doesn't. "One form per job" holds within a
  run, and a later run prints a planned job's notices again, as late "unless already sent".
- **Are "900 Market St" and "900 Market Street" one address?** Here they're two, so an owner listed at
  both gets two forms, and a neighbor on a street that's spelled both ways can be missed. The
  alternative is a list of abbreviations, or a warning for owners of the same name.
- **May a program or a job be called "Lead-Free Alder"?** It may, and that name is then on letters to
  homes with lead. Your own paragraphs may also say "no lead" or "non-lead". Either could be refused.
- **Should a job that's closed before its advice is due get a warning?** It gets none, and then sends
  no advice.
- **Should hangers and lists of homes give the city?** They don't, so the same address in two cities
  can only be told apart on its letters and the mailing list.

## Rules that must always hold
1. If my home is downstream of a cut, I get a shutoff notice, whether or not my own pipe is replaced.
2. If a job needs my permission, I get exactly one consent form for it, however much I own, and the
   form covers all that the job needs from me.
3. No letter calls my supply lead-free while sections.csv gives any section that feeds it as lead,
   unknown or galvanized, whatever jobs.csv says.
4. If my pipe is replaced, or a cut disturbs a supply that may have lead, I get follow-up advice.
5. I get as much warning as the program's rules promise, or else the program is told that my notice
   is late. No letter is backdated, and no pack is dated before today.
6. A mistake in the records stops the run. It never quietly leaves me out.
7. If an open job stops the water in a pipe that leads to no home on record, the office is told.

## Other rules
- A home with two feeds counts as downstream of both, so a cut in either one sends it a notice.
- Pipes may form loops, but every section has to lead back to `source`.
- A vacant home gets its notices too. Mail for a home with no `resident` goes to "Current resident".
- Names, headings and keywords match in any case. An owner with the same name and address as another
  is refused, and so is a second home at the same address and unit.
- Periods, commas and apostrophes don't count when owners' names, addresses, streets and cities are
  compared.
- A value with no heading is refused if the nearest heading on its left is a required column's, since
  it may be the rest of that column's list. Anywhere else it's ignored.
- A cell may run over several lines, unless its row's cells also hold enough commas for another row,
  as they would between two stray quotes. A heading has to be on one line.
- A planned job whose last day has passed is refused, and so is a finished one whose last day is
  still to come. A mistake in any job stops the run, even with `--job`.
- Late notices are also marked on the mailing list.
- A job's warning of pipes that lead to no home comes after its warnings of late notices. It names each
  pipe once, in the order of sections.csv.
- `--out` can't be `.` or a link, and an input file can't be a link that leads out of its folder.
- A notice goes out today, even on a weekend, if no working day is left before its deadline.
- Landlord and neighbor notices go out with the shutoff notices. Landlords get no follow-up advice.
- A consent form that's dated on or after its return day asks to be returned "as soon as you can".
- A letter names the five nearest pipes that may have lead and that the job leaves, and says if there
  are more. Of two that are equally near, the one that's higher in sections.csv comes first.
- A street is the same street only under the same `city`. Homes with no number are walked last on
  their street, and get no neighbor notices.

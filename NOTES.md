# Notes

## Open questions
- **Is galvanized pipe lead-free?** The spec names only lead and unknown. Galvanized pipe can hold
  lead from a pipe upstream, so a home that it feeds isn't called lead-free either.
- **Which owners must consent?** The spec says "each owner". Here that's whoever owns a section that
  is replaced or cut, the land over it, or a home that's joined directly to a replaced section. An
  owner whose home only loses water is told, but isn't asked.
- **When does a replaced pipe stop counting as lead?** Only when its job is recorded as finished.
  Letters are printed ahead, and digging gets put off, so a planned date isn't enough.

## Rules that must always hold
1. If my home is downstream of a cut, I get a shutoff notice, whether or not my own pipe is replaced.
2. If a job needs my permission, I get exactly one consent form for it, however much I own, and the
   form covers all that the job needs from me.
3. No letter calls my supply lead-free while any section that feeds it is lead or unknown.
4. If my pipe is replaced, or a cut disturbs a supply that may have lead, I get follow-up advice.
5. I get as much warning as the program's rules promise, or else the program is told that my notice
   is late. No letter is backdated.
6. A mistake in the records stops the run. It never quietly leaves me out.

# Reviews
Since these were written, the bug and gap 1 have been fixed, and so have the wrong folder in gap 9 and
the rows' order in gap 13. Gaps 2 and 14 now bring a warning. The owner has left the rest as they are.

## 2027-01-08, at 60d4057
One bug, and some gaps for the owner to decide. Each was seen in the built program. The cases start
from a copy of example/ without the job OAK-1. To "mail" on a day is to `write` with that `--today`,
and then record that day's files with `sent`.

### What was tried
- About 60 odd texts (formulas, quotes, semicolons, markup, control and invisible characters) in each
  of 11 kinds of cell, through `write`, `sent`, `plan` and `sent` again. Each was refused or remembered.
- Repeated and numbered headings, short and long rows, ditto marks, three kinds of line ending, text
  that isn't UTF-8, the years 0 and 9999, and huge numbers in rules and addresses.
- Jobs that move, shrink, grow, finish and reopen, with mail and signatures in between, and vacant
  homes that are lived in again.
- A pack or sent.csv cut short, a pack recorded twice, 12 `sent` runs at once, links, and `--out`
  inside the program's folder.
- One job of 60,000 pipes and homes with one owner, as a street, a chain and a tower. Each command
  took about a second or less.

### Bug: sorting sent.csv can cost a home its shutoff notice
**Input.**
1. Mail on 2027-03-01. The notices give March 15 to 16.
2. Move ELM-1 to 2027-03-12 (both days), and mail again on 2027-03-01. The replacements give March 12.
3. Sort sent.csv's rows by `first_day`, earliest first.
4. Move ELM-1 back to March 15 to 16, and `plan --today 2027-03-02`.

**Right answer.** Five shutoff notices, a landlord notice and two neighbor notices, all late, since the
last letter that these people got says March 12. That's what `plan` lists without step 3. README.md says
that the rows may be sorted, and that a notice is left out only if the last one sent still holds.

**What it did.** It lists none of the eight, warns of nothing, and exits with 0. Only the hangers
correct the date, three days ahead, and those don't reach the landlord or the neighbors.

Two more forms of it:
- Without step 4, `plan` lists all eight again as late, though their March 12 letters were sent.
- Mail on 2027-03-01, shorten `replace` to `elm-12`, and mail again that day, so that 14 Elm St is told
  that it keeps its water. Restore `replace`. `plan` rightly lists a new shutoff notice for 14 Elm St,
  but once sent.csv is sorted by `notice`, it lists none.

It takes two mailings that were recorded on one day. NOTES.md does say that the lowest of a day's rows
counts as the last, but README.md allows any sort, and the office can't tell that one did harm.

### For the owner to decide
These follow the written rules, but could hurt someone. The worst are first.

1. **A job that's reopened sends no second advice.** Have ELM-1 only cut `elm-12`, mark it done, and
   mail on 2027-03-17. Plan it again for June 14 to 15 to replace `elm-12`, then record copper and mark
   it done. Ada Okafor gets a form, a shutoff notice and a hanger, but no advice after her lead pipe is
   replaced, because March's still holds. Should a later last day, or more work, bring new advice?
2. **A wrong "lead-free" is only corrected while its job is open.** Mail 11 Elm St its advice for a done
   job, close the job, and change `elm-main` to lead. There's no letter, and no warning.
3. **A job that's closed too soon sends no advice,** and there's no warning (README.md's Limits).
4. **A signature outlasts the place and the days on its form.** After all three owners sign, change
   `elm-shared`'s `location` from the drive to the garage, and move the job by a year. The crew sheet
   has `signed` beside "Dig on the land over … the garage". A new job in 2029 that reuses the name
   ELM-1 also starts out signed. A job that moves earlier gets no new form or warning, as was settled.
5. **Letters can still read as lead-free.** With `program = Lead-Free Alder`, or "Your water now has no
   lead." in `follow_up_wording`, those words go to 16 Elm St, whose pipe is unknown.
6. **A shutoff notice isn't replaced when the work shrinks.** Mail on 2027-03-01, and take `elm-12` out
   of `replace`. Ada Okafor was told that the job will replace all of her lead pipe, and hears nothing
   else until the advice. Nor is a landlord told when a listed home turns out to have lead.
7. **A home that's dropped from a job may never be told.** If it had the neighbor notice, and then a
   shutoff notice, and is dropped again, its last letter still says that it will lose water.
8. **"Until we write to confirm" may get no answer.** A home is told that of its unknown pipe. If the
   pipe proves to be copper and is moved to `cut`, the done job sends that home nothing.
9. **`sent` trusts its folder and `--today`.** Given the packs' folder by mistake, it makes a sent.csv
   there and says "Recorded 11 notices." Given 2027-04-01 for 2027-03-01, its rows outrank all of
   March's later mail, so a replacement is printed again on every run, however often it's recorded.
10. **A vacant home is still mailed** its shutoff notice and advice with `mail_vacant = no`, which is
    NOTES.md's open question. If that notice is recorded and isn't returned, a tenant who then moves
    in gets no letter of their own before the work unless `resident` changes.
11. **Some slips in the records pass in silence.** A missing apartment gets nothing. With 18 Elm Street
    for 18 Elm St, that home loses its neighbor notice, and an owner who's listed both ways gets two
    forms. Pipes under a heading such as `2nd cut`, beside `cut`, are ignored.
12. **Some addresses walk badly.** Numbers such as 37-11 and 37-12 all count as 37, so the hangers cross
    the street at each door, and 37-90 is a next-door neighbor. 12 Elm St in two cities gets two hangers
    that look the same.

## 2027-01-08, a second review, at 183a222
No new bug, and more gaps for the owner to decide. The code hasn't changed, so the bug above is still
open. The cases start as above, and each was seen in the built program.

### What was tried
- 1,400 small towns with loops and holidays, mailed day by day while their jobs, pipes and residents
  changed. A separate model checked each page's lead statement and pipes, the warnings' dates, the
  walking order, and the last mail that each home and owner got. It found only gap 7 above, and 15 below.
- 1,500 ways to save sent.csv (moved and added columns, blank rows, quotes, mixed line endings), and
  then `sent` and `plan`. No row was lost or misread. Those with a repeated heading were refused.
- Odd folder names, linked folders and packs, a linked sent.csv, options in any order, time zones, a
  full standard output, and a `write` that runs out of room.
- 60,000 jobs, 60,000 owners in one job, and a pipe with 3,000 owners, with mail and answers. Also
  `--job` 2,000 times, and work on 2,000 different days. The slowest command took 5 seconds.
- Not tried: printing from a browser, or saving from a real spreadsheet.

### For the owner to decide
These also follow the written rules. The worst are first, and the numbers go on from those above.

13. **A refusal is easy to lose.** Mail on 2027-01-29. In answers.csv, have all three owners sign, and
    then Ada Okafor refuse. Sort the rows by `answer`. The crew sheet now has her as `signed`, with no
    warning and no "Do not dig yet". The last row stands, but README.md doesn't say not to sort this
    file. Saving it as Answers.csv also drops the refusal in silence, and leaves tick boxes. And a row
    for an older, signed form turns a refusal of the newer one into `waiting`.
14. **A wrong "lead-free" can stand even while its job is open.** Have ELM-1 replace only `elm-11`, mark
    it done, and mail on 2027-03-17. Correct 11 Elm St's `fed_by` to `elm-shared`, which is lead. The
    home has left the job, so it gets no correction. The only warning is that `elm-11` leads to no home.
15. **A change of `resident` can leave a home with the wrong days.** Mail on 2027-03-01. Name a resident
    for 16 Elm St, Apt 2, move the job to March 22 to 23, and mail on March 2 and 8. Blank the name, and
    move the job back. The other homes get a new shutoff notice, but Apt 2 gets none, though its last
    one says March 22. Or correct Sam Idris's spelling and move the job to April 19: the others are
    told at once, and he's told on April 5, in a letter that replaces nothing.
16. **Tenants aren't told that the crew will come in.** Replace `elm-16`. Birch Rentals is asked to let
    the crew enter three apartments, but no letter or hanger to those homes mentions it. If `elm-16`
    joins a job that only cut `elm-shared` after its mailing, their last letter still says "Your own
    pipe is not being replaced".
17. **Correcting a mistake doesn't reopen the mail that it spoiled.** Mail with `shutoff_days = 4` on
    2027-03-11, and correct it to 14: nobody is warned that those notices were late. Mail Birch Rentals
    at 90 Market St, and correct that to 900: no form or landlord notice goes to the right address
    unless the office deletes their rows.
18. **A new material that's recorded too early gives "lead-free" before the work.** With ELM-1 still
    planned, change its three lead pipes to copper. Ada Okafor's shutoff notice says both that her pipe
    will be replaced and that it's lead-free, and there's no warning.
19. **A canceled job can't be called off.** It can't be closed before its last day, and once its row is
    deleted, nobody who was warned is told.
20. **ZIP+4 codes in `city` split a street.** Give each home its own, such as "Alder, OH 44001-1002".
    Both neighbor notices vanish with no warning, and the hangers are walked in ZIP order. Correcting
    a home's ZIP after a mailing sends its letters again, and voids a signature to enter it.
21. **Jobs on one day send mixed messages.** With three jobs on March 15, for `elm-12`, `elm-14` and
    `elm-16`, 14 Elm St gets a shutoff notice, and on the same day two neighbor notices that say "If you
    do lose water … please call us".

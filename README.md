# Pipe Replacement Notice Packs

This command-line program is for an office that replaces lead water pipes. One buried pipe can feed
several houses, each with its own owner and tenants. From your records of the pipes, the homes and the
digging dates, the program works out who has to consent, who will lose water and who needs advice
afterwards. It writes their letters in dated packs, door hangers in walking order, and a sheet of the
permissions that each crew needs. It also keeps track of what you've sent, and who has signed.

## Try it
Run these commands from the top of this project. They build the program, and try it on a copy of the
records in example/. `--today` makes them work on any date, and you'd leave it out in real use.

    stet build
    cp -R example tmp/my-program
    tmp/main plan tmp/my-program --today 2027-01-08
    tmp/main write tmp/my-program --out tmp/packs --today 2027-01-08
    tmp/main sent tmp/my-program tmp/packs/2027-01-08-letters.html --today 2027-01-08

- `plan` lists who gets which notice, and when.
- `write` puts the packs in a new or empty folder. Print its files from a browser, and use each on its
  date.
- `sent` records that one of those files went out today. Here it prints "Recorded 2 notices.", and later
  runs leave those two out.

To start again, delete tmp/my-program and tmp/packs. To `plan` or `write` just one job, add `--job ELM-1`,
which can be repeated. These are the files that `write` makes:

| File | Holds |
|-|-|
| `DATE-letters.html` | Consent forms, shutoff, landlord and neighbor notices, and follow-up advice |
| `DATE-hangers.html` | Door hangers, up the odd side of each street and down the even side |
| `DATE-crew.html` | For each job that starts that day: permissions, work, and homes that lose water |
| `mailing-list.csv` | A row for every letter and hanger |

## The office's routine
1. On each mailing day, bring the records up to date and `write` to a new folder.
2. Print and send the letters and hangers that are dated today.
3. Record each of those files with `sent`, just as `write` left it.
4. When a form comes back, add a row to answers.csv. When mail is returned, delete its row in sent.csv,
   and the next run prints it again.
5. Before the crew goes out, `write` again, so that its sheet says who has signed.
6. When a job is finished, correct its `replace` in jobs.csv to what was really replaced, and **record
   each new pipe's material in sections.csv,** which alone says what a pipe is made of. **Move any section
   that was cut but stayed to `cut`,** or the homes below it get no advice. Then mark the job `done`, and
   `write` again. The follow-up advice gives the result.
7. Once that's mailed, mark the job `closed`, and it sends nothing more.

## Your program's folder
Your records are the files in one folder, so start by copying example/. The files are UTF-8, dates look
like 2027-03-15, and `;` separates the items of a list. Columns in brackets may be left out, and columns
with other headings are ignored.

**owners.csv** has a row for each owner: `owner` (a short name that the other files use), `name`,
`address`, `city`, [`phone`].

**sections.csv** has a row for each length of pipe.
- `section` is its name, and [`location`] describes it in letters.
- `fed_by` lists the sections that feed it, or is `source` for the topmost.
- `material` is `lead`, `unknown` (or blank), `galvanized`, `copper`, `plastic`, `iron` or `non-lead`.
  Galvanized pipe can hold lead from a pipe upstream, so a home that it feeds isn't called lead-free.
- `owner` lists its owners, or is `utility`. `land_owner` lists the owners of any private land over it.

**homes.csv** has a row for each dwelling, so one for each apartment: `number`, `street`, `unit`,
`city`, `fed_by`, `owner`, `occupancy` (`owner`, `tenant` or `vacant`), [`resident`].

**jobs.csv** has a row for each dig: `job`, `status` (`planned`, `done` or `closed`), `first_day`,
`last_day`, [`hours`], `replace`, `cut`. `replace` lists the sections to replace, and `cut` any others
that are cut but stay.

**answers.csv** is optional, and has a row for each form that comes back: `job`, `owner`, `form_date` (as
printed on the form), `answer` (`signed` or `refused`). The rows may be in any order.

**sent.csv** is written by `sent`, with a row for each notice: the day it was `sent`, its `job`, `notice`,
`name`, `address` and `city`, and the day it was `dated`. The other columns keep what it said, and its
place in that day's mail. You may delete rows, sort them and add columns, but a spreadsheet has to save
the dates as they were.

**rules.txt** has a `name = value` on each line. The first five rows here are required.

| Rule | Meaning |
|-|-|
| `program`, `phone`, `address` | Who the letters are from, and where forms go back to |
| `consent_days`, `shutoff_days`, `hanger_days` | Calendar days of warning before the first day |
| `consent_return_days` | Days before the first day by which forms are due back |
| `follow_up_days` | Days after the last day on which advice is sent |
| `filter_months` | How long to advise using a filter after the work |
| `holidays` | Days with no mail. Like weekends, they move warnings earlier and advice later |
| `follow_up_everyone` | `yes` sends advice even to a lead-free home that only lost water |
| `tell_landlords` | `yes` tells owners which of their rented or vacant homes lose water |
| `mail_vacant` | `no` stops some letters to vacant homes, as "Vacant homes" says. Left out or blank, it's `yes` |
| `neighbor_distance` | Tells homes within this many house numbers of one that loses water |
| `street_order` | The streets to walk first. The rest follow by name |
| `consent_wording`, `shutoff_wording`, `follow_up_wording` | A paragraph of your own for that letter |

The letters' standard health advice is general, so have it checked against your own regulations.

## What's proved, and what's tested
Stet's compiler proves that every home below a planned cut is owed a shutoff notice, that no owner is
owed two forms for one job, and that no home whose pipes may have lead is chosen to be told "lead-free".
A proof holds for any records, once they've been loaded. Reading your files, choosing which landlords
and neighbors to tell, the words on each page and saving to disk are only tested.

### Proved
These say who is owed what:
- Every open job is planned once, or with `--job`, every job that's named.
- A planned job owes a shutoff notice and a hanger to every home downstream of a cut, and to no other
  home. It owes no neighbor notice to a home that loses water.
- A planned job owes each owner in owners.csv at most one consent form, which asks for exactly what the
  job needs from them.
- A planned or done job owes follow-up advice to every home below a replaced section, and to every home
  that loses water and may have lead. A done job owes only advice, and a closed one nothing.
- With `mail_vacant = no`, a vacant home is owed no neighbor notice, and only the advice that the rule
  above promises. Every other notice, to any home or owner, is owed just as it is with `yes`.
- If an open job stops the water in pipes that lead to no home on record, exactly those pipes are
  found, and a `plan` or `write` that succeeds prints that job's warning.
- A home's letters are addressed to that home's own street address and city, and an owner's to theirs.

These are about what was sent, and who has signed:
- A notice that's owed is left out exactly when sent.csv has one like it, and each that may have been
  the last still holds, by the six rules under "Replacement notices".
- A replacement gives the old notice's date, and is dated today unless it's a hanger or advice.
- The order of sent.csv's rows doesn't change whether a notice is due, which date it replaces, or who
  counts as wrongly told "lead-free".
- With an answers.csv, each owner whom a planned job asks is `signed`, `refused` or `waiting`. They're
  `refused` exactly if any of their answers for the job is a refusal. Otherwise they're `signed` exactly
  if, for one of their signatures, sent.csv has their form of that date, and every such form bears
  their present name and lists all that's now asked of them.
- Every `refused` row that names a job, an owner and a date is read as one of that owner's answers.
- The requests that a pack notes down for `sent` to record are all ones that the form was written from.
- `sent` only ever replaces a file whole, and only once it has found a jobs.csv in the folder. That the
  new sent.csv keeps the old rows is only tested.

These are about lead:
- The lead-free statement is only chosen for a shutoff notice or follow-up advice, and only if no
  lead, unknown or galvanized section feeds the home that the letter is addressed to.
- A `plan` or `write` that succeeds warns of every home that such a section feeds, if a letter that may
  have been its last shutoff notice or advice in sent.csv said "lead-free". That it warns of no other
  home, once each and in order, is only tested.
- A landlord's line for a home says "its supply may contain lead" exactly when such a section feeds it.
- A section that sections.csv gives as lead, unknown, galvanized or blank counts as such a section,
  whatever jobs.csv says. Records don't load if a done or closed job's `replace` lists one.

These are about dates:
- No notice or pack is dated before today, and no advice sooner than `follow_up_days` after the
  last day.
- Any notice but advice is marked late exactly when its date gives fewer days' warning than rules.txt
  asks for.
- A late notice is dated today, and a `plan` or `write` that succeeds with one prints a warning.

These hold of the packs, when `write` succeeds:
- Each notice that's due is in exactly one pack, the one for its date and kind, and is rendered once.
- It's also on one row of the mailing list, with its date, job and recipient, and `late` is "yes"
  exactly if it's late.
- A planned job's crew sheet is in exactly one pack: its first day's, or today's if that has passed.

### Where the proofs stop
- **At the input.** Loading is proved to keep as many homes and jobs as it read rows, and the lookup of
  a list of names to report any that it can't find. Splitting the files into rows, what each cell
  means, and that a mistake stops the run are only tested. "Limits" has the mistakes that can't be seen.
- **At what's remembered.** The proofs put notices in order by their `sent` days, rounds and editions.
  It's only tested that those match the order in which packs were written and recorded, that what a
  notice said reaches sent.csv unchanged, that the signatures are read just as answers.csv gives them,
  and which spellings count as the same job, name, home or request.
- **At the words.** The proofs follow which page, address and statement are chosen. That they appear
  in the page is only tested, as is all else that the pages say: how a number, street and unit are
  joined, that a consent form prints all its requests, which pipes a letter says are replaced or left,
  that no other sentence says "lead-free", and that the crew sheet shows who has signed and "Do not
  dig yet".
- **At the disk.** The proofs end where a page or a row is handed on to be saved. The files' names and
  bytes are only tested, including after a crash or a second run during `write` or `sent`.
- They don't rule out a panic, which would stop the run.

### Only tested
Generated towns go through the whole command, and their mailing lists, pages, crew sheets and warnings
are compared with a slow model's (src/town.tests), as the records change, mail goes out and owners
answer (src/office.tests). Another model has one home's mail go out in any order, several packs a
day, while sent.csv is sorted (src/mailbox.tests). Those and fixed examples cover all of the above, and
also: which files `sent` takes, which notices it skips or calls late, the warnings about answers, that a
home gets no notice twice and no advice that it isn't owed, which landlords and neighbors are told, each
notice's exact day (with weekends and holidays), when advice is late, what `plan` prints, the words of
a warning and the pipes' names in it, the crew sheets and walking order.

Cities of 60,000 homes, on a line or a grid of mains, are tested too, and take about 2 seconds. With
all 210,000 of such a city's notices in sent.csv, a run takes about as long, and 600 MB of memory.

### Checked on every run
Your own paragraphs, sections' names and locations, and hours are refused if they say "lead-free" or
"free of lead". Addresses, and the names of people, jobs and your program, are printed as they stand.

## Fine points
### Dates and late notices
A planned job gets every kind of notice, and its follow-up advice doesn't assume that the work was done.
A notice whose day has passed is dated today, with a warning. `sent` also warns of any that went out
late, and skips those that it has recorded before.

Once a planned job's first day has passed, its sheet is in today's crew file, and still gives the
job's real days. A file's sheets are in the order of jobs.csv.

### Consent and answers
A planned job needs the consent of whoever owns a section that's replaced or cut, the land over it, or a
home that's joined directly to a replaced section. An owner whose home only loses water isn't asked.

If there's an answers.csv, each owner whom a planned job asks is `signed`, `refused` or `waiting`. `plan`
lists them after the job's notices. The crew sheet has that word in place of their tick box, and says
"Do not dig yet" unless all have signed. There's a warning for each who has refused, and for each
who's still waiting after the return day. Answers change no notices.
- An owner with a `refused` row for a job is `refused` until you delete that row, even if they've signed
  since. Otherwise they're `signed` if any of their signatures counts.
- A signature counts only while its form bears their present name and covers all that's now asked of
  them.
- If two forms went to an owner under one date, the signature counts only if both would do. See which
  one they signed, and delete the other's row in sent.csv.

### Replacement notices
A notice and its late warning are left out if the last of its kind that was sent for that job, to that
owner or home and under the same name, still holds. It no longer holds if it's:
- a shutoff, landlord or neighbor notice or a hanger, and the job's days or hours have changed
- a shutoff notice or a hanger, and that job's neighbor notice was sent to the same home after it
- a consent form or a landlord notice that lacks a request or a home that it would now list
- a letter that called a supply lead-free that no longer is
- advice that was written while the job was planned, and the job is now done
- advice that's dated before its job's last day, as when the job is reopened

A whole new notice is then due, which says that it replaces the old one, and gives its date. It's dated
today, though hangers and advice keep their usual dates, and it's late by the usual rule. The crew
sheet always lists every permission and home.

The last notice is the one with the latest `sent` day. Within a day, one that was written after another
was recorded is the later, so a replacement follows what it replaces. To show that, each run of `sent`
that adds rows ends a numbered round, and each row has its `written_in_round` and `recorded_in_round`.
`sent` adds those two columns to an older file.

### Homes that were wrongly told "lead-free"
`plan` and `write` warn of each home in homes.csv whose last shutoff notice or advice called it
lead-free, if its supply may now have lead:

    warning: 11 Elm St, Alder, OH 44001 was told lead-free, but its supply may have lead

Those two letters count under any name and for any job, even one that's closed, deleted or left out by
`--job`. These warnings come last, in the order of homes.csv, and only on standard error. One ends when a
later shutoff notice or advice that doesn't say so is recorded. Or **write to the home yourselves, and
change `said_lead_free` to `no`** in that letter's row of sent.csv.

Rows for jobs that are no longer in jobs.csv are kept in sent.csv, and count only for this warning.

### Pipes that lead to no home
A planned or done job gets a warning if it stops the water in a pipe that leads to no home on record.
That may be a shop's or an empty lot's, or a home may be missing from homes.csv:

    warning: ELM-1: no home on record gets its water through elm-12, elm-16

### Vacant homes
With `mail_vacant = no`, a home whose `occupancy` is `vacant` gets no neighbor notice, and none of the
advice that `follow_up_everyone` adds. Those letters aren't in `plan`, the packs, the mailing list or a
late warning's count. Once the home is lived in again, it's due what it hasn't been sent, late by the
usual rule. Door hangers, consent forms and landlord notices don't change, whatever the owner's address.

**A vacant home that loses water is still mailed its shutoff notice,** and its advice if it's below a
replaced pipe or its supply may have lead, since every home is promised those.

### Warnings, mistakes and exit codes
Warnings go to standard error, and a job's are also on its crew sheet. They don't change the exit code.

| Code | Meaning |
|-|-|
| 1 | The records have mistakes, which are listed by file and line. |
| 2 | An option is wrong, or a file can't be read. `sent` also refuses `--job`, a folder with no jobs.csv, a pack that's dated after today, and any file but letters or hangers as `write` left them. |
| 3 | The packs or sent.csv couldn't be saved. |

Besides a cell that can't be read or a name that isn't listed, these are mistakes:
- A `done` or `closed` job's `replace` lists a section that sections.csv gives as lead, unknown, blank or
  galvanized. Step 6 of the routine mends that.
- An answer is to a form that sent.csv lacks.
- A value is under a required column's heading with a number added, such as `cut 2` or `address2`.
- A value has no heading, and the nearest heading on its left is a required column's.
- A heading has a line break. Or a row has one, and its cells also hold enough commas for another row, as
  they would between two stray quotes.

The last three could each hide a home, a job or part of a list.

## Limits
### When a job changes
- A home that's dropped from a job is sent no cancellation. If it had the neighbor notice before its
  shutoff notice, it doesn't get that again, so its last letter still says that it will lose water.
- A canceled job can't be closed before its last day, and deleting its row tells nobody who was warned.
- A job that moves earlier brings no new consent form, and no warning about a form that still holds.
  So an owner can get fewer than `consent_days` of warning, and the office isn't told.
- A signature still counts after the job's days or a pipe's `location` have changed.
- A shutoff notice isn't replaced when the job replaces fewer pipes than it said. Nor is a landlord told
  when a listed home turns out to have lead.
- A home that's told to filter "until we write to confirm" hears nothing more if its pipe proves not to
  be lead and is moved to `cut`.
- A job may be closed before its advice is due. It then sends none, and there's no warning.
- Give each new job a new name. One that takes an old job's name takes its mail and answers too.

### When mail is recorded
- The program only knows of mail that `sent` has recorded. It prints the rest again, as late "unless
  already sent". `sent` takes the whole file, so delete the rows of any pages that you held back.
  Recording that file again would bring them back.
- `sent` trusts `--today`. If that's too late, its rows outrank newer mail, so a replacement keeps being
  printed until you correct their `sent` day.
- **sent.csv can't always show which of a day's notices came last.** The program then assumes the order
  that calls for a new notice or a warning. So someone may get a notice that they didn't need, and
  recording it settles the matter. That can happen if both packs were written before either was
  recorded, and with rows and packs from before there were rounds.
- Those older rows have only their `edition` to go by. A replacement is taken to follow that day's lower
  editions of the same notice, even a stale one that really went out after it.
- Notices are matched by name. So if `resident` changes as a job moves, the home hears of the new days
  only on the usual date. If both then change back, its last letter is left with the wrong days.
- Correcting `shutoff_days` brings no warning that earlier notices were late. Correcting an owner's
  address sends nothing to the new one, unless you delete their rows in sent.csv.
- sent.csv knows a home by its address and city, including any ZIP code. If you correct those in
  homes.csv, correct them there too, even under `listed`. Otherwise its letters go again, a signature to
  enter it stops counting, and there's no warning of a wrong "lead-free" that went to the old address.
- `sent` reads a comment after each page of a pack. Packs from before it existed have none. To record
  one, `write` it again with the records and the `--today` that it had.

### In the records
- Some slips bring no warning. An apartment that's missing from homes.csv gets nothing, nor does a home
  that's missing along with its pipe, and pipes under a heading such as `2nd cut` are ignored.
- Two planned jobs may replace one section, with no warning.
- If you record a pipe's new material while its job is still planned, letters can say "lead-free" before
  the work, with no warning.
- "St" and "Street" are different, so an owner who's listed at both gets two forms, and a neighbor on
  a street that's spelled both ways can be missed.
- A street is the same street only under the same `city`. So ZIP+4 codes there split it up: neighbors
  are missed, and hangers are walked in ZIP order.
- House numbers such as 37-11 and 37-90 all count as 37, both on the walk and for neighbors.

### In the letters
- Only a home's owner is told that the crew will come in. Its tenants aren't, and their last letter may
  even say that their own pipe isn't being replaced, if it joined the job later.
- Each job's letters ignore the other jobs. So a home can get one job's shutoff notice and another's
  neighbor notice for the same day.
- Hangers and lists of homes give no city, so the same address in two cities can only be told apart on
  its letters and the mailing list.
- A program or a job may be named "Lead-Free Alder", and that name is then on letters to homes with
  lead. Your own paragraphs may say "no lead".

## Finding your way in the code
The code is in src/, and only main.stet reads or writes files.

| Job | Modules |
|-|-|
| Turn the files into a `Program` | loading, policy, sheets, fields, answers, sent_file, inventory, jobs, program |
| Trace the pipes and the streets | network, supply, suspects, neighbors, walking |
| Decide what each job owes, and when | notices, consent, calendar |
| Remember what was sent, and in what order | printed, summaries, stamps, recording, history, mail_order |
| Judge what was sent and answered | earlier_mail, standings, misled |
| Build each job's plan | schedule |
| Word the output | letters, crew_sheet, wording, packs, listing, warnings |

A module's tests are beside it. Those of the whole command are in src/scenes/, with a file for each
subject, and share the helpers in its commands.tests, houses.tests and sent_rows.tests. The scripts in
test/ run the built program. To check a change, run `stet prove --thorough` and
`stet test --thorough --scripts`.

# Pipe Replacement Notice Packs

Works out which owners, tenants and neighbors need which letters when lead water pipes are replaced,
including homes that share a line. It writes dated letter packs, door hangers in walking order, and
a crew sheet of the permissions that each job needs.

    stet build                                                   # writes tmp/main
    tmp/main plan example --today 2027-01-08                     # lists who gets what, and when
    tmp/main write example --out tmp/packs --today 2027-01-08    # writes the packs

Leave out `--today` to plan from the real date. `--job ELM-1` picks one job, and can be repeated.
`--out` has to be a new or empty folder. Print its files from a browser, and use each on its date:

| File | Holds |
|-|-|
| `DATE-letters.html` | Consent forms, shutoff, landlord and neighbor notices, and follow-up advice |
| `DATE-hangers.html` | Door hangers, up the odd side of each street and down the even side |
| `DATE-crew.html` | For each job that starts that day: permissions, work, and homes that lose water |
| `mailing-list.csv` | A row for every letter and hanger |

Once a planned job's first day has passed, its sheet is in today's crew file, and still gives the
job's real days. A file's sheets are in the order of jobs.csv.

A notice whose day has passed is dated today, with a warning. A planned or done job also gets one if
it stops the water in a pipe that leads to no home on record. That may be a shop's or an empty lot's,
or a home may be missing from homes.csv. Warnings go to standard error, and on the job's crew sheet:

    warning: ELM-1: no home on record gets its water through elm-12, elm-16

They don't change the exit code. That's 1 for mistakes in the records, which are listed by file and
line, 2 for a wrong option or a file that can't be read, and 3 if the packs couldn't be written.

## Your program's folder
Copy example/ and edit it. The files are UTF-8, dates look like 2027-03-15, and `;` separates the
items of a list. Columns in brackets may be left out, and columns with other headings are
ignored. But these stop the run, since each could hide a home, a job or part of a list:
- a value under a required column's heading with a number added, such as `cut 2` or `address2`
- a value with no heading, if the nearest heading on its left is a required column's
- a line break in a heading, or in a row whose cells also hold enough commas for another row, as
  they would between two stray quotes

**owners.csv:** `owner` (a short name that the other files use), `name`, `address`, `city`, [`phone`].

**sections.csv** has a row for each length of pipe.
- `section` is its name, and [`location`] describes it in letters.
- `fed_by` lists the sections that feed it, or is `source` for the topmost.
- `material` is `lead`, `unknown` (or blank), `galvanized`, `copper`, `plastic`, `iron` or `non-lead`.
  Galvanized pipe can hold lead from a pipe upstream, so a home that it feeds isn't called lead-free.
- `owner` lists its owners, or is `utility`. `land_owner` lists the owners of any private land over it.

**homes.csv** has a row for each dwelling, so one for each apartment: `number`, `street`, `unit`,
`city`, `fed_by`, `owner`, `occupancy` (`owner`, `tenant` or `vacant`), [`resident`].

**jobs.csv:** `job`, `status`, `first_day`, `last_day`, [`hours`], `replace`, `cut`.
- `replace` lists the sections to replace, and `cut` any others that are cut but stay.
- A `planned` job gets every notice. Its follow-up advice doesn't assume that the work was done.
- It needs the consent of whoever owns a section that's replaced or cut, the land over it, or a home
  that's joined directly to a replaced section. An owner whose home only loses water isn't asked.
- When it's finished, correct `replace` to what was really replaced, and **record each new pipe's
  material in sections.csv,** which alone says what a pipe is made of. **Move any section that was cut
  but stayed to `cut`,** or the homes below it get no advice. Then mark the job `done`, and run again
  with `--job`, so that other jobs' letters aren't printed twice. The follow-up advice gives the result.
- Once that's mailed, mark it `closed`, and it sends nothing more.
- If a `done` or `closed` job's `replace` lists a section that sections.csv gives as lead, unknown,
  blank or galvanized, every run stops until you record its new material, or move it to `cut`.

**rules.txt** has a `name = value` on each line. The first five rows here are required.

| Rule | Meaning |
|-|-|
| `program`, `phone`, `address` | Who the letters are from, and where forms go back to |
| `consent_days`, `shutoff_days`, `hanger_days` | Calendar days of warning before the first day |
| `consent_return_days` | Days before the first day by which forms are due back |
| `follow_up_days` | Days after the last day on which advice is sent |
| `filter_months` | How long to advise using a filter after the work |
| `holidays` | Days with no mail. Like weekends, they move warnings earlier and advice later |
| `follow_up_everyone` | `yes` sends advice even to a lead-free home that only lost water |
| `tell_landlords` | `yes` tells owners which of their rented or vacant homes lose water |
| `neighbor_distance` | Tells homes within this many house numbers of one that loses water |
| `street_order` | The streets to walk first. The rest follow by name |
| `consent_wording`, `shutoff_wording`, `follow_up_wording` | A paragraph of your own for that letter |

The letters' standard health advice is general, so have it checked against your own regulations.

## Limits
- The program doesn't remember what was mailed. "One form per job" holds within a run, and a later run
  prints a planned job's notices again, as late "unless already sent".
- A job may be closed before its advice is due. It then sends none, and there's no warning.
- "St" and "Street" are different, so an owner who's listed at both gets two forms, and a neighbor on
  a street that's spelled both ways can be missed.
- Hangers and lists of homes give no city, so the same address in two cities can only be told apart on
  its letters and the mailing list.
- A program or a job may be named "Lead-Free Alder", and that name is then on letters to homes with
  lead. Your own paragraphs may say "no lead".

## What's proved, and what's tested
### Proved, for any records once they're loaded
Who gets what:
- Every open job is planned once, or with `--job`, every job that's named.
- A planned job has a shutoff notice and a hanger for every home downstream of a cut, and for no other
  home. A home that loses water never gets the neighbor's notice for that job.
- No owner in owners.csv has two consent forms for a job. A planned job's forms ask each owner for
  exactly what it needs from them.
- Until a job is closed, it has follow-up advice for every home below a replaced section, and for
  every home that loses water and may have lead. A done job has nothing else, and a closed one nothing.
- For each open job in the run, the pipes that it cuts or that lie below a cut, and that lead to no home
  on record, are all found, and no others. A run that succeeds with any prints that job's warning.
- A home's letters are addressed to that home's own street address and city, and an owner's to theirs.

Lead:
- The lead-free statement is only chosen for a shutoff notice or follow-up advice, and only if no
  lead, unknown or galvanized section feeds the home that the letter is addressed to.
- A landlord's line for a home says "its supply may contain lead" exactly when such a section feeds it.
- A section whose row in sections.csv says lead, unknown or galvanized, or gives no material, counts
  as such a section whatever jobs.csv says. Records don't load if a finished job has replaced one.

Dates:
- No notice or pack is dated before today, and no advice sooner than `follow_up_days` after the
  last day.
- A warning is marked late exactly when it gives fewer days than its own rule asks for. A late notice
  is dated today, and a run that succeeds with one prints a warning.

Packs, when `write` succeeds:
- Each notice is in exactly one pack, the one for its date and kind, and is rendered once.
- A planned job's crew sheet is in exactly one pack: its first day's, or today's if that has passed.
- Each notice is on one row of the mailing list, with its date, job and recipient, and `late` is
  "yes" exactly if it's late.

### Where the proofs stop
- **At the input.** Loading is proved to keep as many homes and jobs as it read rows, and the lookup of
  a list of names to report any that it can't find. Splitting the files into rows, what each cell
  means, and that a mistake stops the run are only tested. Some mistakes can't be seen: a home that's
  missing along with its pipe, or from a pipe that leads to another home, as with one apartment of
  several, or an owner who's listed twice in different words, as with "St" and "Street".
- **At the words.** The proofs follow which page, address and statement are chosen. That they appear
  in the page is only tested, as is all else that the pages say: how a number, street and unit are
  joined, that a consent form prints all its requests, which pipes a letter says are replaced or left,
  and that no other sentence says "lead-free".
- **At the disk.** The proofs end where a page or a row is handed on to be saved. The files' names and
  bytes are only tested, including after a crash or a second run during a write.
- They don't rule out a panic, which would stop the run.

### Only tested
Generated towns go through the whole command, and their mailing lists, pages, crew sheets and
warnings are compared with a slow model's (src/town.tests). That and fixed examples cover all of the
above, and also: that a home gets no notice twice and no advice that it isn't owed, which landlords
and neighbors are told, weekends and holidays, when advice is late, what `plan` prints, the words
of a warning and the pipes' names in it, the crew sheets and walking order. Cities of 60,000 homes,
on a line or a grid of mains, are tested too, and take about 2 seconds.

### Checked on every run
Your own paragraphs, sections' names and locations, and hours are refused if they say "lead-free" or
"free of lead". Other ways of saying that, such as "no lead", aren't caught. Addresses, and the names
of people, jobs and your program, are printed as they stand.

// The command line, and all of the program's reading and writing.
import cli
import error
import file_trees
import io
import printf
import system
import time
import zone
import ./fields { Mistakes }
import ./inventory { HomeId }
import ./letters
import ./listing { list_plan }
import ./loading { Files }
import ./misled { is_misled, misled_homes }
import ./packs { Pack }
import ./program { Program }
import ./recording { WrongPack }
import ./schedule { NoSuchJob, Plan }
import ./stamps { Stamp }
import ./warnings { job_warnings, misled_warning, sent_late_warnings }
import ./wording

// Every "lead-free" comes through `letters.render`, whose claims say who may be told it.
claim never uses wording.lead_free_statement except [letters.render]

// A letter gets into a file only as a page of its pack, so it can't be printed twice.
claim never uses letters.render except [packs.write_page]
claim never uses packs.write_page except [Pack.write]
claim never uses Pack.write except [add_pack]

// sent.csv is only ever replaced whole.
claim never uses io.update except [add_to_sent]

// Mail that was recorded in any other folder would be printed again.
claim before add_to_sent(folder, _, _) { has_jobs_file(folder) returned true }

// Works out who needs which notice when lead water pipes are replaced.
data Options {
  jobs: List<Text>,   // only this job
  today: time.Date?,  // the day to plan from, such as 2027-01-08
  command: Command,
}
  where jobs.is_empty() or command is not :sent(_, _),
    "sent records a whole pack, so it takes no --job"

type Command =
  | plan(folder: cli.File)                  // list who gets what, and when
  | write(folder: cli.File, Output)         // write the packs, ready to print
  | sent(folder: cli.File, pack: cli.File)  // record a letters or hangers file as sent today

data Output {
  out: cli.File,  // the folder to create for them
}

Options is cli.Cli {
  jobs as "--job NAME", today as "--today DATE", command as "COMMAND"
}

Output is cli.Cli { out as "--out FOLDER" }

fn read_if_kept(path: Path) -> Text? {
  io.read_text(path) catch io.Error { reason: :missing, .. } { none }
}

// The limits name this file, so by themselves they'd let it be a link that leads anywhere.
fn sent_path(folder: Path) -> Path { folder.inside("sent.csv") else panic("it's a plain name") }

fn read_files(folder: Path) -> Files {
  Files {
    rules: io.read_text("{folder}/rules.txt"),
    owners: io.read_text("{folder}/owners.csv"),
    sections: io.read_text("{folder}/sections.csv"),
    homes: io.read_text("{folder}/homes.csv"),
    jobs: io.read_text("{folder}/jobs.csv"),
    sent: read_if_kept(sent_path(folder)) else "",
    answers: read_if_kept("{folder}/answers.csv"),
  }
}

fn local_date() -> time.Date { zone.local(system.time_zone()).to_local(Clock.now()).date }

fn print_plans(program: Program, plans: [Plan]) {
  for plan in plans {
    for line in list_plan(program, plan) { Console.print(printf.replace_control_chars(line)) }
  }
}

fn add_pack(edit tree: file_trees.TreeWriter, program: Program, plans: [Plan], pack: Pack) {
  claim if succeeds { Pack.write(pack) returned _ }
  claim Pack.write.calls.size <= 1
  claim before file_trees.TreeWriter.add_file(_, name) { name == pack.file_name() }

  tree.add_file(pack.file_name(), fill: add => pack.write(program, plans, add))
}

fn add_files(edit tree: file_trees.TreeWriter, program: Program, plans: [Plan], all_packs: [Pack]) {
  claim if succeeds {
    every listed in all_packs { add_pack(pack: listed) returned _ }
  }

  claim if succeeds { add_pack.calls.size == all_packs.size }
  claim if succeeds { packs.write_mailing_list(packs: all_packs) returned _ }

  for pack in all_packs { add_pack(edit tree, program, plans, pack) }
  tree.add_file(
    "mailing-list.csv",
    fill: add => packs.write_mailing_list(program, plans, all_packs, add),
  )
}

// The folder appears whole or not at all. It has to be new, so that no pack from an earlier run,
// for dates that have since changed, can be mailed along with these.
fn write_packs(program: Program, plans: [Plan], out: Path) {
  claim if succeeds {
    any packs.gather returned gathered { add_files(all_packs: gathered) returned _ }
  }

  all_packs = packs.gather(program, plans)
  options = system.TreeOptions {
    max_total_bytes: Size.largest(),
    mode: 0o666,
    allow_empty_target: true,
  }

  file_trees.save_tree_with(
    out,
    options,
    (edit tree) => add_files(edit tree, program, plans, all_packs),
  )
  for pack in all_packs { Console.print(pack.summary()) }
}

fn warn(warning: Str) {
  claim io.print_error called

  io.print_error("warning: {warning}")
}

fn report_warnings(program: Program, plans: [Plan]) {
  claim every plan in plans {
    every listed in job_warnings(plan, program.records()) { warn(listed) called }
  }

  for plan in plans {
    for warning in job_warnings(plan, program.records()) { warn(warning) }
  }
}

fn report_misled_homes(program: Program) {
  spec records = program.records()
  claim every home: HomeId {
    if is_misled(program.history.rows, records, home) { warn(misled_warning(records, home)) called }
  }

  for home in misled_homes(program) { warn(misled_warning(program.records(), home)) }
}

data NotRecorded { cause: io.Error }

// Returns the notices that sent.csv didn't have yet. Runs at the same time take turns.
fn add_to_sent(folder: Path, stamps: [Stamp], today: time.Date) -> List<Stamp> {
  path = sent_path(folder)
  var added = List<Stamp>()
  io.update(path, had => {
    before = (had else []).utf8() else fail io.error(path, :not_utf8)
    recorded = recording.record(before, stamps, today)
    added = recorded.added
    copy recorded.text.bytes
  }) catch io.Error(cause) {
    if cause.reason is :missing | :not_folder | :not_utf8 { fail cause }
    fail NotRecorded { cause }
  }

  added
}

data NoJobsFile {}

fn has_jobs_file(folder: Path) -> Bool { io.exists("{folder}/jobs.csv") }

fn record_pack(folder: Path, pack: cli.File, today: time.Date) {
  claim never uses files except [io.exists, io.read_text, io.update]

  if not has_jobs_file(folder) { fail NoJobsFile {} }

  name = pack.setting().path_text().split('/').last() else panic("a split has a part")
  stamps = recording.notices_to_record(name, io.read_text(pack.path()), today)
  added = add_to_sent(folder, stamps, today)
  Console.print("Recorded {added.size.with_noun("notice", "notices")}.")
  for warning in sent_late_warnings(added, today) { warn(warning) }
}

// Whether these are the records that were loaded, and all the plans that were made from them.
spec fn are_planned(program: Program, plans: [Plan]) -> Bool {
  (last loading.load returned loaded and identical(loaded, program))
    and (last schedule.plan_jobs returned planned and identical(planned, plans))
}

fn run(options: Options) {
  // Nothing is dropped or swapped on its way from the records to the files.
  claim before schedule.plan_jobs(program, names) {
    names == options.jobs and last loading.load returned loaded and identical(loaded, program)
  }

  claim before packs.gather(program, plans) { are_planned(program, plans) }
  claim before packs.write_page(program, plans) { are_planned(program, plans) }
  claim before packs.list_page(program, plans) { are_planned(program, plans) }
  claim if succeeds and options.command is :write(_, _) { write_packs returned _ }
  claim before report_warnings(program, plans) { are_planned(program, plans) }
  claim if succeeds and options.command is not :sent(_, _) { report_warnings called }
  claim before report_misled_homes(program) {
    last loading.load returned loaded and identical(loaded, program)
  }

  claim if succeeds and options.command is not :sent(_, _) { report_misled_homes called }

  claim if options.command is not :sent(_, _) { add_to_sent never called }

  // No pack is dated before today.
  claim before add_pack(_, _, _, pack) {
    last loading.load(_, today) returned _ and pack.date.day_number() >= today.day_number()
  }

  folder = match options.command {
    :plan(named) | :write(named, _) => named
    :sent(named, pack) => return record_pack(named.path(), pack, options.today else local_date())
  }

  program = loading.load(read_files(folder.path()), options.today else local_date())
  plans = schedule.plan_jobs(program, options.jobs)
  if options.command is :write(_, output) {
    write_packs(program, plans, output.out.path())
  } else {
    print_plans(program, plans)
  }

  if plans.is_empty() { Console.print("There are no open jobs.") }
  report_warnings(program, plans)
  report_misled_homes(program)
}

fn main() -> u8 {
  options = cli.read<Options>("notice-packs") catch e { return cli.report(e) }
  run(options) catch failure {
    return match failure {
      Mistakes(mistakes) => {
        for problem in mistakes.problems { io.print_error(problem.text()) }
        1
      }
      NoSuchJob(job) => io.report(2, "notice-packs: jobs.csv has no job {job.name}")
      NoJobsFile(_) =>
        io.report(2, "notice-packs: that folder has no jobs.csv, so give the one with your records")
      WrongPack(:not_a_pack) =>
        io.report(2, "notice-packs: that isn't a letters or hangers file as write left it")
      WrongPack(:too_early(date)) =>
        io.report(2, "notice-packs: that pack is dated {date}, so it can't have been sent yet")
      NotRecorded(it) => io.report(3, "notice-packs: sent.csv couldn't be saved: {it.cause}")
      io.Error(reason) => io.report(2, "notice-packs: {reason}")
      error.Error(reason) => io.report(3, "notice-packs: the packs weren't written: {reason}")
      zone.UnknownZone(reason) => io.report(2, "notice-packs: {reason}, so give --today")
    }
  }

  0
}

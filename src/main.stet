// The command line, and all of the program's reading and writing.
import cli
import io
import printf
import system
import time
import zone
import ./fields { Mistakes }
import ./loading { Files, Program }
import ./schedule { NoSuchJob, Plan }

// Works out who needs which notice when lead water pipes are replaced.
data Options {
  jobs: List<Text>,   // only this job
  today: time.Date?,  // the day to plan from, such as 2027-01-08
  command: Command,
}

type Command =
  | plan(folder: cli.File)  // list who gets what, and when

Options is cli.Cli {
  jobs as "--job NAME", today as "--today DATE", command as "COMMAND"
}

fn read_files(folder: Path) -> Files {
  Files {
    rules: io.read_text("{folder}/rules.txt"),
    owners: io.read_text("{folder}/owners.csv"),
    sections: io.read_text("{folder}/sections.csv"),
    homes: io.read_text("{folder}/homes.csv"),
    jobs: io.read_text("{folder}/jobs.csv"),
  }
}

fn local_date() -> time.Date { zone.local(system.time_zone()).to_local(Clock.now()).date }

fn print_plans(program: Program, plans: [Plan]) {
  if plans.is_empty() { Console.print("There are no open jobs.") }
  for plan in plans {
    for line in plan.listing(program) { Console.print(printf.replace_control_chars(line)) }
  }
}

fn run(options: Options) {
  :plan(folder) = options.command
  program = loading.load(read_files(folder.path()), options.today else local_date())
  plans = schedule.plan_jobs(program, options.jobs)
  print_plans(program, plans)
  for plan in plans {
    for warning in plan.late_warnings() { io.print_error("warning: {warning}") }
  }
}

fn main() -> u8 {
  options = cli.read<Options>("notice-packs") catch e { return cli.report(e) }
  run(options) catch failure {
    return match failure {
      Mistakes(mistakes) => {
        for problem in mistakes.problems { io.print_error(problem.text()) }
        1
      }
      NoSuchJob(job) => io.report(2, "notice-packs: jobs.csv has no job {job.name}")
      io.Error(reason) => io.report(2, "notice-packs: {reason}")
      zone.UnknownZone(reason) => io.report(2, "notice-packs: {reason}, so give --today")
    }
  }

  0
}

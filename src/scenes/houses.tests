// Small sets of records for the scenes.
import ../example { example_files }
import ../loading { Files }

pub const ada_home = "12,Elm St,,Alder,branch12,ada,owner,Ada Okafor\n"
pub const ben_home = "14,Elm St,,Alder,branch14,ben,owner,Ben Reyes\n"

// Two houses on one shared pipe, with each pipe's material, and these rows of jobs.csv.
pub fn two_houses(shared_pipe: Str, branch12: Str, branch14: Str, jobs: [Str]) -> Files {
  Files {
    rules: """
      program = Alder Water
      phone = 555-0100
      address = 1 Waterworks Rd
      consent_days = 28
      consent_return_days = 7
      shutoff_days = 7
      hanger_days = 3
      follow_up_days = 1
      filter_months = 6
      """,
    owners: """
      owner,name,address,city
      ada,Ada Okafor,12 Elm St,Alder
      ben,Ben Reyes,14 Elm St,Alder
      """,
    sections: """
      section,fed_by,material,owner,land_owner
      main,source,iron,utility,
      shared,main,{shared_pipe},utility,
      branch12,shared,{branch12},ada,
      branch14,shared,{branch14},ben,
      """,
    homes: "number,street,unit,city,fed_by,owner,occupancy,resident\n{ada_home}{ben_home}",
    jobs: "job,status,first_day,last_day,replace,cut\n{jobs.join("\n")}\n",
  }
}

pub const shared_job = "J1,planned,2027-03-15,2027-03-16,shared; branch12,"

// Ada and Ben both own the shared pipe, so both are asked.
pub fn ada_and_ben() -> Files {
  var files = two_houses("lead", "lead", "lead", [shared_job])
  files.sections = files.sections.replace("lead,utility", "lead,ada; ben")
  files
}

pub fn example_without(addresses: [Str]) -> Files {
  homes =
    example_files().homes.lines().filter(line => not addresses.any(it => line.starts_with(it)))
  Files { ..example_files(), homes: homes.join("\n") }
}

// Who gets which notice, and on which day, before anything has been sent.
import server/scenarios { CommandResult, run_command }
import ./commands { due_on, with_example, with_files }
import ./houses { ada_and_ben, two_houses }

test "a notice whose day has passed is dated today, with a warning" with scenarios {
  with_example(() => {
    expect run_command("plan in --today 2027-01-11 --job oak-1") == CommandResult {
      stdout: """
        OAK-1 (done), 2027-01-06 to 2027-01-07
          2027-01-11  follow-up advice  Dee Walsh, 3 Oak Ave (late)
          2027-01-11  follow-up advice  Jo Park, 5 Oak Ave (late)

        """,
      stderr: "warning: OAK-1: follow-up advice is late for 2 recipients, unless already sent\n",
    }
  })
}

test "a holiday moves shutoff and landlord notices earlier, and advice later" with scenarios {
  var files = ada_and_ben()
  files.rules += "\ntell_landlords = yes\nholidays = 2027-03-08; 2027-03-17"
  files.owners = files.owners.replace("14 Elm St", "9 Mill Rd")
  files.homes = files.homes.replace("owner,Ben Reyes", "tenant,Di Park")
  files.jobs = files.jobs.replace("; branch12", "")
  with_files(files, () => {
    expect due_on("2027-01-08") == [
      "2027-02-15 consent form Ada Okafor, 12 Elm St",
      "2027-02-15 consent form Ben Reyes, 9 Mill Rd",
      "2027-03-05 shutoff notice Di Park, 14 Elm St",
      "2027-03-05 shutoff notice Ada Okafor, 12 Elm St",
      "2027-03-05 landlord notice Ben Reyes, 9 Mill Rd",
      "2027-03-12 door hanger Di Park, 14 Elm St",
      "2027-03-12 door hanger Ada Okafor, 12 Elm St",
      "2027-03-18 follow-up advice Di Park, 14 Elm St",
      "2027-03-18 follow-up advice Ada Okafor, 12 Elm St",
    ]
  })
}

test "a cut in a loop reaches every home on it, and only one that may have lead gets advice"
    with scenarios {
  var files = two_houses("", "", "", ["J1,planned,2027-03-15,2027-03-16,,west"])
  files.sections = """
    section,fed_by,material,owner,land_owner
    main,source,iron,utility,
    east,main; west,copper,utility,
    west,east,copper,utility,
    branch12,east,galvanized,ada,
    branch14,west,copper,ben,
    """
  files.homes += "11,Elm St,,Alder,main; west,ada,tenant,Eve Lund\n"
  files.homes += "13,Elm St,,Alder,main,ada,tenant,Fay Moss\n"
  with_files(files, () => {
    expect due_on("2027-01-08") == [
      "2027-03-08 shutoff notice Eve Lund, 11 Elm St",
      "2027-03-08 shutoff notice Ben Reyes, 14 Elm St",
      "2027-03-08 shutoff notice Ada Okafor, 12 Elm St",
      "2027-03-12 door hanger Eve Lund, 11 Elm St",
      "2027-03-12 door hanger Ben Reyes, 14 Elm St",
      "2027-03-12 door hanger Ada Okafor, 12 Elm St",
      "2027-03-17 follow-up advice Ada Okafor, 12 Elm St",
    ]
  })
}

import ./example { example_files, load_today }
import ./loading { Files }
import ./notices { notices_for }
import ./printed { NoticeKind, Recipient }
import ./samples { day }

fn summary_to(address: Str, kind: NoticeKind, files: Files = example_files()) -> Summary {
  program = load_today(files)
  [found] = program.jobs
      .flat_map(job => notices_for(program, job).map(notice => summarize(program, job, notice)))
      .filter(it => it.kind == kind and it.to.address == address)
    else panic("there's one")
  found
}

test "a consent form's summary has its owner, its days and each request" {
  expect summary_to("12 Elm St", :consent) == Summary {
    job: "ELM-1",
    kind: :consent,
    to: Recipient { name: "Ada Okafor", address: "12 Elm St", city: "Alder, OH 44001" },
    owner: "okafor",
    first_day: day("2027-03-15"),
    last_day: day("2027-03-16"),
    hours: "8 a.m. to 4 p.m.",
    is_planned: true,
    says_lead_free: false,
    items: Set.of(["replace elm-shared", "replace elm-12", "enter 12 elm st alder oh 44001"]),
  }

  expect summary_to("14 Elm St", :consent).items.keys()
    == ["replace elm-shared", "dig over elm-shared"]
}

test "a landlord's homes are listed with no semicolon in them" {
  files = Files { ..example_files(), homes: example_files().homes.replace("Apt 10", "A;B") }
  expect summary_to("900 Market St", :landlord, files).items == Set.of([
    "home 16 elm st apt 1 alder oh 44001",
    "home 16 elm st apt 2 alder oh 44001",
    "home 16 elm st a,b alder oh 44001",
  ])
}

test "advice is summed up with what it said of the work and of the supply" {
  advice = summary_to("3 Oak Ave", :follow_up)
  expect advice.says_lead_free and not advice.is_planned and advice.owner == ""
  expect not summary_to("5 Oak Ave", :follow_up).says_lead_free
}

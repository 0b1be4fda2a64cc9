import ./samples { SectionNumber, Sketch, job_on, program_of, shared_line, slow_feeders }

fn homes_sent(title: Str, program: Program, job: Job) -> List<Int> {
  notices_for(program, job)
    .filter(notice => notice.title() == title)
    .filter_map(notice => match notice {
      :shutoff(home) | :hanger(home) | :follow_up(home) => Int(home)
      else => none
    })
    .sorted()
}

test "neighbors on a shared line are warned, though their own pipes stay" {
  title = each("shutoff notice", "door hanger", "follow-up advice")
  expect homes_sent(title, program_of(shared_line()), job_on([1])) == [0, 1, 2, 3]
}

test "a lead-free home that only loses water needs no advice, unless the rules say so" {
  var program = program_of(shared_line())
  expect homes_sent("shutoff notice", program, job_on([], [0])) == [0, 1, 2, 3, 4]
  expect homes_sent("follow-up advice", program, job_on([], [0])) == [0, 1, 2, 3]

  program.rules.follow_up_everyone = true
  expect homes_sent("follow-up advice", program, job_on([], [0])) == [0, 1, 2, 3, 4]
}

test "a job that's done sends only advice, and a closed one sends nothing" {
  program = program_of(shared_line())
  expect notices_for(program, Job { ..job_on([2]), status: :done }) == [:follow_up(HomeId(0))]
  expect notices_for(program, Job { ..job_on([2]), status: :closed }).is_empty()
}

test "each notice follows its own rule" {
  program = program_of(shared_line())
  job = job_on([2])
  expect notices_for(program, job).map(it => "{it.timing(program, job).date} {it.title()}") == [
    "2027-01-29 consent form",
    "2027-03-01 shutoff notice",
    "2027-03-12 door hanger",
    "2027-03-17 follow-up advice",
  ]
}

test "just the homes below a cut are warned, once each" (
  sketch: Sketch,
  replaces: List<SectionNumber>,
  cuts: List<SectionNumber>,
) {
  records = sketch.inventory()
  var expected = List<Int>()
  for id: HomeId, _ in records.homes {
    if slow_feeders(records, id).any(it => replaces.has(Int(it)) or cuts.has(Int(it))) {
      expected.push(Int(id))
    }
  }

  title = each("shutoff notice", "door hanger")
  expect homes_sent(title, program_of(records), job_on(replaces, cuts)) == expected
}

test "a landlord gets one letter for all their homes, if the rules say so" {
  var program = program_of(shared_line())
  expect not notices_for(program, job_on([1])).any(notice => notice is :landlord(_, _))

  program.rules.tell_landlords = true
  expect notices_for(program, job_on([1])).filter(notice => notice is :landlord(_, _))
    == [:landlord(OwnerId(2), [HomeId(2), HomeId(3)])]
}

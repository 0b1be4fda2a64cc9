import ./samples { job_on, owner_ids, shared_line }

fn asked_of(forms: Forms, owner: Int) -> List<Permission> {
  forms.get(OwnerId(owner))?.keys() else []
}

test "an owner of several pipes gets one form that lists them all" {
  forms = forms_for(Network(shared_line()), job_on([1, 2]))
  expect forms.keys() == owner_ids([0, 1])
  expect asked_of(forms, 0)
    == [:replace_pipe(SectionId(1)), :replace_pipe(SectionId(2)), :enter_home(HomeId(0))]
  expect asked_of(forms, 1) == [:replace_pipe(SectionId(1))]
}

test "the utility's own pipe needs nobody's consent" {
  expect forms_for(Network(shared_line()), job_on([], [0])).is_empty()
}

test "a cut needs the pipe's owner, but no entry to the home" {
  forms = forms_for(Network(shared_line()), job_on([], [4]))
  expect forms.keys() == owner_ids([2])
  expect asked_of(forms, 2) == [:cut_pipe(SectionId(4))]
}

test "a neighbor whose yard the pipe crosses is asked too" {
  var records = shared_line()
  records.sections[2].land_owners = owner_ids([3])
  expect asked_of(forms_for(Network(records), job_on([2])), 3) == [:dig_land(SectionId(2))]
}

test "the crew needs to enter a home even if the utility owns its pipe" {
  var records = shared_line()
  records.sections[4].owners = []
  expect asked_of(forms_for(Network(records), job_on([4])), 2)
    == [:enter_home(HomeId(2)), :enter_home(HomeId(3))]
}

// Works out whose permission a job needs, and for what.
import ./inventory { HomeId, Inventory, OwnerId, SectionId }
import ./jobs { Job }
import ./network { Network, feeds_home }

pub type Permission =
  | replace_pipe(SectionId)
  | cut_pipe(SectionId)
  | dig_land(SectionId)
  | enter_home(HomeId)

pub spec fn must_give(
  records: Inventory,
  job: Job,
  owner: OwnerId,
  permission: Permission,
) -> Bool {
  is_needed(records, job, permission) and is_giver(records, owner, permission)
}

spec fn is_needed(records: Inventory, job: Job, permission: Permission) -> Bool {
  match permission {
    :replace_pipe(id) => job.replaces.has(id)
    :cut_pipe(id) => job.only_cuts.has(id)
    :dig_land(id) => job.replaces.has(id) or job.only_cuts.has(id)
    :enter_home(id) => any pipe in job.replaces { feeds_home(records, pipe, id) }
  }
}

spec fn is_giver(records: Inventory, owner: OwnerId, permission: Permission) -> Bool {
  match permission {
    :replace_pipe(id) | :cut_pipe(id) =>
      records.sections.get(Int(id)) is some(pipe) and pipe.owners.has(owner)
    :dig_land(id) => records.sections.get(Int(id)) is some(pipe) and pipe.land_owners.has(owner)
    :enter_home(id) => records.homes.get(Int(id)) is some(home) and home.owners.has(owner)
  }
}

// One form for each owner, which lists what's asked of them.
pub type Forms = Map<OwnerId, Set<Permission>>

pub spec fn asks(forms: Forms, owner: OwnerId, permission: Permission) -> Bool {
  forms.get(owner) is some(form) and form.has(permission)
}

pub spec fn none_is_blank(forms: Forms) -> Bool {
  every _, form in forms { form.size > 0 }
}

fn permissions_needed(pipes: Network, job: Job) -> List<Permission> {
  claim every permission: Permission {
    result.has(permission) == is_needed(pipes.inventory, job, permission)
  }

  job.replaces.map(id => Permission.replace_pipe(id))
    + job.only_cuts.map(id => Permission.cut_pipe(id))
    + job.cuts().map(id => Permission.dig_land(id))
    + job.replaces.flat_map(id => pipes.homes_on(id)).map(id => Permission.enter_home(id))
}

fn givers(records: Inventory, permission: Permission) -> [OwnerId] {
  claim every owner: OwnerId { result.has(owner) == is_giver(records, owner, permission) }

  match permission {
    :replace_pipe(id) | :cut_pipe(id) => records.sections[id].owners
    :dig_land(id) => records.sections[id].land_owners
    :enter_home(id) => records.homes[id].owners
  }
}

fn add_to_forms(edit forms: Forms, owners: [OwnerId], wanted: Permission) {
  claim every owner: OwnerId, permission: Permission {
    asks(forms, owner, permission)
      == (asks(old forms, owner, permission) or (permission == wanted and owners.has(owner)))
  }

  claim if none_is_blank(old forms) { none_is_blank(forms) }

  for at, giver in owners {
    invariant every owner: OwnerId, permission: Permission {
      asks(forms, owner, permission)
        == (asks(old forms, owner, permission)
          or (permission == wanted and owners[..at].has(owner)))
    }

    forms.get_or_insert(giver, Set()).add(wanted)
  }
}

pub fn forms_for(pipes: Network, job: Job) -> Forms {
  claim every owner: OwnerId, permission: Permission {
    asks(result, owner, permission) == must_give(pipes.inventory, job, owner, permission)
  }

  claim none_is_blank(result)

  needed = permissions_needed(pipes, job)
  var forms: Forms = Map()
  for at, wanted in needed {
    invariant every owner: OwnerId, permission: Permission {
      asks(forms, owner, permission)
        == (needed[..at].has(permission) and is_giver(pipes.inventory, owner, permission))
    }

    add_to_forms(edit forms, givers(pipes.inventory, wanted), wanted)
  }

  forms
}

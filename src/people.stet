// What scientists and admins do to other people's accounts. Each can change those of a lower rank,
// and admins can also demote or disable each other. Nobody can change their own, so an admin is
// always left.
//
// Nothing here sets a password or an address, since whoever can do that can sign in as anyone, and
// read what's private to them. People choose their own passwords, by a link that's mailed to them.
import calls { Seen }
import fields
import server/backend { After, Staff, Tx }
import server/members
import server/password_reset
import ./access
import ./account
import ./account { UserName }
import ./account_mail
import ./roles
import ./roles { Role }
import ./state { database, State }

// If the role went to whoever joined first, a stranger could take over a new server. If no admin
// can sign in, a new ADMIN_EMAIL adds another, who can then disable the old ones.
pub fn add_first_admin() {
  members.add_admin_from_env_with(
    "ADMIN_EMAIL",
    "ADMIN_PASSWORD",
    database,
    Role.admin.rank(),
    (draft, admin) => { draft.state.names.insert(admin.id, "Admin") },
  )
}

pub data Person {
  key id: Text,
  name: Text,
  email: Text,
  role: Role,
  is_invited: Bool,
  is_disabled: Bool,
  may_change: Bool,
  times_enabled: Int,
  discardable_count: Int,  // how many of their surveys the caller may discard
}

pub Person is fields.Fields

export query list(staff: Staff) -> List<Person> {
  db = database.state()
  database.members().list().items.map(member => {
    may_change = access.may_change_account(staff.id, staff.role, member)
    Person {
      id: member.id,
      name: account.name_of(db, member.id),
      email: member.name,
      role: roles.with_rank(member.role),
      is_invited: member.invited,
      is_disabled: member.disabled,
      may_change,
      times_enabled: times_enabled(db, member.id),
      discardable_count: if may_change and member.disabled {
        db.surveys.count_by(it => it.unaccepted, member.id)
      } else {
        0
      },
    }
  })
}

// The address of a survey's volunteer, or none if the survey has gone. It isn't part of a
// FullSurvey, since volunteers are sent those, and downloads are made of them.
export query volunteer_address(_: Staff, survey_id: Text) -> Text? {
  stored = try database.state().surveys.get(survey_id)
  database.members().get(stored.owner)?.name
}

fn times_enabled(db: State, id: Str) -> Int { db.times_enabled.get(id) else 0 }

// Adds a member, and mails them a link. Until they've used it, inviting them again sends a new one.
// Checking the mail settings needs a port, which a transaction can't use. So this returns `After`,
// and Invitation's `save` is the transaction.
export mutation invite(_: Staff, name: UserName, email: Text, role: Role) -> After<Invitation, ()> {
  account_mail.check_can_send()
  After(Invitation { name, email, role })
}

data Invitation { name: UserName, email: Text, role: Role }

Invitation is backend.Change {
  fn save(self, staff: Staff, edit db: State, edit tx: Tx) {
    if @role is not :volunteer { roles.check_at_least(staff.role, :admin) }
    member = password_reset.invite(edit tx, @email, members.as_staff(staff), database)
    members.set_role(edit tx, member.id, @role.rank(), members.as_staff(staff), database)
    db.names.put(member.id, @name)
  }
}

// Removes someone who hasn't accepted, which ends their link and frees their address.
export mutation withdraw(staff: Staff, edit db: State, edit tx: Tx, id: Text) {
  members.withdraw_invitation(edit tx, id, members.as_staff(staff), database)
  db.names.remove(id)
  db.times_enabled.remove(id)
}

export mutation set_role(staff: Staff, edit _db: State, edit tx: Tx, id: Text, role: Role) {
  roles.check_at_least(staff.role, :admin)
  members.set_role(edit tx, id, role.rank(), members.as_staff(staff), database)
}

// For someone who has left. They're signed out and can't sign in, and their rows stay.
export mutation set_disabled(
  staff: Staff,
  edit db: State,
  edit tx: Tx,
  id: Text,
  is_disabled: Bool,
) {
  claim identical(db.surveys, (old db).surveys)

  if is_disabled {
    members.disable(edit tx, id, members.as_staff(staff), database)
  } else {
    members.enable(edit tx, id, members.as_staff(staff), database)
    db.times_enabled.put(id, times_enabled(db, id) + 1)
  }
}

// An account as someone saw it. This leaves out the number of its surveys, since one that's
// accepted meanwhile just stays.
pub data DisabledAccount { key id: Text, times_enabled: Int }

// Discards all of a disabled account's surveys that aren't accepted.
export mutation discard_surveys(
  staff: Staff,
  edit db: State,
  edit tx: Tx,
  seen: Seen<DisabledAccount>,
) {
  claim if succeeds {
    (old tx).members.get(seen.value.id)?.disabled == true
      and seen.value.times_enabled == ((old db).times_enabled.row(seen.value.id) else 0)
  }

  claim if succeeds {
    every survey_id: Text {
      was = access.saved(old db, survey_id)
      is_discarded = was?.volunteer_id == seen.value.id and was?.survey.stage != :accepted
      access.saved(db, survey_id) == if is_discarded { none } else { was }
    }
  }

  claim identical(db.lines, (old db).lines) and identical(db.names, (old db).names)

  id = seen.value.id
  survey_ids = access.surveys_to_discard(db, staff, tx, id)
  seen.check_unchanged(
    DisabledAccount { id, times_enabled: times_enabled(db, id) },
    message: "This account has been enabled since you were asked, so nothing was discarded.",
  )
  for done, survey_id in survey_ids {
    invariant every other: Text {
      db.surveys.row(other)
        == if survey_ids[..done].has(other) { none } else { (old db).surveys.row(other) }
    }

    db.surveys.remove(survey_id)
  }
}

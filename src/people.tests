import tasks
import test_tabs { css }
import server/scenarios { TestClient, anonymous, becomes_true, checkpoint, kill, start, wait }
import ./account { joined, mailed_code, signed_in }
import ./main { play }
import ./people
import ./reset
import ./roles { Role }
import ./families

// Returns someone whom the admin has invited, and their account's id. Their address is made from
// `name`, even if they're `shown_as` another.
pub fn invited(
  name: Str,
  role: Role = :member,
  family_id: Text? = none,
  shown_as: Str? = none,
) -> (TestClient, Text) {
  (admin, since, email) = (signed_in("admin"), checkpoint(), "{name.lower_ascii()}@example.com")
  admin.send(Server.people.invite(shown_as else name, email, role, family_id))
  anonymous().send(Server.reset.set_password(mailed_code(name, since), "a-password"))
  (signed_in(name), id_of(admin, name))
}

pub fn id_of(staff: TestClient, name: Str) -> Text {
  everyone = staff.send(Server.people.list())
  copy (everyone.first_where(it => it.email == "{name.lower_ascii()}@example.com")
    else panic("not listed")).id
}

test "an admin invites someone as a mediator, demotes them, and disables them"
    with scenarios, test_tabs {
  play(() => {
    (office, since) = (signed_in("admin").open_tab("/families/people"), checkpoint())
    office.click("Invite someone")
    office.type("Their name", "ann")
    office.type("Their email", "ann@example.com")
    office.type("Their role", "mediator")
    office.click("Invite")
    anonymous().send(Server.reset.set_password(mailed_code("ann", since), "a-password"))

    ann = signed_in("ann")
    expect ann.send(Server.people.list()).size == 2
    office.click("Change ann@example.com")
    office.click("Change role to Family member")
    expect ann.send(Server.people.list()) fails e and e.kind is :forbidden
    office.click("Change ann@example.com")
    office.click("Disable")
    expect ann.send(Server.people.list()) fails e and e.kind is :signed_out
  })
}

test "mediators can't give a role, or change their equals or an admin" with scenarios {
  play(() => {
    ((ann, _), _) = (invited("ann", :mediator), invited("bo", :mediator))
    inviting = Server.people.invite("cy", "cy@example.com", :mediator)
    expect ann.send(inviting) fails e and e.kind is :forbidden
    for person in ann.send(Server.people.list()) {
      expect ann.send(Server.people.set_disabled(person.id, true)) fails e and e.kind is :forbidden
    }
  })
}

test "an admin can disable another, even the first, but not themselves" with scenarios {
  play(() => {
    ((ann, ann_id), first) = (invited("ann", :admin), signed_in("admin"))
    ann.send(Server.people.set_disabled(id_of(ann, "admin"), true))
    expect first.send(Server.people.list()) fails e and e.kind is :signed_out
    expect ann.send(Server.people.set_disabled(ann_id, true)) fails e and e.kind is :forbidden
  })
}

test "a newcomer sees nothing until a mediator places them in a family" with scenarios, test_tabs {
  play(() => {
    (admin, ann) = (signed_in("admin"), joined("ann"))
    hanna = admin.send(Server.families.add("Hanna", :sorting))
    (office, home) = (admin.open_tab("/families/people"), ann.open_tab("/"))
    expect home.has_text(css("main"), "ask the mediator to place you")
    expect ann.send(Server.families.list()) fails e and e.kind is :forbidden
    placing = Server.people.place(id_of(admin, "ann"), Edit.of(none, some(hanna)))
    expect ann.send(placing) fails e and e.kind is :forbidden

    office.click("Change ann@example.com")
    office.click("Choose their family")
    office.type("Their family", "Hanna (Sorting)")
    office.click("Save")
    expect office.texts(css("tbody tr"))
      == ["Admin #1 admin@example.com Admin", "ann #2 ann@example.com Hanna"]
    expect becomes_true(5s, () => home.texts(css(".me small")) == ["Hanna"])
    expect ann.send(Server.families.list())[0].members == [NameTag { number: 2, name: "ann" }]
  })
}

test "nobody is both a mediator and in a family" with scenarios {
  play(() => {
    admin = signed_in("admin")
    hanna = admin.send(Server.families.add("Hanna", :sorting))
    ((_, member), (_, mediator)) = (invited("ann", family_id: hanna), invited("bo", :mediator))
    refusal = "A mediator can't also be in a family."
    expect admin.send(Server.people.set_role(member, :mediator)) fails e and e.message == refusal
    placing = Server.people.place(mediator, Edit.of(none, some(hanna)))
    expect admin.send(placing) fails e and e.message == refusal
    inviting = Server.people.invite("cy", "cy@example.com", :mediator, hanna)
    expect admin.send(inviting) fails e and e.message == refusal
  })
}

fn has_no_mediator_in_a_family(admin: TestClient) -> Bool {
  admin.send(Server.people.list()).all(it => it.role is :member or it.family_id is none)
}

test "inviting someone again doesn't leave them both a mediator and in a family" with scenarios {
  play(() => {
    admin = signed_in("admin")
    hanna = admin.send(Server.families.add("Hanna", :sorting))
    as_member = Server.people.invite("ann", "ann@example.com", :member, hanna)
    as_mediator = Server.people.invite("ann", "ann@example.com", :mediator)
    for call in [copy as_member, as_mediator, as_member] {
      admin.send(call)
      expect has_no_mediator_in_a_family(admin)
    }

    admin.send(Server.people.invite("ann", "ann@example.com", each(Role.mediator, :admin)))
    expect admin.send(Server.families.list())[0].members.is_empty()
  })
}

test "someone who is invited again stays in their family, unless another is chosen"
    with scenarios, test_tabs {
  play(() => {
    admin = signed_in("admin")
    _ = admin.send(Server.families.add("Hanna", :sorting))
    _ = admin.send(Server.families.add("Girgis", :washing))
    office = admin.open_tab("/families/people")
    for (choice, family) in [
      ("Girgis (Washing)", "Girgis"), ("No family", "Girgis"), ("Hanna (Sorting)", "Hanna"),
    ] {
      office.click("Invite someone")
      office.type("Their name", "ann")
      office.type("Their email", "ann@example.com")
      office.type("Their family", choice)
      office.click("Invite")
      expect office.texts(css("tbody tr"))[1..] == ["ann #2 Invited ann@example.com {family}"]
    }
  })
}

test "ADMIN_EMAIL doesn't make a mediator of someone in a family" with scenarios {
  play(() => {
    admin = signed_in("admin")
    hanna = admin.send(Server.families.add("Hanna", :sorting))
    _ = invited("ann", family_id: hanna)
    admin.send(Server.people.invite("bo", "bo@example.com", :member, hanna))
    kill()
    start(["ADMIN_EMAIL={each("ann", "bo")}@example.com"])
    expect has_no_mediator_in_a_family(admin)
  })
}

test "if someone is placed and promoted at once, only one of the two happens" with scenarios {
  delays = [each(0ms, 1ms, 50ms), each(0ms, 1ms, 50ms)]
  play(() => {
    (admin, (_, ann)) = (signed_in("admin"), invited("ann"))
    hanna = admin.send(Server.families.add("Hanna", :sorting))
    statuses = simulate(only: [], () => tasks.map_index(2, i => {
      wait(delays[i])
      if i == 0 {
        return admin.post_call(Server.people.set_role(ann, :mediator)).status()
      }

      admin.post_call(Server.people.place(ann, Edit.of(none, some(hanna)))).status()
    }))

    expect statuses.sorted() == [200, 400] and has_no_mediator_in_a_family(admin)
  })
}

// With only three addresses, steps often meet an account that an earlier one made.
type Address = ann | bo | cy

type AccountStep =
  | invite(Address)
  | withdraw(Address)
  | join(Address)
  | add_admin(Address)
  | restart

type AccountSteps = List<AccountStep> where it.size <= 8

// Everyone is called Admin, as the admins that the server adds are. A step may be refused.
fn take_step(admin: TestClient, step: AccountStep) {
  everyone = admin.send(Server.people.list())
  match step {
    :invite(who) => expect admin.post_call(
      Server.people.invite("Admin", "{who.name}@example.com", :member)
    ).status() < 500
    :withdraw(who) => {
      person = everyone.first_where(it => it.email == "{who.name}@example.com") else return
      expect admin.post_call(Server.people.withdraw(person.id)).status() < 500
    }
    :join(who) => {
      email: Text = "{who.name}.joined@example.com"
      if everyone.all(it => it.email != email) {
        _ = joined("{who.name}.joined", shown_as: "Admin")
      }
    }
    :add_admin(who) => {
      kill()
      start(["ADMIN_EMAIL={who.name}@example.com"])
    }
    :restart => {
      kill()
      start([])
    }
  }
}

test "however accounts come and go, each reads the same for good, and like no other ever has" (
  steps: AccountSteps,
) with scenarios, test_tabs {
  set_time_limit(2m)
  play(() => {
    admin = signed_in("admin")
    var labels = Map<Text, Text>()
    for step in steps {
      take_step(admin, step)
      tab = admin.open_tab("/families/people")
      (names, emails) =
        (tab.texts(css("tbody tr > :nth-child(1)")), tab.texts(css("tbody tr > :nth-child(2)")))
      for person in admin.send(Server.people.list()) {
        label = names[emails.find(person.email) else panic("not listed")].replace(" Invited", "")
        expect labels.get_or_insert(person.id, label) == label
      }

      expect Set.of(labels.values()).size == labels.size
      tab.close()
    }
  })
}

test "a member who opens the mediator's screen is refused in Arabic" with scenarios, test_tabs {
  play(() => {
    tab = joined("ann").open_tab("/families/people?lang=ar")
    expect tab.texts(css("h1")) == ["ليس مسموحًا لك بذلك."]
  })
}

const arabic_catalog: Str = embed "../site/catalogs/ar.json"

// `stet build` doesn't list all of the library's refusals for translation.
test "each way that a change to an account is refused has its Arabic" with scenarios {
  play(() => {
    (admin, (mediator, _), (member, member_id)) =
      (signed_in("admin"), invited("ann", :mediator), invited("bo"))
    var refusals = List<Text>()
    for client in [copy admin, mediator, member, anonymous()] {
      for id in [id_of(admin, "admin"), copy member_id, "gone"] {
        for call in [
          Server.people.withdraw(id),
          Server.people.set_role(id, :member),
          Server.people.set_disabled(id, false),
        ] {
          client.send(call) catch e { refusals.push(e.message) }
        }
      }

      for email in ["bo@example.com", "not..valid@example.com"] {
        client.send(Server.people.invite("Cy", email, :member)) catch e { refusals.push(e.message) }
      }
    }

    expect refusals.size > 30
    untranslated = Set.of(refusals.filter(it => not arabic_catalog.contains("\"text: {it}\"")))
    expect untranslated == Set()
  })
}

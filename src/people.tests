import test_tabs { css }
import server/scenarios { TestClient, anonymous, checkpoint, move_clock }
import ./account { mailed_code, signed_in }
import ./desk
import ./main { play }
import ./people
import ./reset
import ./roles { Role }

// Returns someone whom the steward has invited, and who has chosen a password and signed in.
pub fn invited(name: Str, role: Role = :member) -> TestClient {
  (steward, since) = (signed_in("steward"), checkpoint())
  steward.send(Server.people.invite(name, "{name}@example.com", role))
  anonymous().send(Server.reset.set_password(mailed_code(name, since), "a-password"))
  signed_in(name)
}

pub fn account_id(name: Str) -> Text {
  everyone = signed_in("steward").send(Server.people.list())
  copy (everyone.first_where(it => it.email == "{name}@example.com") else panic("not listed")).id
}

test "a steward invites someone as a visitor, demotes them, and disables them"
    with scenarios, test_tabs {
  play(() => {
    (office, since) = (signed_in("steward").open_tab("/account"), checkpoint())
    office.click("People")
    expect office.has_text(css(".alert"), "There's no pastoral visitor yet.")
    office.click("Invite someone")
    office.type("Their name", "ann")
    office.type("Their email", "ann@example.com")
    office.type("Their role", "Pastoral visitor")
    office.click("Invite")
    anonymous().send(Server.reset.set_password(mailed_code("ann", since), "a-password"))

    ann = signed_in("ann")
    expect ann.send(Server.people.list()).size == 2
    office.click("Manage ann")
    office.click("Make a member")
    office.click("Change their role")
    expect ann.send(Server.people.list()) fails e and e.kind is :forbidden
    office.click("Manage ann")
    office.click("Disable the account")
    expect ann.send(Server.people.list()) fails e and e.kind is :signed_out
  })
}

test "a visitor can't give a role, or change their equals or a steward" with scenarios {
  play(() => {
    (ann, _) = (invited("ann", :visitor), invited("bo", :visitor))
    inviting = Server.people.invite("cy", "cy@example.com", :visitor)
    expect ann.send(inviting) fails e and e.kind is :forbidden
    for person in ann.send(Server.people.list()) {
      expect ann.send(Server.people.set_disabled(person.id, true)) fails e and e.kind is :forbidden
    }
  })
}

test "a steward can disable another, even the first, but not themselves" with scenarios {
  play(() => {
    (ann, ann_id, first) = (invited("ann", :steward), account_id("ann"), signed_in("steward"))
    ann.send(Server.people.set_disabled(account_id("steward"), true))
    expect first.send(Server.people.list()) fails e and e.kind is :signed_out
    expect ann.send(Server.people.set_disabled(ann_id, true)) fails e and e.kind is :forbidden
  })
}

test "a steward can change a name, and a visitor can't" with scenarios, test_tabs {
  play(() => {
    vi = invited("vi", :visitor)
    expect vi.send(Server.people.rename(account_id("vi"), Edit.of("vi", "ann"))) fails e
      and e.kind is :forbidden
    office = signed_in("steward").open_tab("/people")
    office.click("Manage Chapel steward")
    office.click("Change the name")
    office.type("Their name", "Stu")
    office.click("Save")
    expect office.texts(css("tbody :is(td, th)")) == [
      "Stu", "steward@example.com", "Steward", "Joined", "",
      "vi", "vi@example.com", "Pastoral visitor", "Joined", "",
    ]
  })
}

test "a visitor can correct or withdraw an invitation, but can't rename someone who has joined"
    with scenarios {
  play(() => {
    (vi, ann) = (invited("vi", :visitor), invited("ann"))
    for name in ["Si", "Cy"] {
      vi.send(Server.people.invite(name, "cy@example.com", :member))
    }

    expect vi.send(Server.people.list()).count(it => it.name == "Cy") == 1
    vi.send(Server.people.withdraw(account_id("cy")))
    expect vi.send(Server.people.list()).size == 3

    expect vi.send(Server.people.invite("Bo", "ann@example.com", :member)) fails e
      and e.code == "taken"
    expect ann.send(Server.account.me()).name == "ann"
  })
}

test "the steward is still warned once the only visitor's invitation has expired"
    with scenarios, test_tabs {
  play(() => {
    steward = signed_in("steward")
    steward.send(Server.people.invite("vi", "vi@example.com", :visitor))
    move_clock(24h * 30)
    expect steward.open_tab("/people").count(css(".alert")) == 1
  })
}

test "the steward is warned exactly when nobody could open the visitor's desk"
    with scenarios, test_tabs {
  (role, has_accepted) = (each(Role.member, :visitor, :steward), each(true, false))
  is_disabled = each(true, false)
  play(() => {
    steward = signed_in("steward")
    if has_accepted {
      _ = invited("vi", role)
    } else {
      steward.send(Server.people.invite("vi", "vi@example.com", role))
    }

    if is_disabled {
      steward.send(Server.people.set_disabled(account_id("vi"), true))
    }

    login = anonymous().post_call(Server.account.sign_in("vi@example.com", "a-password"))
    can_visit =
      login.status() == 200 and signed_in("vi").post_call(Server.desk.count()).status() == 200
    expect steward.open_tab("/people").count(css(".alert")) == Int(not can_visit)
  })
}

fn can_sign_in(name: Str) -> Bool {
  anonymous().post_call(Server.account.sign_in("{name}@example.com", "a-password")).status() == 200
}

test "only a steward enables an account, whoever disabled it" with scenarios, test_tabs {
  is_by_the_steward = each(true, false)
  play(() => {
    (_, vi, steward) = (invited("ann"), invited("vi", :visitor), signed_in("steward"))
    tab = (if is_by_the_steward { steward } else { vi }).open_tab("/people")
    tab.click("Manage ann")
    tab.click("Disable the account")
    expect not vi.open_tab("/people").is_visible("Manage ann")
    expect vi.send(Server.people.set_disabled(account_id("ann"), false)) fails e
      and e.kind is :forbidden
    expect not can_sign_in("ann")

    office = steward.open_tab("/people")
    office.click("Manage ann")
    office.click("Enable the account")
    expect can_sign_in("ann")
  })
}

test "a visitor can't undo a disabling by withdrawing the invitation and sending another"
    with scenarios {
  play(() => {
    (vi, steward) = (invited("vi", :visitor), signed_in("steward"))
    inviting = Server.people.invite("cy", "cy@example.com", :member)
    vi.send(inviting)
    cy_id = account_id("cy")
    steward.send(Server.people.set_disabled(cy_id, true))
    expect vi.send(Server.people.withdraw(cy_id)) fails e and e.kind is :forbidden
    expect vi.send(inviting) fails e and e.code == "taken"
    steward.send(Server.people.withdraw(cy_id))
  })
}

// Coordinators invite, promote, demote, disable and enable each other at random. Who's in People,
// and which links work, has to be as NOTES.md says.
import random { Rng }
import server/scenarios { TestClient }
import ./helpers { accept, id_of, invited, send_invitation, signed_in }
import ./main { play }
import ./people
import ./roles { Role }

// `sender` is none once they've accepted, and `link` is the one that should work.
data Account { role: Role, is_disabled: Bool = false, sender: Text? = none, link: Text? = none }

fn Account.can_invite(self) -> Bool { @role is :coordinator and not @is_disabled }

type Office { accounts: Map<Text, Account>, links: List<Text> = [] }

const names: List<Text> = ["admin", "ann", "bo", "cy", "dev"]

fn Office.coordinators(self) -> List<Text> {
  names.filter(name => @accounts.get(name) is some(it) and it.can_invite() and it.sender is none)
}

fn Office.take_step(edit self, edit rng: Rng) {
  in_charge = @coordinators()
  (actor, name) = (copy in_charge[rng.below(in_charge.size)], names[rng.below(names.size)])
  if actor == name { return }
  (staff, role) =
    (signed_in(actor), [Role.collector, :outreach_worker, :coordinator, :coordinator][rng.below(4)])
  account = copy @accounts.get(name) else return @invite(staff, actor, name, role)
  id = id_of(staff, name)
  match rng.below(if account.sender is none { 2 } else { 6 }) {
    0 => {
      staff.send(Server.people.set_role(id, role))
      @accounts[name] = Account { ..account, role }
    }
    1 => {
      staff.send(Server.people.set_disabled(id, not account.is_disabled))
      @accounts[name] = Account { ..account, is_disabled: not account.is_disabled, link: none }
    }
    2 => {
      staff.send(Server.people.withdraw(id))
      _ = @accounts.swap_remove(name)
    }
    3 => {
      accept(account.link else return)
      @accounts[name] = Account { ..account, sender: none, link: none }
    }
    else => if not account.is_disabled { @invite(staff, actor, name, role) }
  }

  if @accounts.get(name)?.can_invite() == false {
    @accounts.retain((_, other) => other.sender != name)
  }
}

fn Office.invite(edit self, staff: TestClient, sender: Str, name: Str, role: Role) {
  link = send_invitation(staff, name, role)
  @accounts[name] = Account { role, sender: Text(sender), link: copy link }
  @links.push(link)
}

test "an invitation lasts just as long as its last sender stays a coordinator" (seed: u64)
    with scenarios {
  set_time_limit(5m)
  play(() => {
    _ = invited("ann", :coordinator)
    var office = Office {
      accounts: Map.of(names[..2], name => (copy name, Account { role: :coordinator })),
    }

    var rng = random.new(seed)
    for _ in 0..25 {
      office.take_step(edit rng)
      listed = signed_in(office.coordinators()[0]).send(Server.people.list())
      expect listed.size == office.accounts.size
      for person in listed {
        account =
          office.accounts.get(person.email.cut('@').0) else panic("they shouldn't be listed")
        expect (person.role, person.is_disabled, person.is_invited)
          == (account.role, account.is_disabled, account.sender is not none)
      }
    }

    for link in office.links {
      if office.accounts.any((_, it) => it.link == link) {
        accept(link)
      } else {
        expect accept(link) fails _
      }
    }
  })
}

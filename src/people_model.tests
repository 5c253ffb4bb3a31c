// Takes a few people through generated invitations, roles and departures, and compares the server
// with a plain model of who is listed and which links work.
import server/scenarios { kill, start }
import ./account { signed_in }
import ./invitations { accept, link_from }
import ./main { play }
import ./people { id_of }
import ./roles { Role }

type Who = head | ann | bo | cy | di
type Act = invite(Role) | give(Role) | disable | enable | cancel

// `by` picks one of those who could do it, so that few steps are wasted.
type Step = manage(who: Who, act: Act, by: u8) | accept(Who) | restart
type Steps = List<Step> where it.size <= 12

// `sender` is none once they've accepted. `link` is the only one of theirs that should work.
data Account { role: Role, sender: Who? = none, link: Text? = none, is_disabled: Bool = false }
data Model { accounts: Map<Who, Account> = Map(), links: List<Text> = [] }

table could_send(sender: Role, invited: Role) -> Bool {
  :head    | _        => true
  :teacher | :student => true
  _        | _        => false
}

// Nobody manages the first head teacher, who is needed to read the list.
fn Model.allows(self, by: Who, who: Who, act: Act) -> Bool {
  actor = @accounts.get(by) else return false
  if who is :head or who == by or actor.is_disabled or actor.sender is not none { return false }
  target = @accounts.get(who) else return act is :invite(role) and could_send(actor.role, role)
  could_send(actor.role, target.role) and match act {
    :invite(role) =>
      could_send(actor.role, role) and target.sender is not none and not target.is_disabled
    :give(_) => actor.role is :head
    :disable | :enable => true
    :cancel => target.sender is not none
  }
}

fn Model.manage(edit self, by: Who, who: Who, act: Act) {
  client = signed_in(by.name)
  if act is :invite(role) {
    link = link_from(client, who.name, role: role)
    @links.push(link)
    @accounts[who] = Account { role, sender: by, link }
    return
  }

  (id, size_before) = (id_of(client, who.name), @accounts.size)
  match act {
    :give(role) => {
      if @accounts[who].sender is not none and @accounts[who].role != role {
        @accounts[who].sender = by
      }

      @accounts[who].role = role
      @accounts.retain((_, it) => it.sender != who or could_send(role, it.role))
      expect client.send(Server.people.set_role(id, role)) == size_before - @accounts.size
    }
    :disable => {
      @accounts[who] = Account { ..@accounts[who], is_disabled: true, link: none }
      @accounts.retain((_, it) => it.sender != who)
      expect client.send(Server.people.set_disabled(id, true)) == size_before - @accounts.size
    }
    :enable => {
      @accounts[who].is_disabled = false
      expect client.send(Server.people.set_disabled(id, false)) == 0
    }
    else => {
      _ = @accounts.swap_remove(who)
      client.send(Server.people.withdraw(id))
    }
  }
}

fn Model.try_link(edit self, link: Str) {
  holder = Who.all.first_where(who => @accounts.get(who)?.link == link)
  expect accept(link) == (holder is not none)
  if holder is some(who) { @accounts[who] = Account { role: @accounts[who].role } }
}

fn Model.take_step(edit self, step: Step) {
  match step {
    :manage(who, act, by) => {
      able = Who.all.filter(it => @allows(it, who, act))
      if not able.is_empty() { @manage(able[Int(by) % able.size], who, act) }
    }
    :accept(who) => if copy @accounts.get(who)?.link is some(link) { @try_link(link) }
    :restart => {
      kill()
      start([])
    }
  }

  listed = signed_in("head").send(Server.people.list())
  expect Set.of(listed.map(it => (it.email, it.role, it.is_invited, it.is_disabled)))
    == Set.of(@accounts.map((who, it) => {
      ("{who.name}@example.com", it.role, it.sender is not none, it.is_disabled)
    }))
}

test "a link only works while its sender could still send it" (steps: Steps) with scenarios {
  set_time_limit(5m)
  play(() => {
    // It begins with invitations waiting, which random steps would seldom reach.
    var model = Model {}
    model.accounts[Who.head] = Account { role: :head }
    model.manage(:head, :ann, :invite(:head))
    model.manage(:head, :bo, :invite(:teacher))
    for who in [Who.ann, Who.bo] { model.take_step(:accept(who)) }
    model.manage(:ann, :cy, :invite(:head))
    model.manage(:bo, :di, :invite(:student))

    for step in steps { model.take_step(step) }
    for link in copy model.links { model.try_link(link) }
  })
}

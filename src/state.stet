// What the server saves, and the rules that it follows. Rows are held in memory, and each change is
// synced to a log on disk before the reply is sent.
import server/members
import server/private_rows { Private }
import server/saved_state
import server/store
import ../share/guest { email_key }
import ../share/plan { Plan }
import ./plan_rules
import ./roles { Role }

// A form shows the message that follows each `where`.
pub type UserName = Text
  where not it.is_blank() and it.char_count() <= 100, "Enter a name of up to 100 characters."

pub data PlanIndexes { planner: store.Index<Text>, guest_email: store.Index<Text> }

pub PlanIndexes is store.Indexes<Text, Private<Plan>> {
  fn add_keys(edit self, _id: Text, stored: Private<Plan>) {
    claim every key: Text {
      @planner.has(key) == ((old @planner).has(key) or key == stored.owner)
    }

    claim every key: Text {
      @guest_email.has(key)
        == ((old @guest_email).has(key) or lists_address(stored.read_for_index(@guest_email), key))
    }

    @planner.add(stored.owner)
    addresses = stored.read_for_index(@guest_email).guests.map(it => email_key(it.contact.email))
    for address in addresses {
      if not address.is_empty() { @guest_email.add(address) }
    }
  }
}

pub spec fn lists_address(plan: Plan, key: Str) -> Bool {
  not key.is_empty() and any it in plan.guests { email_key(it.contact.email) == key }
}

pub type State {
  // By user id. Show these to others, and not email addresses.
  pub names: store.Table<Text, UserName> = store.Table(),

  // By user id. This is the address that the account was confirmed with, as `email_key` gives it.
  pub emails: store.Table<Text, Text> = store.Table(),

  // By the weekend's id. A plan's owner is its planner, and queries open one through access.stet.
  pub plans: store.Table<Text, Private<Plan>, store.InMemory, PlanIndexes> = store.Table(),

  // By weekend and user. These are the things that a guest has ticked, as `name_key` gives them.
  pub packed: store.Table<(Text, Text), List<Text>> = store.Table(),
}

pub State is store.Tables

// How a claim reads a saved plan. Code can't call this.
pub spec fn State.saved_plan(self, id: Str) -> Plan? {
  stored = try @plans.row(id)
  stored.read(private_rows.read_as(stored.owner))
}

pub const database = saved_state.Database<State>.new()

// Users sign in with an email address that they've shown is theirs. Their session is in a cookie.
pub const store_options: saved_state.Options = saved_state.Options {
  members: members.Options {
    token_transport: :cookie,
    names: :confirmed_emails,
    // So that an admin who leaves can be removed by another. Any admin can then demote or disable
    // the rest.
    top_role: Role.admin.rank(),
  },
}

pub State is saved_state.Stored {
  keeps_members = true
  keeps_jobs = true
  staff_role = Role.staff.rank()  // The lowest rank for an export that takes `Staff`.

  // This runs after every change, whichever mutation, job or sign-up made it. If a rule is broken,
  // nothing is saved.
  fn rules(before: State, after: State, edit tx: saved_state.Tx) {
    State { names, emails, plans, packed } = after

    only_own_name = names.all_changes(before.names, (member_id, _, _) => member_id == tx.user_id)
    tx.guard_rule(
      "only staff can set someone else's name",
      only_own_name or tx.role >= Role.staff.rank(),
    )

    // An address decides whose itinerary an account can read.
    emails_are_fixed =
      emails.all_changes(before.emails, (_, was, now) => was is none or now is none or was == now)
    tx.guard_rule("an account's email address never changes", emails_are_fixed)

    only_own_plans = plans.all_old_rows(before.plans, stored => stored.owner == tx.user_id)
      and plans.all_new_values(before.plans, stored => stored.owner, id => id == tx.user_id)
    kept_own_plans = tx.keeps_rule("only its planner can change a plan", only_own_plans)
    proved require kept_own_plans

    only_own_ticks = packed.all_changes(
      before.packed,
      (key, _, ticks) => key.1 == tx.user_id or (ticks is none and not plans.has(key.0)),
    )
    tx.guard_rule(
      "only a guest can change their ticks, until the weekend is deleted",
      only_own_ticks,
    )

    one_reveal = all_plan_changes(before, after, (was, plan) => {
      old_plan = was else return true
      plan_rules.reveals_one_at_most(old_plan, plan)
    })

    kept_one_reveal =
      tx.keeps_rule("a reveal opens one surprise, and does nothing else", one_reveal)
    proved require kept_one_reveal

    saved_at = tx.now
    true_times = all_plan_changes(before, after, (was, plan) => {
      old_plan = was else return plan_rules.has_true_times([], plan.events, saved_at)
      plan_rules.has_true_times(old_plan.events, plan.events, saved_at)
    })

    kept_true_times = tx.keeps_rule("an event's time is when a change to it was saved", true_times)
    proved require kept_true_times
  }

  // These hold of every saved plan, and a release tests them on the plans that it starts with.
  fn invariants(before: State, after: State, edit checks: saved_state.Checks) {
    covers_work = all_changed_plans(before, after, plan_rules.covers_work)
    kept_covers = checks.keeps_rule("every cover story works", covers_work)
    proved require kept_covers

    escorts_are_allowed = all_changed_plans(before, after, plan_rules.escorts_are_allowed)
    kept_escorts =
      checks.keeps_rule("an escort is in on the surprise, and has one cover", escorts_are_allowed)
    proved require kept_escorts

    remembers = all_changed_plans(before, after, plan_rules.remembers_readers)
    checks.guard_rule("an event is kept from its readers, and not from its guests", remembers)

    no_ticks_left = after.plans.all_changes(
      before.plans,
      (id, _, row) => row is not none or after.packed.count_under(id) == 0,
    )
    checks.guard_rule("a deleted weekend leaves no ticks behind", no_ticks_left)

    is_consistent = all_changed_plans(before, after, plan_rules.is_consistent)
    checks.guard_rule("a plan's events, places and guests agree", is_consistent)
  }
}

// These two look inside anyone's plan. The claim on `read_as` in main.stet lets only `rules` and
// `invariants` call them, so don't add them to its list.

// Tests each plan that was added or edited.
fn all_changed_plans(before: State, after: State, is_fine: fn(Plan) -> Bool) -> Bool {
  after.plans.all_changes(before.plans, (_, _, row) => {
    stored = row else return true
    stored.read(private_rows.read_as(stored.owner)) is some(plan) and is_fine(plan)
  })
}

// The same, but each comes after the plan that it replaced, which is none for a new one.
fn all_plan_changes(before: State, after: State, is_fine: fn(read Plan?, Plan) -> Bool) -> Bool {
  after.plans.all_changes(before.plans, (_, old_row, new_row) => {
    stored = new_row else return true
    reader = private_rows.read_as(stored.owner)
    plan = stored.read(reader) else return false
    was = old_row else return is_fine(none, plan)
    was.read(reader) is some(old_plan) and is_fine(old_plan, plan)
  })
}

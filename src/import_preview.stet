// What an import would do to each reader's time, before the blogger confirms it.
import server/backend { Now, Staff, User }
import server/members { Members }
import ../share/import_limits { Encoding }
import ../share/piece { Piece }
import ../share/standing { Standing }
import ../share/standing_rules { days_used, is_standing }
import ../share/timeline { Timeline }
import ./access
import ./account
import ./import_plan { Buyer, Plan }
import ./sales_file
import ./sales_file { Problem }
import ./saved_rows { are_pieces_of, breaks_of }
import ./state { database, State }

// `used` is how many of the new days count as used at once.
pub data Effect { before: Standing, after: Standing, used: Int }

// A reader who gains a piece.
pub data Gain { buyer: Buyer, name: Text, email: Text, effect: Effect }

pub data Proposal { plan: Plan, skipped: Int, gains: List<Gain> }
pub type Preview = blocked(List<Problem>) | ready(Proposal)

export query of_file(staff: Staff, now: Now, file: Text, encoding: Encoding = :utf8) -> Preview {
  sheet = sales_file.read(file, encoding: encoding)
  (user, accounts, db) = (User.of_staff(staff), database.members(), database.state())
  match import_plan.judge(db, user, accounts, sheet, db.today(now)) {
    :blocked(problems) => :blocked(problems)
    :ready(plan) => :ready(Proposal {
      plan,
      skipped: sheet.rows.size - plan.sales.size,
      gains: gains_of(db, user, accounts, plan),
    })
  }
}

fn gains_of(db: State, user: User, accounts: Members, plan: Plan) -> List<Gain> {
  claim if succeeds {
    (every gain in result { is_right(db, plan, gain.buyer, gain.effect) })
      and every sale in plan.sales {
        any gain in result { gain.buyer == sale.buyer }
      }
  }

  var gains = List<Gain>()
  for buyer in Set.of(plan.sales.map(sale => sale.buyer)) {
    (name, email): (Text, Text) = match buyer {
      :account(id) =>
        (account.name_of(db, id), accounts.get(id)?.name else panic("it was found there"))
      :newcomer(position) => (plan.newcomers[position].name, plan.newcomers[position].email)
    }

    gains.push(Gain { buyer, name, email, effect: effect_on(db, user, plan, buyer) })
  }

  gains
}

fn effect_on(db: State, user: User, plan: Plan, buyer: Buyer) -> Effect {
  claim if succeeds { is_right(db, plan, buyer, result) }

  had: List<Piece> = if buyer is :account(id) { access.pieces_of(db, user, id) } else { [] }
  gained = plan.sales.filter(sale => sale.buyer == buyer).map(sale => sale.grant.piece(plan.today))
  (before, after) = (Timeline(had, db.all_breaks()), Timeline(had + gained, db.all_breaks()))
  var used = 0
  for position in had.size..after.pieces.size {
    invariant used == range_list(had.size, position)
      .sum(i => days_used(after.pieces, after.breaks, i, plan.today))

    used += after.tally(position, plan.today).used
  }

  Effect {
    before: standing.standing(before, plan.today),
    after: standing.standing(after, plan.today),
    used,
  }
}

// The figures are for all of the reader's pieces and all of the breaks, without and then with all
// of their new pieces, in order.
spec fn is_right(db: State, plan: Plan, buyer: Buyer, effect: Effect) -> Bool {
  (breaks, today) = (breaks_of(db), plan.today)
  gained = plan.sales.filter(sale => sale.buyer == buyer).map(sale => sale.grant.piece(today))
  any had: List<Piece> {
    any has: List<Piece> {
      (if buyer is :account(id) { are_pieces_of(db, id, had) } else { had.is_empty() })
        and has == had + gained
        and is_standing(had, breaks, today, effect.before)
        and is_standing(has, breaks, today, effect.after)
        and effect.used == range_list(had.size, has.size).sum(i => days_used(has, breaks, i, today))
    }
  }
}

// Bars in the Vault: an HTTP service that fills gold withdrawals with whole bars. Any number of
// copies can share the database. NOTES.md lists the rules that must always hold.

import cores
import keys
import settings
import system
import server/config
import server/db { Db, Tx }
import server/http
import ./access { Bearer }
import ./accounts
import ./bars
import ./books
import ./compartments
import ./completion
import ./confirmations
import ./corrections
import ./database
import ./depositors
import ./deposits
import ./disputes
import ./handovers
import ./moves
import ./picking
import ./reports
import ./retests
import ./selection
import ./statements
import ./transfers
import ./withdrawals

// ## Rules for every route, including any that's added later

// Seals change only when a move is completed. So do the bars and the depositors' balances, apart
// from a retest's new figures.
claim never uses access.Turn.seals except [completion.complete]
claim never uses access.Turn.holdings except [completion.complete, retests.record_retest]
claim never uses access.Turn.entries except [completion.complete, retests.record_retest]

// Nothing else can change a move's status, so no route can get around the next claim.
claim never uses access.Turn.moves except [moves.request, moves.cancel, completion.complete]

// A move is completed during a custodian's turn, and only if that custodian has just reported the
// same seals that a different one did. It was still pending, and the seals were checked against the
// compartments that it opens.
claim before completion.complete(_, turn, view, both) inside db.change {
  any access.take_turn<access.Custodians>(_, custodian) returned taken {
    taken == turn and custodian.id == both.second_id
  }
    and view.move.value.status == :pending
    and any confirmations.find_doors(_, ids) returned found {
      ids == view.opens
        and confirmations.check_seals(doors: found, seals: both.seals) returned :sound
    }
    and any moves.pending_view(_, id) returned pending {
      pending == view
        and reports.save(turn: turn, move_id: id, seals: both.seals) called
        and any reports.standing(_, move_id, _) returned earlier {
          move_id == id and earlier.any(other => {
            other.custodian_id == both.first_id
              and other.custodian_id != turn.account_id
              and other.seals == both.seals
          })
        }
    }
}

// A custodian who has been told three times that the seals disagree learns nothing more of the
// others' reports of that move.
claim before reports.standing(_, id, _) inside db.change {
  any access.take_turn<access.Custodians>(_, custodian) returned _ {
    any reports.count_disagreements(_, move_id, custodian_id) returned told {
      move_id == id and custodian_id == custodian.id and told < 3
    }
  }
}

// Only a confirmation and the auditors' list can reach the custodians' reports.
claim never uses access.confirmations except [
  reports.count_disagreements,
  reports.standing,
  reports.list_reports,
]

claim never uses reports.count_disagreements except [confirmations.confirm]
claim never uses reports.standing except [confirmations.confirm]
claim never uses access.Turn.confirmations except [reports.save]

// Bars are reserved only by requesting a move, and a retest only changes their figures.
claim never uses access.Turn.move_bars except [moves.request, retests.revise_move]

// A withdrawal, or a handover by amount, is saved with just the bars that were chosen for its
// demand, from its owner's stock as it was read in the same turn. selection.choose claims that
// those are free and within tolerance.
claim before moves.request(_, _, new, lines) inside db.change {
  if new.kind == :withdrawal or new.demand is not none {
    any picking.stock(_, owner_id) returned stock {
      any selection.choose(offered, demand) returned chosen {
        offered == stock
          and new.owner_id == owner_id
          and new.demand == demand
          and lines.map(line => line.bar_id) == chosen.map(bar => bar.id)
      }
    }
  }
}

// A handover by name has only bars that were found, in the same turn, to be its owner's, and
// neither reserved nor disputed.
claim before moves.request(_, _, new, lines) inside db.change {
  if new.kind == :handover and new.demand is none {
    any handovers.check_can_hand_over(named, owner_id) returned _ {
      new.owner_id == owner_id
        and lines.map(line => line.bar_id) == named.map(bar => bar.id)
        and named.all(
          bar => bar.held?.owner_id == owner_id
            and bar.reserved_by_move is none
            and not bar.is_disputed
        )
    }
  }
}

// Only a deposit adds a bar, and only a correction changes its stamp.
claim never uses access.Turn.bars except [deposits.request_deposit, corrections.apply]
claim never uses access.Turn.corrections except [corrections.apply]

// No bar changes its stamp while custodians are moving it, and no bar takes another's. A bar
// is only corrected if it was found in the vault and unreserved, and no bar that has arrived
// or is in a pending deposit had the new stamp.
claim before corrections.apply(_, _, bar, stamp, _) inside db.change {
  bar.held is not none
    and bar.reserved_by_move is none
    and any bars.find(_, _) returned found { found == bar }
    and any bars.with_stamps(_, stamps) returned holders {
      stamps.has(stamp) and every holder in holders {
        holder.reserved_by_move is none and bars.has_arrived(id: holder.id) returned false
      }
    }
}

// Nor does a bar take a stamp that another in the vault once had, unless that one is undisputed
// and the same depositor's.
claim before corrections.apply(_, _, bar, stamp, _) inside db.change {
  any bars.once_stamped(_, looked_up) returned others {
    looked_up == stamp and every other in others {
      if other.id != bar.id and other.held is not none {
        not other.is_disputed and other.held?.owner_id == bar.held?.owner_id
      }
    }
  }
}

// What a decision rests on is read after the vault's lock is taken, so it's still true when saved.
claim before picking.stock inside db.change { access.take_turn returned _ }
claim before bars.with_ids inside db.change { access.take_turn returned _ }
claim before bars.with_stamps inside db.change { access.take_turn returned _ }
claim before bars.once_stamped inside db.change { access.take_turn returned _ }
claim before bars.has_arrived inside db.change { access.take_turn returned _ }
claim before moves.pending_view inside db.change { access.take_turn returned _ }
claim before confirmations.find_doors inside db.change { access.take_turn returned _ }
claim before confirmations.check_seals inside db.change { access.take_turn returned _ }
claim before reports.count_disagreements inside db.change { access.take_turn returned _ }
claim before reports.standing inside db.change { access.take_turn returned _ }

// ## The server

// The largest move has 10,000 bars or seals, and a search reads every bar in the vault.
const for_moves = http.Options { max_body: 4 << 20, cpu: 10s, memory: 1 << 30 }

fn add_routes(edit router: http.Router<Bearer>) {
  accounts.add_routes(edit router)
  compartments.add_routes(edit router)
  depositors.add_routes(edit router)
  bars.add_routes(edit router)
  books.add_routes(edit router)
  statements.add_routes(edit router)
  disputes.add_routes(edit router)
  retests.add_routes(edit router)
  corrections.add_routes(edit router)
  router.with(for_moves, group => {
    deposits.add_routes(edit group)
    transfers.add_routes(edit group)
    withdrawals.add_routes(edit group)
    handovers.add_routes(edit group)
    moves.add_routes(edit group)
    confirmations.add_routes(edit group)
    reports.add_routes(edit group)
  })

  router.health("/healthz", () => true)
}

// HOSTS lists the names that the server answers to, and DATABASE_URL names the database.
pub fn main() {
  system.private_file_modes()  // so that this machine's other users can't read what it saves
  host = settings.host("HOST") else "127.0.0.1"
  port = settings.port("PORT") else 8080
  admin_token = Keys.get("ADMIN_TOKEN") else fail config.invalid("ADMIN_TOKEN", "it isn't set")
  if not keys.has_min_size(admin_token, 16) {
    fail config.invalid("ADMIN_TOKEN", "it's under 16 bytes, so it could be guessed")
  }

  http_config = http.Config { max_body: 65_536 }

  // Check the settings first, since a migration can't be undone.
  http_config.validate(host)

  // Writes take turns by a lock (access.take_turn). A search reads the whole vault, so serializable
  // transactions would conflict with every other write, and search again each time.
  var opened = db.open_from_settings(db.all_read_committed())
  opened.migrate<database.Migrations>()

  // Up to four cores serve requests. They share what's created above, and the database's
  // connections. Each has its own copy of anything that's created inside this call.
  cores.each(config.core_count(port), _ => {
    with Db = opened {
      http.serve(
        host,
        port,
        http_config,
        request => access.sign_in(request, admin_token),
        http.json_errors,
        add_routes,
      )
    }
  })
}

// Totals the pay that uses up each jurisdiction's bands, from the payments and from other pay.
import ./inputs { Case, OtherPay, Tables }
import ./running_totals { Entry, RunningTotals, Turn }
import ./splitting { Draft }

pub spec fn other_cents_before(other: OtherPay, turn: Turn, tables: Tables) -> Int {
  tax_table = tables.jurisdictions.get(other.jurisdiction) else return 0
  earlier = Turn {
    jurisdiction: other.jurisdiction,
    tax_year: tax_table.tax_year_starts.year_of(other.paid_on),
    paid_on: other.paid_on,
    source: :other_pay,
    id: "",
  }

  Entry { turn: earlier, amount: other.amount }.cents_before(turn)
}

pub spec fn counts_all_pay(
  totals: RunningTotals,
  drafts: [Draft],
  tables: Tables,
  case: Case,
) -> Bool {
  opaque
  drafts.all(draft => draft.levies.all(levy => levy.schedule.bands.is_empty()))
    or every turn: Turn {
      totals.cents_before(turn)
        == drafts.sum(draft => draft.cents_before(turn))
          + case.other_pay.sum(other => other_cents_before(other, turn, tables))
    }
}

pub fn count_pay(drafts: [Draft], tables: Tables, case: Case) -> RunningTotals {
  claim if succeeds { counts_all_pay(result, drafts, tables, case) }

  // Flat rates never ask for a total, so they're spared the sorting.
  if drafts.all(draft => draft.levies.all(levy => levy.schedule.bands.is_empty())) {
    return RunningTotals.new([])
  }

  listed = drafts.flat_map(draft => draft.levies.map(levy => levy.entry))
  unlisted = case.other_pay.map(other => other_entry(other, tables))
  prove every turn: Turn {
    unlisted.sum(entry => entry.cents_before(turn))
      == case.other_pay.sum(other => other_cents_before(other, turn, tables))
  }

  prove every turn: Turn {
    listed.sum(entry => entry.cents_before(turn)) == drafts.sum(draft => draft.cents_before(turn))
  } by {
    entries_keep_sum(drafts, turn)
  }

  RunningTotals.new(listed + unlisted)
}

fn other_entry(other: OtherPay, tables: Tables) -> Entry {
  claim if succeeds {
    every later: Turn {
      result.cents_before(later) == other_cents_before(other, later, tables)
    }
  }

  turn = Turn {
    jurisdiction: other.jurisdiction,
    tax_year: tables.jurisdiction(other.jurisdiction).tax_year_starts.year_of(other.paid_on),
    paid_on: other.paid_on,
    source: :other_pay,
    id: "",
  }

  Entry { turn, amount: other.amount }
}

proof fn entries_keep_sum(drafts: [Draft], turn: Turn) {
  claim drafts
      .flat_map(draft => draft.levies.map(levy => levy.entry))
      .sum(entry => entry.cents_before(turn))
    == drafts.sum(draft => draft.cents_before(turn))
}

// reasoning.stet is proved for any columns. These lemmas carry that over to the saved rows, for
// columns that were read from those.
part of matrix

spec fn takes_votes(db: State, id: Str, inspection: Int) -> Bool {
  db.locks.row((id, inspection)) is none and db.set_aside.row((id, inspection)) is none
}

spec fn is_as_saved(column: Column, db: State, id: Str, causes: [Int]) -> Bool {
  is_stage_of(column.stage, db, id, column.number)
    and (column.stage is :pending) == takes_votes(db, id, column.number)
    and are_waited_for(column.waits_for, db, id, column.number)
    and every cause in causes {
      column.polls.get(cause) is some(poll)
        and poll.seats == brief.seats(db, id, cause, column.number)
    }
}

spec fn are_as_saved(columns: [Column], db: State, id: Str, causes: [Int]) -> Bool {
  brief.are_all_listed(db, id, :inspection, columns.map(it => it.number))
    and every column in columns { is_as_saved(column, db, id, causes) }
}

proof fn backing_is_as_saved(db: State, id: Str, causes: [Int], column: Column, cause: Int) {
  require is_as_saved(column, db, id, causes), causes.has(cause)
  claim every prediction: Prediction {
    column.backs(cause, prediction) == brief.is_agreed(db, id, cause, column.number, prediction)
  }

  claim column.contradicts(cause) == brief.contradicts(db, id, column.number, cause)
}

proof fn survivors_are_as_saved(
  db: State,
  id: Str,
  causes: [Int],
  columns: [Column],
  surviving: [Int],
) {
  require are_as_saved(columns, db, id, causes)
  require surviving
    == causes.filter(cause => not any column in columns { column.contradicts(cause) })
  claim surviving == causes.filter(cause => not brief.is_ruled_out(db, id, cause))

  prove every cause in causes {
    (any column in columns { column.contradicts(cause) }) == brief.is_ruled_out(db, id, cause)
  } by {
    prove every column in columns {
      column.contradicts(cause) == brief.contradicts(db, id, column.number, cause)
    } by {
      backing_is_as_saved(db, id, causes, column, cause)
    }
  }
}

proof fn split_is_as_saved(db: State, id: Str, causes: [Int], column: Column, surviving: [Int]) {
  require is_as_saved(column, db, id, causes), every cause in surviving { causes.has(cause) }
  claim surviving.filter(cause => column.backs(cause, :positive))
    == surviving.filter(cause => brief.is_agreed(db, id, cause, column.number, :positive))
  claim surviving.filter(cause => column.backs(cause, :negative))
    == surviving.filter(cause => brief.is_agreed(db, id, cause, column.number, :negative))
  claim column.pairs_told_apart(surviving)
    == brief.pairs_separated(db, id, column.number, surviving)

  prove every cause in surviving {
    column.backs(cause, :positive) == brief.is_agreed(db, id, cause, column.number, :positive)
      and column.backs(cause, :negative) == brief.is_agreed(db, id, cause, column.number, :negative)
  } by {
    backing_is_as_saved(db, id, causes, column, cause)
  }
}

proof fn worth_is_as_saved(
  db: State,
  id: Str,
  causes: [Int],
  columns: [Column],
  surviving: [Int],
  column: Column,
) {
  require are_as_saved(columns, db, id, causes), every cause in surviving { causes.has(cause) }
  require columns.has(column)
  claim brief.is_worth(db, id, column.number, surviving, column.best_prospect(columns, surviving))

  prove every other in columns {
    other.pairs_told_apart(surviving) == brief.pairs_separated(db, id, other.number, surviving)
  } by {
    split_is_as_saved(db, id, causes, other, surviving)
  }

  prove (column.stage is :pending and column.waits_for.is_empty())
    == brief.is_ready(db, id, column.number)
  prove every other in columns {
    column.leads_to(other) == brief.counts_toward(db, id, column.number, other.number)
  }
}

proof fn unbeaten_is_as_saved(db: State, id: Str, columns: [Column], surviving: [Int], worth: Int) {
  require worth >= 0, brief.are_all_listed(db, id, :inspection, columns.map(it => it.number))
  require every column in columns {
    brief.is_worth(db, id, column.number, surviving, column.best_prospect(columns, surviving))
  }

  claim (every rival in columns { rival.best_prospect(columns, surviving) <= worth })
    == brief.is_unbeaten(db, id, surviving, worth)
}

proof fn worth_decides(db: State, id: Str, inspection: Int, surviving: [Int], worth: Int) {
  require db.conclusions.row(id) is none, brief.is_worth(db, id, inspection, surviving, worth)
  claim brief.is_recommended(db, id, inspection, surviving)
    == (worth > 0 and brief.is_unbeaten(db, id, surviving, worth))
}

proof fn best_are_as_saved(
  db: State,
  id: Str,
  causes: [Int],
  columns: [Column],
  surviving: [Int],
  best: [Int],
) {
  require are_as_saved(columns, db, id, causes), every cause in surviving { causes.has(cause) }
  require if db.conclusions.row(id) is none {
    best == columns.filter(it => it.is_best(columns, surviving)).map(it => it.number)
  } else {
    best.is_empty()
  }

  claim every column in columns {
    brief.is_worth(db, id, column.number, surviving, column.best_prospect(columns, surviving))
  }

  claim every column in columns {
    best.has(column.number) == brief.is_recommended(db, id, column.number, surviving)
  }

  prove every column in columns {
    brief.is_worth(db, id, column.number, surviving, column.best_prospect(columns, surviving))
  } by {
    worth_is_as_saved(db, id, causes, columns, surviving, column)
  }

  if db.conclusions.row(id) is none {
    prove every column in columns {
      best.has(column.number) == column.is_best(columns, surviving)
    }

    prove every column in columns {
      column.is_best(columns, surviving) == brief.is_recommended(db, id, column.number, surviving)
    } by {
      worth = column.best_prospect(columns, surviving)
      prove (every rival in columns { rival.best_prospect(columns, surviving) <= worth })
          == brief.is_unbeaten(db, id, surviving, worth) by {
        unbeaten_is_as_saved(db, id, columns, surviving, worth)
      }

      worth_decides(db, id, column.number, surviving, worth)
    }
  }
}

pub proof fn asks_for_what_is_owed(
  shown: Matrix,
  db: State,
  id: Str,
  member: Str,
  cause: Int,
  inspection: Int,
) {
  require shown.follows_from(db, id), shown.asks_rightly(db, id, member)
  require brief.is_listed(db, id, :cause, cause), brief.is_listed(db, id, :inspection, inspection)
  claim shown.needs_my_vote(cause, inspection)
    == brief.needs_vote(db, id, cause, inspection, member)

  column = shown.inspections[shown.inspections.map(it => it.number).find(inspection) else never]
  prove column.number == inspection and column.cells.map(it => it.cause).has(cause)
  prove any cell in column.cells { cell.cause == cause and cell.inspection == inspection }
}

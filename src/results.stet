// What the answers on a filled sheet come to.
import ./counting { answers_from, right_from, tasters_in, without_zeros }
import ./marking { Row, Trial }
import ./method { Method }
import ./serving
import ./verdict { Score }

// One person's part in a tasting.
pub data Taster { name: Text, answered: Size = 0, right: Size = 0 }

// `tasters` is in the order of their first rows, and its keys are the rows' `name_key`.
pub data Results { trials: List<Trial>, unanswered: Size, tasters: Map<Text, Taster> }

// How many trays each taster answered, for those who answered any.
pub fn Results.trays(self) -> List<Size> {
  claim result == without_zeros(@tasters.values().map(taster => taster.answered))
  claim result.sum() == @tasters.values().sum(taster => taster.answered)

  @tasters.values().map(taster => taster.answered).filter(count => count > 0)
}

pub fn Results.score(self) -> Score {
  Score { trays: @trays(), right: @trials.count(trial => trial.is_right) }
}

// False if dropouts or a sheet made by hand left some orders with more answers than others.
pub fn Results.is_balanced(self, method: Method) -> Bool {
  claim result == serving.is_balanced(method.orders(), @trials.map(trial => trial.order))

  orders = method.orders()
  uses = orders.map(order => @trials.count(trial => trial.order == order))
  prove every at, order in orders {
    uses[at] == @trials.map(trial => trial.order).count_of(order)
  }

  uses.all(one => uses.all(other => one <= other + 1))
}

// True if each row is counted once: as right, as wrong or as unanswered, and for its own taster.
pub spec fn Results.counts(self, method: Method, rows: [Row]) -> Bool {
  @trials.map(trial => trial.order.spelling())
      == rows.filter(row => row.is_answered()).map(row => copy row.order.bytes)
    and @trials.size == rows.count(row => row.is_answered())
    and @trials.count(trial => trial.is_right) == rows.count(row => row.is_right(method))
    and @unanswered == rows.size - @trials.size
    and @tasters.keys() == tasters_in(rows)
    and @tasters.values().sum(taster => taster.answered) == @trials.size
    and every key, taster in @tasters { taster.counts(method, key, rows) }
}

spec fn Taster.counts(self, method: Method, key: Text, rows: [Row]) -> Bool {
  @answered == answers_from(key, rows) and @right == right_from(method, key, rows)
}

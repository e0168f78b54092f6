// Counts a sheet's rows one at a time, and sees that each taster has just one for each round.
import ./counting {
  answers_from, can_be_trusted, has_known_round, has_rounds, has_trays_of, is_complete, right_from,
  tasters_in,
}
import ./design { Rounds }
import ./marking { Row }
import ./method { Method }
import ./mistake { Mistake }
import ./results { Results, Taster }

part proofs/register

// The rows that have been counted so far.
pub type Register {
  pub readonly method: Method,
  pub readonly rounds: Rounds,
  results: Results,
  lines: Map<(Text, Int?), Int>,  // The line for each taster and round.
  pub readonly rows: ProofOnly<List<Row>>,
}
  claim can_be_trusted(@method, @rounds, @rows)
  claim @results.counts(@method, @rows)
  claim @lines.keys() == @rows.map(row => (row.name_key, row.round))

pub fn Register.new(method: Method, rounds: Rounds) -> Register {
  Register {
    method,
    rounds,
    results: Results { trials: [], unanswered: 0, tasters: Map() },
    lines: Map(),
    rows: proof_only([]),
  }
}

pub fn Register.add(edit self, row: Row, line: Int) {
  spec is_new = every earlier in (old @rows) {
    earlier.name_key != row.name_key or earlier.round != row.round
  }

  claim succeeds == (row.is_clear(@method) and has_known_round(row, @rounds) and is_new)
  claim if succeeds {
    @rows == old @rows + [row] and @method == old @method and @rounds == old @rounds
  }

  if not (row.round is some(round) and 1 <= round <= @rounds) {
    fail Mistake.on_line(line, :unknown_round)
  }

  if @lines.get((row.name_key, row.round)) is some(first) {
    fail Mistake.on_line(line, :repeated_taster(first))
  }

  marked = row.mark(@method) catch flaw { fail Mistake.on_line(line, :unclear_row(flaw, row)) }

  proof one_more_row(@method, @rows, row)
  edit taster = @results.tasters.get_or_insert(row.name_key, Taster { name: row.name })
  match take marked {
    some(trial) => {
      taster.answered += 1
      taster.right += Int(trial.is_right)
      @results.trials.push(trial)
    }
    none => @results.unanswered += 1
  }

  @lines[(row.name_key, row.round)] = line
  @rows = proof_only(@rows + [row])
}

// True if a row has been counted for the same taster and round as this one.
pub fn Register.has_row_like(self, row: Row) -> Bool { @lines.has((row.name_key, row.round)) }

// Returns the results, if nobody lacks a round.
pub fn Register.finish(take self) -> Results {
  claim if is_complete(@rounds, @rows) { succeeds } else { fails :missing_round(_, _) }
  claim if succeeds {
    result.counts(@method, @rows)
      and has_trays_of(result.trays(), @rows)
      and result.tasters.size * @rounds <= @rows.size
  }

  @check_for_gaps()
  proof trays_are_the_rows(@results, @method, @rows)
  proof few_rows_mean_few_tasters(@rounds, @rows, @results.tasters.keys())
  @results
}

// Without this check, a misspelled name would count as another person.
fn Register.check_for_gaps(self) {
  claim succeeds == is_complete(@rounds, @rows)

  for key, taster in @results.tasters {
    invariant every done, _ in @results.tasters {
      _rest.has(done) or has_rounds(done, @rounds, @rows)
    }

    for round in 1..@rounds + 1 {
      invariant has_rounds(key, round - 1, @rows)

      proof a_line_is_a_row(self, key, round)
      if not @lines.has((key, round)) { fail Mistake.missing_round(taster.name, round) }
    }
  }

  prove every key, _ in @results.tasters { has_rounds(key, @rounds, @rows) }
  prove every row in @rows { @results.tasters.has(row.name_key) } by {
    prove tasters_in(@rows).has(row.name_key)
    prove @results.tasters.keys().has(row.name_key)
  }
}

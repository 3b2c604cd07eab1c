// Works out the verdict that an output should get against a table's answer, with no shortcut and
// none of the grader's own counting.
import ./tables { Table }
import ./untuned
import ./verdicts { Verdict }

// The verdict if there's enough memory.
pub fn usual(table: Table, output: Str) -> Verdict {
  mistake = untuned.full_comparison(table.answer, output, table.policy) else return :passed
  :failed(mistake)
}

// The only other verdict that a memory limit may lead to.
pub fn settled_by_count(table: Table, output: Str) -> Verdict {
  match (table.tokens_in(output) - table.tokens_in(table.answer)).sign() {
    1 => :too_large(:more)
    -1 => :too_large(:fewer)
    else => :too_large(:as_many)
  }
}

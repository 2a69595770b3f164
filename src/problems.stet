// Words what's wrong with a table or with dips whose rows could all be read.
import ./csv_rows { Numbered }
import ./curve { Curve, TableProblem }
import ./readings { DipProblem }
import ./refusal { Refusal }
import ./tank { Dip }
import ./units { Depth }

pub fn table_refusal<T>(entries: Numbered<T>, problem: TableProblem) -> Refusal {
  match problem {
    :too_short => Refusal { message: "a strapping table needs at least two entries" }
    :not_deeper(index) => entries.refusal(index, "each entry must be deeper than the one before")
    :less_volume(index) => entries.refusal(index, "a deeper entry can't hold less fuel")
  }
}

pub fn dip_refusal(dips: Numbered<Dip>, curve: Curve, problem: DipProblem) -> Refusal {
  match problem {
    :too_few => {
      repeats = if dips.rows.size > 1 { ", and those at one time count as one" } else { "" }
      Refusal { message: "it takes at least two dips to make a period{repeats}" }
    }
    :earlier(index) => dips.refusal(index, "a dip can't be earlier than the one before")
    :depth_disagrees(index) => {
      dips.refusal(index, "dips at one time disagree by more than twice --dipstick")
    }
    :temperature_disagrees(index) => {
      dips.refusal(index, "dips at one time disagree by more than twice --thermometer")
    }
    :outside_table(index) => {
      depth = depth_text(dips.rows[index].depth)
      range = "{depth_text(curve.shallowest())} to {depth_text(curve.deepest())}"
      dips.refusal(index, "a dip of {depth} is outside the table ({range})")
    }
  }
}

fn depth_text(depth: Depth) -> Text { "{depth.text().without_trailing_zeros()} mm" }

// The reasons that well-formed files may still have no schedule. Each one names a run.
import ./tables { Blank }
import ./units { Amount, Femtovolts, Number, Picoamps, Positive, number_text }

pub data Unsolvable { problems: List<Problem> }
pub data Problem { run: Text, cause: Cause }

// Where restrictions change what a refusal says, it has a second cause with "allowed" in its name.
pub type Cause =
  | no_method(method: Text)
  | no_allowed_size(method: Text, cells: List<(Text, Positive)>)
  | blank_cell(method: Text, blank: Blank)
  | no_heat_factor(gap: Gap, method: Text, ambient: Number)
  | no_grouping_factor(gap: Gap, method: Text, bundled_with: Size)
  | unknown_breaker(name: Text)
  | no_breaker(load: Amount)
  | no_allowed_breaker(load: Amount)
  | no_cable(load: Amount, rating: Positive, best: Picoamps)
  | no_allowed_cable(load: Amount, rating: Positive, best: Picoamps, enough_size: Positive?)
  | no_pair(upstream: List<Text>, branch: Text, downstream: List<Text>)
  | no_shared_breaker(upstream: List<Text>)
  | too_much_drop(least: Femtovolts, limit: Femtovolts)
  // This is for a building with any restriction. `costliest` is a run on the outlet's own path.
  | too_much_drop_on_allowed(least: Femtovolts, limit: Femtovolts, costliest: Text?)
  | outlets_conflict(least: Femtovolts, limit: Femtovolts)

pub table Gap | words: Str {
  missing     | "no factor"
  conflicting | "conflicting factors"
}

pub fn Problem.message(self) -> Text { "run {@run}: {@cause.explanation()}" }

fn Cause.explanation(self) -> Text {
  match self {
    :no_method(method) => "cables.csv has no cable for method {method}"
    :no_allowed_size(method, cells) => "cables.csv has no size by method {method} that meets its "
      + cells.map(((column, size)) => "{column} of {number_text(size)}").join(" and ")
    :blank_cell(method, blank) =>
      "cables.csv has no {blank.column} for {number_text(blank.size)} mm² by method {method}"
    :no_heat_factor(gap, method, ambient) =>
      "temperature.csv has {gap.words} for {number_text(ambient)} °C by method {method}"
    :no_grouping_factor(gap, method, count) =>
      "grouping.csv has {gap.words} for a cable bundled with {count} by method {method}"
    :unknown_breaker(name) => "its allowed_breakers lists {name}, which isn't in breakers.csv"
    :no_breaker(load) => "no breaker is rated for its load of {number_text(load)} A"
    :no_allowed_breaker(load) =>
      "none of its allowed_breakers is rated for its load of {number_text(load)} A"
    :no_cable(load, rating, best) => shortfall(load, rating, "cable", best)
    :no_allowed_cable(load, rating, best, enough_size) => {
      hint = enough_size.map(size => "; {number_text(size)} mm² would carry it") else ""
      shortfall(load, rating, "allowed cable", best) + hint
    }
    :no_pair(upstream, branch, downstream) =>
      "no breaker that suits it ({upstream.join(", ")}) coordinates with one that suits "
        + "its branch {branch} ({downstream.join(", ")})"
    :no_shared_breaker(upstream) =>
      "no breaker that suits it ({upstream.join(", ")}) coordinates with all its branches at once"
    :too_much_drop(least, limit) => excess_drop(least, limit, "cables")
    :too_much_drop_on_allowed(least, limit, costliest) => {
      hint = costliest.map(name => "; the size allowed for {name} costs the most drop") else ""
      excess_drop(least, limit, "allowed cables") + hint
    }
    :outlets_conflict(least, limit) =>
      "its outlets need different breakers to meet the limit of {units.limit_text(limit)} V, "
        + "and the best that they can all have at once is {units.drop_text(least)} V"
  }
}

fn shortfall(load: Amount, rating: Positive, kind_of_cable: Str, best: Picoamps) -> Text {
  "its load of {number_text(load)} A needs a {number_text(rating)} A breaker, "
    + "but no {kind_of_cable} carries more than {units.capacity_text(best)} A after derating"
}

fn excess_drop(least: Femtovolts, limit: Femtovolts, kind_of_cables: Str) -> Text {
  "the drop from the supply is {units.drop_text(least)} V with the best {kind_of_cables} "
    + "all the way, and the limit is {units.limit_text(limit)} V"
}

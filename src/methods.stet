// The standard ways to compute a test from its design. A figure is queried only if none fits.
import ./anova
import ./averages { counts_behind }
import ./chi_squared { Correction }
import ./design { Design }
import ./estimate { Measure }
import ./figure { Figure, Rounding }
import ./finding { Gap }
import ./hypothesis { Kind, Test }
import ./interval { Interval }
import ./pairs { has_unequal_pairs, may_use_paired_t }
import ./ratios { Ratio }
import ./share { Share }
import ./summary { Summary }
import ./t_statistics { Group }
import ./welch_rounding { Candidates, RoundingDown }

// Sample sizes alone give the degrees of freedom, even if the statistic can't be recomputed.
pub data Method { name: Text, df: Df, statistics: Statistics }

// Welch's degrees of freedom depend on the deviations too, so they're only known to be in a range.
pub type Df = counted(List<Int>) | welch(Interval)

pub type Statistics = within(Interval) | unknown(Gap)

pub fn Df.ranges(self) -> List<Interval> {
  match self {
    :counted(counts) => counts.map(count => Interval.of(count))
    :welch(range) => [range]
  }
}

// Returns the degrees of freedom that the authors may have used, if they don't print any.
pub fn Df.candidates(self, rounding_down: RoundingDown) -> Candidates<List<Interval>> {
  match self {
    :counted(_) => Candidates { shown: [@ranges()] }
    :welch(range) => Candidates { shown: [[range]], rounded_down: [[rounding_down.apply(range)]] }
  }
}

// Returns the ways to compute this kind of statistic, with any degrees of freedom that are printed.
// Fails with the Gap that leaves the whole test unchecked.
pub fn methods_for(
  test: Test,
  kind: Kind,
  printed_df: [Figure],
  rounding: Rounding,
) -> List<Method> {
  claim if test.design.lacks_a_size() { fails :no_sample_size }

  match test.design {
    :unstated => fail Gap.no_data
    :one_sample(summary, tested_mean) => [one_sample_method(summary, tested_mean, rounding)]
    :counts(rows) => table_methods(rows)
    :groups(summaries) => {
      sizes = test.design.sizes() else fail Gap.no_sample_size
      if kind is not :chi_squared and sizes.has(1) { fail Gap.too_few_cases }
      match kind {
        :t => two_sample_methods(test, summaries, sizes, rounding)
        :f => [anova_method(printed_df, summaries, sizes, rounding)]
        :chi_squared => percentage_methods(summaries, rounding)
      }
    }
  }
}

fn size_of(summary: Summary) -> Int { summary.size else fail Gap.no_sample_size }

pub fn group_of(summary: Summary, rounding: Rounding) -> Group {
  mean = summary.mean else fail Gap.no_mean
  spread = summary.spread else fail Gap.no_deviation
  size = size_of(summary)
  Group { size, mean: mean.interval(rounding), deviation: spread.deviations(size, rounding) }
}

fn method(name: Str, df: Df, recompute: fn() -> Interval fails Gap) -> Method {
  statistics = Statistics.within(recompute()) catch gap { :unknown(gap) }
  Method { name, df, statistics }
}

fn one_sample_method(summary: Summary, tested_mean: Figure, rounding: Rounding) -> Method {
  size = size_of(summary)
  if size < 2 { fail Gap.too_few_cases }
  method("a one-sample test", :counted([size - 1]), () => {
    t_statistics.one_sample(group_of(summary, rounding), tested_mean.exact_if_whole(rounding))
  })
}

fn two_sample_methods(
  test: Test,
  summaries: [Summary],
  sizes: [Int],
  rounding: Rounding,
) -> List<Method> {
  (a, b) = (summaries[0], summaries[1])
  var methods = List<Method>()
  if test.form is none | some(:student) {
    methods.push(method("Student's test", :counted([sizes.sum() - 2]), () => {
      t_statistics.student(group_of(a, rounding), group_of(b, rounding))
    }))
  }

  if test.form is none | some(:welch) {
    // Whatever the deviations are, Welch's degrees of freedom lie in this range.
    widest = Interval.of(min(sizes[0], sizes[1]) - 1).hull(Interval.of(sizes.sum() - 2))
    df = t_statistics.welch_df(group_of(a, rounding), group_of(b, rounding)) catch _ { widest }
    methods.push(method("Welch's test", :welch(df), () => {
      t_statistics.welch(group_of(a, rounding), group_of(b, rounding))
    }))
  }

  if may_use_paired_t(test) {
    if has_unequal_pairs(test) { fail Gap.unequal_pairs }
    methods.push(method("a paired test", :counted([sizes[0] - 1]), () => {
      t_statistics.paired(group_of(a, rounding), group_of(b, rounding))
    }))
  }

  methods
}

fn anova_method(
  printed_df: [Figure],
  summaries: [Summary],
  sizes: [Int],
  rounding: Rounding,
) -> Method {
  counts = [sizes.size - 1, sizes.sum() - sizes.size]
  for i, df in printed_df {
    if looks_corrected(df, counts[i]) { fail Gap.corrected_df }
  }

  method("a one-way ANOVA", :counted(counts), () => {
    anova.one_way(summaries.map(summary => group_of(summary, rounding)))
  })
}

// A correction lowers the degrees of freedom to a fraction, which may be printed as 23.0.
fn looks_corrected(df: Figure, uncorrected: Int) -> Bool {
  value = df.float()
  value != value.floor() or (df.places > 0 and value < F64(uncorrected))
}

fn table_methods(rows: [List<Int>]) -> List<Method> {
  if rows is [counts] {
    fit = method("a test of equal shares", :counted([counts.size - 1]), () => {
      chi_squared.equal_shares(counts) else fail Gap.empty_category
    })

    return [fit]
  }

  df = (rows.size - 1) * (rows[0].size - 1)
  corrections(df).map(correction => {
    // Software drops an empty row or column, so then the degrees of freedom are unknown too.
    statistics = chi_squared.independence(rows, correction) else fail Gap.empty_category
    Method { name: correction.test_name, df: :counted([df]), statistics: :within(statistics) }
  })
}

fn percentage_methods(summaries: [Summary], rounding: Rounding) -> List<Method> {
  df = summaries.size - 1
  corrections(df).map(correction => method(correction.test_name, :counted([df]), () => {
    shares = summaries.map(summary => share_of(summary, rounding))
    statistics = match shares {
      [a, b] => chi_squared.two_shares(a, b, correction)
      else => chi_squared.many_shares(shares)
    }

    statistics else fail Gap.empty_category
  }))
}

// Some software corrects a 2 by 2 table without being asked, so authors often don't mention it.
fn corrections(df: Int) -> List<Correction> {
  if df == 1 { [:uncorrected, :yates] } else { [:uncorrected] }
}

// Returns how many cases may have the outcome, in each group or row.
pub fn shares_of(design: Design, rounding: Rounding) -> (Share, Share) {
  require design.is_two_by_two()

  shares = match design {
    :groups(summaries) => {
      if summaries.any(summary => summary.percent is none) { fail Gap.no_percent }
      summaries.map(summary => share_of(summary, rounding))
    }
    :counts(rows) => rows.map(row => {
      if row.sum() == 0 { fail Gap.empty_category }
      Share { size: row.sum(), fewest: row[0], most: row[0] }
    })
    :unstated | :one_sample(_, _) => panic("it's two by two")
  }

  (shares[0], shares[1])
}

pub fn ratio_of(measure: Measure, design: Design, rounding: Rounding) -> Ratio {
  (a, b) = shares_of(design, rounding) catch :empty_category { fail Gap.empty_cell }
  Ratio.between(measure, a, b) else fail Gap.empty_cell
}

fn share_of(summary: Summary, rounding: Rounding) -> Share {
  size = size_of(summary)
  percent = summary.percent else fail Gap.no_percent
  counts = counts_behind(percent, size, summary.count, rounding)
  if counts.is_empty() { fail Gap.percent_queried }

  (some(fewest), some(most)) =
    (counts.first.to_int(), counts.last.to_int()) else panic("no count is above the size")
  Share { size, fewest, most }
}

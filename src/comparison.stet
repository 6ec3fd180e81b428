// Compares a printed statistic and its degrees of freedom with what each method gives.
import big { Integer }
import ./figure { Figure, Rounding }
import ./hypothesis { Statistic }
import ./interval { Interval }
import ./methods { Method }
import ./p_checks { Basis }
import ./printed_test { welch_df_behind }
import ./stated { Stated }
import ./welch_rounding { Candidates }

// A reported test beside one method. The bases have what they agree on, and otherwise what the
// method gives.
pub data Comparison {
  method: Method,
  fits_df: Bool,
  fits_statistic: Bool,
  df: Candidates<List<Interval>>,
  bases: Candidates<Basis>,
}

pub fn Comparison.of(statistic: Statistic, method: Method, rounding: Rounding) -> Comparison {
  (fits_df, df) = if statistic.df.is_empty() {
    (true, method.df.candidates(:lowest_only))
  } else {
    (fits, ranges) = compare_df(statistic.df, method, rounding)
    (fits, Candidates { shown: [ranges] })
  }

  (fits_statistic, statistics) = compare_statistic(statistic.value, method, rounding)
  name = "{method.name} on the reported figures"
  bases = df.map(ranges => {
    Basis { name, evidence: :statistics(statistic.kind.distribution(ranges), statistics) }
  })

  Comparison { method, fits_df, fits_statistic, df, bases }
}

fn compare_df(printed: [Figure], method: Method, rounding: Rounding) -> (Bool, List<Interval>) {
  require printed.size > 0

  match method.df {
    :counted(counts) => {
      var fits = true
      for i, df in printed {
        if not df.matches(Integer.from_int(counts[i]), Integer.from_int(1), rounding) {
          fits = false
        }
      }

      (fits, method.df.ranges())
    }
    :welch(range) => {
      df = printed[0]
      shared = welch_df_behind(df, rounding).overlap(range) else return (false, [range])

      // The authors may have looked up p after they rounded the degrees of freedom.
      (true, [shared.hull(Interval.at(df.float()))])
    }
  }
}

fn compare_statistic(stated: Stated, method: Method, rounding: Rounding) -> (Bool, Interval) {
  reported = stated.sizes(rounding)
  :within(range) = method.statistics else return (true, reported)
  shared = reported.overlap(range) else return (false, range)
  if stated.relation is not :equals { return (true, shared) }

  // The authors may have looked up p after they rounded the statistic.
  (true, shared.hull(Interval.at(stated.figure.float().abs())))
}

// Returns the comparisons that come nearest: by their degrees of freedom, and then by the
// statistic.
pub fn best_of(comparisons: [Comparison]) -> List<Comparison> {
  preferring(preferring(comparisons, tried => tried.fits_df), tried => tried.fits_statistic)
}

// Returns those that fit, or all of them if none does.
fn preferring(comparisons: [Comparison], fits: fn(Comparison) -> Bool) -> List<Comparison> {
  if comparisons.any(fits) { comparisons.filter(fits) } else { comparisons }
}

// How much gold a bar holds. Every weight in the program is in whole milligrams.
import json { Json }
import sql { Row }

// A bar may weigh up to a tonne. A standard one is about 12.4 kg.
pub type GrossMg = Int where 1 <= it <= 1_000_000_000
pub type PureMg = Int where 0 <= it <= 1_000_000_000

// Parts per million, so a bar that's stamped 999.9 is 999_900. A retest may find no gold at all.
pub type FinenessPpm = Int where 0 <= it <= 1_000_000

pub fn pure_mg(gross_mg: GrossMg, fineness_ppm: FinenessPpm) -> PureMg {
  // The figure is never more gold than the bar has, and less than a milligram short of it.
  claim result * 1_000_000 <= gross_mg * fineness_ppm < (result + 1) * 1_000_000
  claim result <= gross_mg

  gross_mg * fineness_ppm / 1_000_000
}

// A bar's figures, from one weighing and test of it.
pub type Assay {
  pub readonly gross_mg: GrossMg,
  pub readonly fineness_ppm: FinenessPpm,
  pub readonly pure_mg: PureMg,
}
  claim @pure_mg == @gross_mg * @fineness_ppm / 1_000_000

pub Assay is Json
pub Assay is Row

pub fn Assay.new(gross_mg: GrossMg, fineness_ppm: FinenessPpm) -> Assay {
  claim result.gross_mg == gross_mg and result.fineness_ppm == fineness_ppm

  Assay { gross_mg, fineness_ppm, pure_mg: pure_mg(gross_mg, fineness_ppm) }
}

pub data Totals { bar_count: Int, gross_mg: Int, pure_mg: Int }
pub Totals is Json
pub Totals is Row

pub fn Totals.of(assays: [Assay]) -> Totals {
  claim result.bar_count == assays.size
  claim result.gross_mg == assays.sum(assay => assay.gross_mg)

  // Each bar is rounded by itself, and the total isn't rounded again.
  claim result.pure_mg == assays.sum(assay => assay.pure_mg)

  // A total never shows more gold than its bars weigh.
  claim result.pure_mg <= result.gross_mg

  Totals {
    bar_count: assays.size,
    gross_mg: assays.sum(assay => assay.gross_mg),
    pure_mg: assays.sum(assay => assay.pure_mg),
  }
}

pub type WantedMg = Int where 1 <= it <= 1_000_000_000_000_000
pub type ToleranceMg = Int where 0 <= it <= 1_000_000_000_000_000

// What an officer asks for. The delivery may be over or under by up to the tolerance.
pub data Demand { pure_mg: WantedMg, tolerance_mg: ToleranceMg }
  where tolerance_mg < pure_mg, "must have a tolerance_mg that's less than its pure_mg"

pub fn Demand.is_met_by(self, total_mg: Int) -> Bool {
  claim result == ((total_mg - @pure_mg).abs() <= @tolerance_mg)

  // A delivery of no gold never meets a demand.
  claim if result { total_mg > 0 }

  @pure_mg - @tolerance_mg <= total_mg <= @pure_mg + @tolerance_mg
}

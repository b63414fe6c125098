// What an export prints of each cell: its mean, its count or the nodata value.
import half { F16 }
import ./cell { Cell }
import ./no_data { NoData }

pub type Percent = Int where 0 <= it <= 100

pub data Style { has_counts: Bool = false, min_cover: Percent = 0, marker: NoData = no_data.usual }

// A blank is printed as the marker.
pub type Entry = blank | mean(F16) | count(Int)

// `beneath` is how many of the raster's cells lie beneath this one, real or not.
pub fn Style.entry(self, cell: Cell, beneath: i128) -> Entry {
  spec is_thin = 100 * cell.coverage < @min_cover * beneath
  claim if cell.is_sound() {
    match result {
      :blank => is_thin or (cell.is_nan() and not @has_counts)
      :mean(mean) => mean == cell.mean and not (is_thin or cell.is_nan() or @has_counts)
      :count(count) => count == cell.coverage and @has_counts and not is_thin
    }
  }

  // A reading is never lost unless that's asked for, nor if every cell beneath it is real.
  claim if cell.coverage > 0 and (@min_cover == 0 or cell.coverage == beneath) {
    result is not :blank
  }

  if i128(cell.coverage) * 100 < beneath * @min_cover { return :blank }
  if @has_counts { return :count(cell.coverage) }
  if cell.coverage == 0 { :blank } else { :mean(cell.mean) }
}

// What she's told about a series that builds, but may not say what she meant. Each kind of warning
// is found and worded by a file in warnings/.
import ./series_file { Reading, Remark, in_line_order }
import ./warnings/contradictions
import ./warnings/early_names
import ./warnings/is_the

pub fn about(reading: Reading) -> List<Remark> {
  found =
    early_names.warnings(reading) + is_the.warnings(reading) + contradictions.warnings(reading)
  in_line_order(found).map(remark => Remark { ..remark, message: "warning: {remark.message}" })
}

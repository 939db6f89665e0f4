fn class(span: Span) -> Class {
  var meter = Meter.new()
  class_of(span, edit meter)
}

test class {
  16          => 2
  248         => 31
  256         => 32
  504         => 63
  512         => 64
  520         => 64
  528         => 65
  1016        => 95
  1024        => 96
  4088        => 159
  4096        => 160
  0xffff_fff8 => 799
}

test "the table gives the class that a scan does, in one step" {
  for span in 0..2 * table_limit {
    var meter = Meter.new(), other = Meter.new()
    expect class_of(span, edit meter) == scan_for_class(span, edit other) and meter.steps == 1
  }
}

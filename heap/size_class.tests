fn class(span: Span) -> Class {
  var meter = Meter.new()
  class_of(span, edit meter)
}

test class {
  16          => 2
  248         => 31
  256         => 32
  504         => 63
  512         => 64
  520         => 64
  528         => 65
  1016        => 95
  1024        => 96
  0xffff_fff8 => 799
}

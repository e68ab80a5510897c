test height_from {
  0b1      => 1
  0b10     => 1
  0b100    => 2
  0b1_0000 => 3
  1 << 30  => 16
  0        => 16
}

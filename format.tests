test code_width {
  0   => 9
  254 => 9
  255 => 10
  766 => 10
}

test material_name {
  0 => "shelves"
  6 => "material 6"
}

test milliseconds {
  7us => "0.007 ms"
  61s => "61,000.000 ms"
}

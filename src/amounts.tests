test parse_size {
  "0B"        => 0
  "999B"      => 999
  "2kB"       => 2_000
  "500MB"     => 500_000_000
  "1.5GB"     => 1_500_000_000
  "0.0015kB"  => 1
  "100TB"     => max_bytes
  "100.001TB" => none
}

test "a size needs a number and a unit" {
  text = each("", "5", "GB", "-1GB", "+1GB", "1.GB", ".5GB", "1.2.3GB", "1 GB", "1gb", "1Mbit")
  expect parse_size(text) is none
}

test "a huge number is refused" {
  expect parse_size("9223372036854775807TB") is none
  expect parse_size("99999999999999999999B") is none
}

test parse_speed {
  "8kbit"   => 1_000
  "2.5Mbit" => 312_500
  "1Gbit"   => 125_000_000
  "0Mbit"   => none
  "10MB"    => none
}

test size_text {
  0              => "0 B"
  999            => "999 B"
  1_000          => "1.0 kB"
  19_999_999_999 => "19.9 GB"
  max_bytes * 20 => "2,000.0 TB"
}

test "a count of bytes reads back" (bytes: ByteCount) { expect parse_size("{bytes}B") == bytes }

import ./plan { parse }

// Mum is a bystander.
fn speed_beside_stream(stream_hours: Str, ada_hours: Str) -> Speed {
  dependable_speed_for_all(parse("""
    allowance 1GB
    internet 8kbit
    stream 6kbit hours {stream_hours}
    device mum free 1GB hours 6:00-7:00
    device ada free 1GB hours {ada_hours}
    file game 1GB for ada
    """))
}

test speed_beside_stream {
  "always", "always"           => 250
  "15:00-20:00", "16:00-17:00" => 250
  "15:00-20:00", "14:56-20:04" => 250
  "15:00-20:00", "14:55-20:00" => 1000
  "15:00-20:00", "15:00-20:05" => 1000
  "15:00-20:00", "20:00-20:01" => 1000
  "5:00-8:00", "16:00-17:00"   => 1000
}

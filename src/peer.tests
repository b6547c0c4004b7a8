import ./plan { parse }

fn days_until_missing(ada_hours: Str, ben_hours: Str) -> Int {
  plan = parse("""
    start {each("mon", "sat")}
    allowance 1GB
    internet 8Mbit
    device ada free 1GB hours {ada_hours}
    device ben free 1GB hours {ben_hours}
    file game 1GB for ada
    """)
  (ada, ben) = (plan.devices[0].hours, plan.devices[1].hours)
  silence = silence_until_missing(ada, ben)
  expect silence == silence_until_missing(ben, ada) and silence % day == 0
  silence / day
}

test days_until_missing {
  "always", "always"                               => 1
  "16:00-16:01", "always"                          => 1
  "sat 10:00-12:00", "sun 10:00-12:00"             => 1
  "sat 10:00-12:00", "sat 12:00-14:00"             => 1
  "mon-sat always sun 0:00-0:01", "always"         => 1
  "mon-sat always", "always"                       => 2
  "mon-fri 16:00-19:00", "always"                  => 3
  "mon,thu 10:00-12:00", "always"                  => 4
  "sat,sun always", "always"                       => 6
  "sat 10:00-12:00", "always"                      => 7
  "sat always", "always"                           => 7
  "sun 23:00-1:00", "0:00-0:01"                    => 7
  "mon-fri 9:00-10:00", "9:59-10:00 thu 8:00-9:30" => 3
  "mon-fri 9:00-10:00", "fri-sun 9:00-10:00"       => 7
}

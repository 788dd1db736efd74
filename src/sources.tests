import ./model { minute }

test is_name {
  "web"          => true
  "7"            => true
  "App_2.eu-1"   => true
  "a".repeat(64) => true
  "a".repeat(65) => false
  ""             => false
  ".web"         => false
  "-web"         => false
  "_web"         => false
  "web app"      => false
  "web/app"      => false
  "web,app"      => false
  "web\n"        => false
  "wéb"          => false
}

test is_name_list {
  "web"         => true
  "web,app,Web" => true
  ""            => false
  ","           => false
  "web,"        => false
  "web,,app"    => false
  "web, app"    => false
  "web,app,web" => false
}

test "what any earlier limit ruled out is remembered" {
  var all = Sources(30m, 60m)
  all.set_lateness(40m)
  expect not all.was_ruled_out(Moment.epoch())

  all.advance_to(minute(100))
  for limit in [2h, 24h, 90m, 0s] {
    all.set_lateness(limit)
    expect all.was_ruled_out(minute(60) - 1us) and not all.was_ruled_out(minute(60))
  }

  all.set_lateness(2h)
  expect all.was_ruled_out(minute(100) - 1us) and not all.was_ruled_out(minute(100))
}

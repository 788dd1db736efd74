test is_name {
  "web"          => true
  "7"            => true
  "App_2.eu-1"   => true
  "a".repeat(64) => true
  "a".repeat(65) => false
  ""             => false
  ".web"         => false
  "-web"         => false
  "_web"         => false
  "web app"      => false
  "web/app"      => false
  "web,app"      => false
  "web\n"        => false
  "wéb"          => false
}

test is_name_list {
  "web"         => true
  "web,app,Web" => true
  ""            => false
  ","           => false
  "web,"        => false
  "web,,app"    => false
  "web, app"    => false
  "web,app,web" => false
}

test read {
  "812", 10                         => 8120
  "812.", 10                        => 8120
  ".5", 10                          => 5
  "812.549", 10                     => 8125
  "812.55", 10                      => 8126
  "999.99999999999999999999999", 10 => 10_000
  "0.333333333333333", 60           => 20
  "1.025", 60                       => 62
  "", 10                            => none
  ".", 10                           => none
  "1.2.3", 10                       => none
  "-1", 10                          => none
  "1e3", 10                         => none
  "99999999999999999999", 10        => none
}

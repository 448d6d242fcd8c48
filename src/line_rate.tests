fn bits_in(text: Str) -> Int? { LineRate.read(text)?.bits }

test bits_in {
  "1"                     => 1
  "2048000"               => 2_048_000
  "2.048e6"               => 2_048_000
  "10.3125E+09"           => 10_312_500_000
  "1500.0"                => 1500
  "0.015e5"               => 1500
  "1e13"                  => 10_000_000_000_000
  "9999999999999"         => 9_999_999_999_999
  "10000000000001"        => none
  "0"                     => none
  "-5"                    => none
  "1200.5"                => none
  "15e-1"                 => none
  "1500.0000000000000001" => none
  "0.99999999999999999"   => none
  "1e300"                 => none
  "nan"                   => none
  "2,048,000"             => none
  ""                      => none
}
